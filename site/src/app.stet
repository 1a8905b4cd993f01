// The page. Each screen is a view with an address. To add one, write it in a file of its own and
// import that file here.
import calls { CallError }
import router
import site
import ../../src/account
import ./layout { Entrance, Shell }
import ./account_screen
import ./cover_screen
import ./duties_screen
import ./duty_screen
import ./grid_screen
import ./leave_screen
import ./outlook_screen
import ./people_screen
import ./reset_screens
import ./skills_screen
import ./training_screen
import ./welcome { Welcome }

const config = site.Config {}

view Home() at "/" in Shell {
  live is_lead = await Server.account.is_lead()

  task go_on {
    router.replace(if @is_lead { "/cover" } else { "/my-skills" })
  }
}

// This takes a screen's place if there's no such address, or if a query that the screen awaits is
// refused.
view ErrorPage(error: CallError) at else in Entrance {
  // If a session has just ended, the layout is already offering a sign-in.
  if error.kind is :signed_out and not Server.session_ended {
    <Welcome/>
  } else {
    <h1>{error.message}</h1>
    <a href="/">"Go to the start"</a>
  }
}
