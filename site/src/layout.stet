// What the screens share.
import avatar { Avatar }
import icons { Icon }
import router
import widgets/dialog
import widgets/toasts
import ../../src/account
import ./sign_in { SignInAgain }

// Goes around every screen.
pub view Layout(children: view()) {
  <title>"Who Could Cover It"</title>
  if Server.session_ended { <SignInAgain/> }

  // An invisible screen keeps its typing and its scroll position.
  <div class.signed-out={Server.session_ended}>children()</div>

  // The last title wins, and the screen's may be private.
  if Server.session_ended { <title>"Sign in again"</title> }
}

// Goes around the screens that need an account.
pub view Shell(children: view()) in Layout {
  live name = await Server.account.my_name()
  live is_lead = await Server.account.is_lead()

  task live { await Server.follow_changes() }

  <div class="shell side">
    <header>
      <Brand/>
      <nav>
        if @is_lead {
          <NavLink section="cover"><Icon name={icons.shield_half}/>"Cover"</NavLink>
          <NavLink section="outlook"><Icon name={icons.calendar_range}/>"Outlook"</NavLink>
          <NavLink section="grid"><Icon name={icons.layout_grid}/>"Grid"</NavLink>
          <NavLink section="training"><Icon name={icons.graduation_cap}/>"Training"</NavLink>
        }
        <NavLink section="my-skills"><Icon name={icons.user_check}/>"My skills"</NavLink>
        <NavLink section="leave"><Icon name={icons.tree_palm}/>"Leave"</NavLink>
        <NavLink section="duties"><Icon name={icons.clipboard_list}/>"Duties"</NavLink>
        if @is_lead {
          <NavLink section="people"><Icon name={icons.users}/>"People"</NavLink>
        }
      </nav>
      <div class="row signed-in">
        <a class="row title" href="/account" aria-label="Your account, {@name}">
          <Avatar name={@name}/><span class="wide-only">{@name}</span>
        </a>
        <button
          class="ghost icon end"
          aria-label="Sign out"
          title="Sign out"
          on.click={Server.sign_out("/")}
        >
          <Icon name={icons.log_out}/>
        </button>
      </div>
    </header>
    <main class="flow">children()</main>
  </div>
  <dialog.ConfirmDialog/>
  <toasts.ToastList/>
}

// A link to the screens whose path begins with `section`.
view NavLink(section: Str, children: view()) {
  <a href="/{section}" aria-current={if router.segments().first() == section { "page" }}>
    children()
  </a>
}

// Goes around the screens that a visitor may see.
pub view Entrance(children: view()) in Layout {
  <main class="flow narrow entrance"><Brand/> children()</main>
}

pub view Brand() {
  <a class="brand" href="/"><Icon name={icons.umbrella}/>"Who Could Cover It"</a>
}

// An input and its label. If what's typed is refused, Stet puts the reason after the label, inside
// the div.
pub view Field(label: Str, ...input) {<div><label>{label} <input .../></label></div>}
