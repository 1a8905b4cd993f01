// Steps and readings of the page that several files of tests use.
import test_tabs { BrowserTab, css }

// The pixels inside A4's usual margins, in portrait and in landscape.
pub const a4_sheets: List<(Int, Int)> = [(717, 1046), (1046, 717)]

pub fn sign_in_by_form(tab: BrowserTab, name: Str, password: Str) {
  tab.type("Email", "{name}@example.com")
  tab.type("Password", password)
  tab.click("Sign in")
}

// Gives each weak spot's duty, status, cover, suggested learner and suggested teacher.
pub fn weak_spots(tab: BrowserTab) -> List<Text> {
  List.filled_by(tab.count(css(".weak-spot")), i => {
    parts = ":is(h3, .badge, .seats, .suggestion .name, .suggestion p)"
    tab.texts(css(".weak-spot:nth-of-type({i + 1}) {parts}")).join(" | ")
  })
}
