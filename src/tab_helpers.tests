// The steps on the page that scenes share.
import test_tabs { BrowserTab, css }
import server/scenarios { TestClient, wait }
import ./helpers { enrolled }

pub fn sign_in_by_form(tab: BrowserTab, username: Str, password: Str) {
  tab.type("Username", username)
  tab.type("Password", password)
  tab.click("Sign in")
}

// ## The drawing pad

// Returns a child's tab, with blank paper that's all on the screen.
pub fn open_pad() -> BrowserTab {
  tab = enrolled("Mia").open_tab("/share")
  tab.resize(1280, 1200)
  tab.click("Draw a picture too")
  tab
}

// The points are fractions of the paper's width.
pub fn draw_line(tab: BrowserTab, points: [(F64, F64)]) {
  width = tab.bounding_box(css(".paper")).width
  for i, (x, y) in points {
    tab.point_at(css(".paper"), x * width, y * width)
    if i == 0 { tab.pointer_down() }
  }

  tab.pointer_up()
}

// ## Ana's post in `foal_class`

pub const authors_field = "Answer your classmates, or add more"

// The lines that quote Dee's two replies.
pub const first_line = "Dee wrote: “What's her name?”"
pub const second_line = "Dee wrote: “Can you ride her?”"

// The quotes and words of the replies on the screen, from the top down.
pub fn lines_in(tab: BrowserTab) -> List<Text> { tab.texts(css(".reply .quote, .reply .words")) }

pub fn in_form(tab: BrowserTab) -> (List<Text>, Text) {
  (tab.texts(css("form .quote")), tab.value(authors_field))
}

pub fn open_own_post(tab: BrowserTab) { tab.click(css(".board article:last-child a")) }

// `place` counts the replies from 1.
pub fn press_quote(tab: BrowserTab, place: Int) {
  tab.click(css(".reply:nth-child({place}) button", text: "Quote"))
}

// In Chromium, the page takes a moment to store what's typed, with or without a quote.
pub fn in_new_tab(tab: BrowserTab, owner: TestClient) -> BrowserTab {
  wait(1s)
  tab.close()
  owner.open_tab("/")
}
