// The steps on the page that scenes share.
import test_tabs { BrowserTab, css }
import ./helpers { enrolled }

pub fn sign_in_by_form(tab: BrowserTab, username: Str, password: Str) {
  tab.type("Username", username)
  tab.type("Password", password)
  tab.click("Sign in")
}

// Returns a child's tab, with blank paper that's all on the screen.
pub fn open_pad() -> BrowserTab {
  tab = enrolled("Mia").open_tab("/share")
  tab.resize(1280, 1200)
  tab.click("Draw a picture too")
  tab
}

// The points are fractions of the paper's width.
pub fn draw_line(tab: BrowserTab, points: [(F64, F64)]) {
  width = tab.bounding_box(css(".paper")).width
  for i, (x, y) in points {
    tab.point_at(css(".paper"), x * width, y * width)
    if i == 0 { tab.pointer_down() }
  }

  tab.pointer_up()
}
