// Scenes run the real main on a simulated network, disk and clock.
import test_tabs { BrowserTab, css }
import server/scenarios
import ./busy_class { busy_class }
import ./helpers { as_teacher, id_of, signed_in }

// Starts the server and runs a scene.
pub fn play(scene: fn()) {
  scenarios.run(main, settings: ["ADMIN_EMAIL=teacher", "ADMIN_PASSWORD=a-password"], scene)
}

// Starts from the board, to find a post's screen, a g'day's and any conversation's.
fn every_address(tab: BrowserTab) -> List<Text> {
  tab.click(css(".board article:first-child a"))
  post = tab.address()
  tab.visit("/mailbag/gdays")
  conversation = if tab.count(css(".summary")) == 0 {
    none
  } else {
    tab.attribute(css(".summary a"), "href")
  }

  [
    post,
    "/gday/{id_of(signed_in("banjo"))}",
    conversation else "/mailbag/gdays",
    "/mailbag/gdays",
    "/",
    "/share",
    "/mailbag",
    "/account",
    "/class",
    "/connections",
    "/replies",
  ]
}

// A link whose data doesn't fit its address is drawn without one, and panics when it's pressed.
test "every link has an address, and each in the bar leads to its own screen"
    with scenarios, test_tabs {
  set_time_limit(2m)
  play(() => {
    busy_class()
    for (person, bar_size) in [(signed_in("mia"), 2), (as_teacher(), 5)] {
      tab = person.open_tab("/")
      for address in every_address(tab) {
        tab.visit(address)
        expect tab.texts(css("a:not([href])")) == []
      }

      expect tab.count(css(".nav-link")) == bar_size
      for place in 1..=bar_size {
        link = css(".nav-link:nth-child({place})")
        tab.click(link)
        expect tab.attribute(link, "aria-current") == "page"
        expect tab.count(css(".nav-link[aria-current]")) == 1 and tab.count(css(".front-gate")) == 0
      }
    }
  })
}

test "every screen fits a phone and a tablet" with scenarios, test_tabs {
  set_time_limit(2m)
  play(() => {
    busy_class()
    for person in [signed_in("mia"), signed_in("banjo"), as_teacher()] {
      tab = person.open_tab("/")
      for address in every_address(tab) {
        tab.visit(address)
        for width in [360, 770, 1024] {
          tab.resize(width, 800)
          expect not tab.overflows_horizontally(css("html"))
        }
      }
    }
  })
}

test "the ranking's buttons are in view on a tablet" with scenarios, test_tabs {
  set_time_limit(2m)
  play(() => {
    busy_class()
    desk = as_teacher().open_tab("/connections")
    for width in [700, 770, 960, 1024] {
      desk.resize(width, 800)
      button = desk.bounding_box("Say g'day to Banjo")
      for selector in [".ranking", "tbody tr:first-child > :last-child"] {
        frame = desk.bounding_box(css(selector))
        expect button.x + button.width <= frame.x + frame.width
      }
    }
  })
}
