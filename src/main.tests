// Scenes run the real main on a simulated network, disk and clock.
import test_tabs { css }
import server/scenarios
import ./account { as_teacher, signed_in }
import ./busy_class { busy_class }

// Starts the server and runs a scene.
pub fn play(scene: fn()) {
  scenarios.run(main, settings: ["ADMIN_EMAIL=teacher", "ADMIN_PASSWORD=a-password"], scene)
}

test "every screen fits a phone and a tablet" with scenarios, test_tabs {
  set_time_limit(2m)
  play(() => {
    busy_class()
    for person in [signed_in("mia"), as_teacher()] {
      tab = person.open_tab("/")
      tab.click(css(".board article:first-child a"))
      for address in [
        tab.address(), "/", "/share", "/mailbag", "/account", "/class", "/connections", "/replies",
      ] {
        tab.visit(address)
        for width in [360, 770, 1024] {
          tab.resize(width, 800)
          expect not tab.overflows_horizontally(css("html"))
        }
      }
    }
  })
}
