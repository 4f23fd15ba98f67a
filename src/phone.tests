// What people type has to fit on a phone's screen. These run in Chromium.
import test_tabs { BrowserTab, css }
import server/scenarios
import ../share/fit { visit }
import ./main { play }
import ./people { dispatcher, driver }
import ./reviews { write_review }
import ./yards { add_yard }
import ./fleet

with scenarios, test_tabs

const phone_width = 390

// Expects that there are some of these, and that each is wholly on the screen.
fn expect_in_view(tab: BrowserTab, target: Str) {
  boxes = tab.bounding_boxes(target)
  expect not boxes.is_empty()
  for box in boxes {
    expect 0.0 <= box.x and box.x + box.width <= F64(phone_width)
  }
}

test "a tanker with the widest name has its length in view on each screen" {
  set_time_limit(2m)
  play(() => {
    (ann, dee) = (driver("Ann"), dispatcher("Dee"))
    dee.send(Server.fleet.add("W".repeat(30), 18))
    mill = add_yard(ann, "Mill Lane")
    _ = write_review(ann, mill, visit(:easy, 12, :dark))
    for (member, screen, length) in [
      (copy dee, "/", css("small", text: "18 m")),
      (copy dee, "/yards/{mill}", css("small", text: "18 m")),
      (copy ann, "/review", css("small", text: "18 m")),
      (copy dee, "/fleet", css("td", text: "18 m")),
    ] {
      tab = member.open_tab(screen)
      tab.resize(phone_width, 800)
      expect_in_view(tab, length)
      expect not tab.overflows_horizontally(css("html"))
      tab.close()
    }
  })
}
