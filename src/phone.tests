// What people type has to fit on a phone's screen. These run in Chromium.
import test_tabs { BrowserTab, css }
import server/scenarios
import ../share/fit { visit }
import ./account { signed_in }
import ./main { play }
import ./moderation { setting_aside }
import ./people { dispatcher, driver, invited }
import ./reviews { write_review }
import ./yards { add_yard }
import ./fleet

with scenarios, test_tabs

const phone_width = 390

// Expects that there are some of these, and that each is wholly on the screen.
fn expect_in_view(tab: BrowserTab, target: Str) {
  boxes = tab.bounding_boxes(target)
  expect not boxes.is_empty()
  for box in boxes {
    expect 0.0 <= box.x and box.x + box.width <= F64(phone_width)
  }
}

test "a tanker with the widest name has its length in view on each screen" {
  set_time_limit(2m)
  play(() => {
    (ann, dee) = (driver("Ann"), dispatcher("Dee"))
    dee.send(Server.fleet.add("W".repeat(30), 18))
    mill = add_yard(ann, "Mill Lane")
    _ = write_review(ann, mill, visit(:easy, 12, :dark))
    for (member, screen, length) in [
      (copy dee, "/", css("small", text: "18 m")),
      (copy dee, "/yards/{mill}", css("small", text: "18 m")),
      (copy ann, "/review", css("small", text: "18 m")),
      (copy dee, "/fleet", css("td", text: "18 m")),
    ] {
      tab = member.open_tab(screen)
      tab.resize(phone_width, 800)
      expect_in_view(tab, length)
      expect not tab.overflows_horizontally(css("html"))
      tab.close()
    }
  })
}

// Each of these would cut off what's too wide for it, or scroll sideways.
const containers = "html, dialog, .card, .review, .chips, .chips button, td.wrap, :has(> table)"

test "every screen and dialog fits, with each text as long and wide as it can be" {
  set_time_limit(3m)
  letter = each("W", "🚛")
  play(() => {
    (tanker, yard) = (letter.repeat(30), letter.repeat(80))
    (ann, admin) = (invited("w".repeat(64), shown_as: letter.repeat(100)).0, signed_in("admin"))
    admin.send(Server.fleet.add(tanker, 18.75))
    id = add_yard(ann, yard, letter.repeat(200))
    review = write_review(ann, id, visit(:easy, 12, :dark, note: letter.repeat(1_000)))
    admin.send(setting_aside(review, letter.repeat(200)))
    (cab, office) = (ann.open_tab("/account"), admin.open_tab("/account"))
    var too_wide = List<Text>()
    for (tab, screen, button) in [
      (office, "/?length=12", ""),
      (office, "/yards/{id}?length=12", ""),
      (office, "/reviews", ".review button"),
      (office, "/fleet", "td button"),
      (office, "/people", ""),
      (cab, "/review?yard={id}", ""),
      (cab, "/reviews", ".review button:first-child"),
      (cab, "/account", ""),
    ] {
      tab.resize(phone_width, 800)
      tab.visit(screen)
      if not button.is_empty() { tab.click(css(button)) }
      if tab.overflows_horizontally(css(containers)) { too_wide.push(screen) }
    }

    expect too_wide == []
  })
}
