// What people type has to fit on a phone's screen. These run in Chromium.
import test_tabs { BrowserTab, css }
import server/scenarios
import ../share/fit { visit }
import ../share/plan { Plan }
import ./account { signed_in }
import ./firm { approve_run, drop, march }
import ./main { play }
import ./moderation { setting_aside }
import ./people { dispatcher, driver, invited }
import ./reviews { write_review }
import ./yards { add_yard }
import ./fleet
import ./runs

with scenarios, test_tabs

const phone_width = 390

// Expects that there are some of these, and that each is wholly on the screen.
fn expect_in_view(tab: BrowserTab, target: Str) {
  boxes = tab.bounding_boxes(target)
  expect not boxes.is_empty()
  for box in boxes {
    expect 0.0 <= box.x and box.x + box.width <= F64(phone_width)
  }
}

test "a tanker with the widest name has its length in view on each screen" {
  set_time_limit(2m)
  play(() => {
    (ann, dee) = (driver("Ann"), dispatcher("Dee"))
    dee.send(Server.fleet.add("W".repeat(30), 18))
    mill = add_yard(ann, "Mill Lane")
    _ = write_review(ann, mill, visit(:easy, 12, :dark))
    for (member, screen, length) in [
      (copy dee, "/", css("small", text: "18 m")),
      (copy dee, "/yards/{mill}", css("small", text: "18 m")),
      (copy ann, "/review", css("small", text: "18 m")),
      (copy dee, "/fleet", css("td", text: "18 m")),
    ] {
      tab = member.open_tab(screen)
      tab.resize(phone_width, 800)
      expect_in_view(tab, length)
      expect not tab.overflows_horizontally(css("html"))
      tab.close()
    }
  })
}

// Each of these would cut off what's too wide for it, or scroll sideways.
const containers = "html, dialog, .card, .review, .chips, .chips button, td.wrap, :has(> table)"

test "every screen and dialog fits, with each text as long and wide as it can be" {
  set_time_limit(3m)
  letter = each("W", "🚛")
  play(() => {
    (tanker, yard) = (letter.repeat(30), letter.repeat(80))
    (ann, admin) = (invited("w".repeat(64), shown_as: letter.repeat(100)).0, signed_in("admin"))
    admin.send(Server.fleet.add(tanker, 18.75))
    id = add_yard(ann, yard, letter.repeat(200))
    review = write_review(ann, id, visit(:easy, 12, :dark, note: letter.repeat(1_000)))
    admin.send(setting_aside(review, letter.repeat(200)))
    (cab, office) = (ann.open_tab("/account"), admin.open_tab("/account"))
    var too_wide = List<Text>()
    for (tab, screen, button) in [
      (office, "/?length=12", ""),
      (office, "/yards/{id}?length=12", ""),
      (office, "/reviews", ".review button"),
      (office, "/fleet", "td button"),
      (office, "/people", ""),
      (cab, "/review?yard={id}", ""),
      (cab, "/reviews", ".review button:first-child"),
      (cab, "/account", ""),
    ] {
      tab.resize(phone_width, 800)
      tab.visit(screen)
      if not button.is_empty() { tab.click(css(button)) }
      if tab.overflows_horizontally(css(containers)) { too_wide.push(screen) }
    }

    expect too_wide == []
  })
}

test "the app's name stays on one line beside the longest menu, on a tablet" {
  set_time_limit(2m)
  play(() => {
    tab = signed_in("admin").open_tab("/runs")
    for width in [700, 768, 770, 800, 965] {
      tab.resize(width, 800)
      expect tab.bounding_box(css(".brand")).height < 40.0
    }
  })
}

test "every screen of a run fits, with the longest names and twenty drops" {
  set_time_limit(3m)
  letter = each("W", "🚛")
  play(() => {
    (ann, ann_id) = invited("ann", shown_as: letter.repeat(100))
    dee = invited("dee", :dispatcher, shown_as: letter.repeat(100)).0
    _ = invited("w".repeat(64), shown_as: letter.repeat(100))
    dee.send(Server.fleet.add(letter.repeat(30), 10))
    yard = add_yard(ann, letter.repeat(80), letter.repeat(200))
    _ = write_review(ann, yard, visit(:easy, 18, :dark))
    drops = List.filled(20, drop(yard, :dark))
    plan = Plan { name: letter.repeat(80), day: march(1), length: 18, driver_id: ann_id, drops }
    (spoiled, approved) = (dee.send(Server.runs.add(plan)), dee.send(Server.runs.add(plan)))
    approve_run(dee, spoiled)
    _ = write_review(ann, yard, visit(:difficult, 12, :dark, note: letter.repeat(1_000)))
    approve_run(dee, approved, letter.repeat(200))
    _ = dee.send(Server.runs.add(Plan { ..plan, day: fit.earliest_day }))
    (cab, office) = (ann.open_tab("/account"), dee.open_tab("/account"))
    var too_wide = List<Text>()
    for (tab, screen, button) in [
      (office, "/runs", ""),
      (office, "/runs?earlier=true", ""),
      (office, "/runs/new", "[role=combobox]"),
      (office, "/runs/{approved}", "button.danger"),
      (office, "/runs/{spoiled}/edit", ""),
      (office, "/runs/{spoiled}/approve", ""),
      (cab, "/runs", ""),
      (cab, "/runs/{spoiled}", ""),
    ] {
      tab.resize(phone_width, 800)
      tab.visit(screen)
      if not button.is_empty() { tab.click(css(button)) }
      if tab.overflows_horizontally(css("{containers}, nav, .drop, .planned, .run-answer")) {
        too_wide.push(screen)
      }
    }

    expect too_wide == []

    office.visit("/runs/{approved}/repeat")
    office.type("Weeks", "12")
    expect_in_view(office, css("h1, .copied li, .dates li, input, form button"))
    expect office.count(css(".dates li")) == 12 and not office.overflows_horizontally(css("html"))
  })
}

test "a new yard's form shows the yard that holds its name, however wide that is" {
  set_time_limit(2m)
  play(() => {
    ann = driver("Ann")
    _ = add_yard(ann, "W".repeat(80), "W".repeat(200))
    tab = ann.open_tab("/")
    tab.resize(phone_width, 800)
    tab.click("Add a yard")
    tab.paste("Name", "w".repeat(80))
    tab.click("Add yard")
    expect_in_view(tab, css(".similar button"))
    expect not tab.overflows_horizontally(css(containers))
  })
}
