// Finding a yard that's already listed, so that nobody lists it twice.
import test_tabs { BrowserTab, css }
import server/scenarios { TestClient }
import ../share/fit { visit }
import ../share/names { Typed, spell }
import ./account { signed_in }
import ./firm { Firm, set_up_firm }
import ./main { play }
import ./moderation { setting_aside }
import ./people { dispatcher, driver }
import ./reviews { write_review }
import ./screens { errors }
import ./yards { add_yard, relist }
import ./answers

with scenarios, test_tabs

fn firm_with_hill_top() -> (Firm, Text) {
  firm = set_up_firm()
  hill_top = add_yard(firm.bo, "Hill Top Farm")
  _ = write_review(firm.bo, hill_top, visit(:difficult, 12, :daylight))
  (firm, hill_top)
}

fn offered(tab: BrowserTab) -> List<Text> { tab.texts(css("[role=option]")) }
fn pointed_out(tab: BrowserTab) -> List<Text> { tab.texts(css(".similar p button")) }

test "a driver who looks for \"Hilltop Farm\" is led to \"Hill Top Farm\"" {
  play(() => {
    (firm, hill_top) = firm_with_hill_top()
    (office, cab) = (firm.dee.open_tab("/runs/new"), firm.ann.open_tab("/review"))
    office.type("Add a drop", "Hilltop Farm")
    cab.type("Yard", "Hilltop Farm")
    expect offered(office) == ["Hill Top Farm"] and offered(cab) == ["Hill Top Farm"]

    cab.press("escape")
    cab.click("It isn't listed")
    cab.type("Name", "Hilltop Farm")
    cab.click("Add yard")
    expect cab.has_text(css(".field-error"), "There's already a yard with that name.")
    expect pointed_out(cab) == ["Hill Top Farm"]
    cab.click("Hill Top Farm")
    cab.type("Length in meters", "16.5")
    for target in ["Daylight", "Easy", "Post review"] { cab.click(target) }
    expect firm.ann.send(Server.yards.list()).size == 5
    report = firm.ann.send(Server.answers.at_yard(hill_top, 16.5, :daylight))
    expect report.answer?.verdict == :disputed
  })
}

test "a yard is offered first by its own name, even if 50 others match too" {
  set_time_limit(2m)
  play(() => {
    firm = set_up_firm()
    _ = add_yard(firm.dee, "York Road")
    for number in 0..50 {
      _ = add_yard(firm.dee, "Customer {number}", "{number} Hull Road, York")
    }

    cab = firm.ann.open_tab("/review")
    cab.type("Yard", "York Road")
    expect offered(cab).size == 50 and offered(cab)[0] == "York Road"

    office = firm.dee.open_tab("/runs/new")
    office.type("Add a drop", "York Road")
    expect offered(office).size == 50 and offered(office)[0] == "York Road"
    office.press("enter")
    expect office.texts(css(".planned .yard")) == ["York Road"]
  })
}

test "a refused name says why and shows its holder, whose only review may be set aside" {
  play(() => {
    (firm, admin) = (set_up_firm(), signed_in("admin"))
    admin.send(setting_aside(firm.review_of_mill(), "Feet"))
    relist(firm.dee, firm.mill, "Kiln Road")
    relist(firm.dee, firm.mill, "Old entry")
    tab = firm.dee.open_tab("/")
    tab.click("Add a yard")
    for (name, why) in [
      ("Mill Lane", "Drivers reviewed another yard under that name."),
      ("Kiln Road", "Another yard had that name, and still has its reviews."),
      ("old entry", "There's already a yard with that name."),
    ] {
      tab.type("Name", name)
      tab.click("Add yard")
      expect errors(tab) is [error] and error.starts_with(why)
      expect pointed_out(tab) == ["Old entry"]
    }
  })
}

test "a name that holds a listed one, or is part of it, points it out and can still be added" {
  play(() => {
    tab = firm_with_hill_top().0.ann.open_tab("/")
    (name, similar) = each(
      ("Hilltop Farm, Hull", "Hill Top Farm"),
      ("Mill Lane Depot", "Mill Lane"),
      ("Quarry.", "Quarry"),
      ("hilltop", "Hill Top Farm"),
      ("Docks", ""),
    )
    tab.click("Add a yard")
    tab.type("Name", name)
    expect pointed_out(tab).join("; ") == similar
    tab.click("Add yard")
    expect tab.texts(css("h1")) == [name]
  })
}

type ShortName = List<Typed> where 1 <= it.size <= 5

// The page has to know a name in any spelling that the server takes for it.
test "however a listed name is spelled, its yard comes first" (name: ShortName, shift: u8) {
  set_time_limit(5m)
  typed =
    spell(name.map(it => Typed { ..it, spelling: it.spelling +% shift, gap: it.gap +% shift }))
  play(() => {
    (ann, dee) = (driver("ann"), dispatcher("dee"))
    id = add_yard(ann, spell(name), "Selby")
    _ = write_review(ann, id, visit(:difficult, 12, :dark))

    // These match too, and come earlier in the list.
    for number in 0..5 { _ = add_yard(ann, "!{number} {typed}") }
    for (member, screen, field) in [
      (copy ann, "/review", "Yard"),
      (copy dee, "/runs/new", "Add a drop"),
    ] {
      tab = member.open_tab(screen)
      tab.paste(field, typed)
      expect offered(tab)[0].ends_with(", Selby")
    }

    expect first_pointed_out(ann, "Old {typed} Depot", is_added: false) == id
    expect first_pointed_out(ann, typed, is_added: true) == id
    relist(dee, id, "The {spell(name)} Depot")
    expect first_pointed_out(ann, typed, is_added: true) == id
  })
}

// Enters a new yard's name, chooses the first yard that's shown instead, and returns its id.
fn first_pointed_out(member: TestClient, name: Str, is_added: Bool) -> Text {
  tab = member.open_tab("/")
  tab.click("Add a yard")
  tab.paste("Name", name)
  if is_added {
    tab.click("Add yard")
    expect tab.count(css(".field-error")) == 1
  }

  expect not pointed_out(tab).is_empty()
  tab.click(css(".similar p:nth-of-type(2) button"))
  tab.address().replace("/yards/", "")
}

test "the four nearest names are pointed out, and the rest on request" {
  play(() => {
    ann = driver("ann")
    for name in [
      "A1 Farm Shop", "Ash Farm", "Far", "Farm", "Mill", "New Farms", "The Old Farmhouse",
    ] {
      _ = add_yard(ann, name)
    }

    tab = ann.open_tab("/")
    tab.click("Add a yard")
    tab.type("Name", "farm")
    expect pointed_out(tab) == ["Farm", "Far", "Ash Farm", "New Farms"]
    tab.click("Show 2 more")
    expect pointed_out(tab)[4..] == ["A1 Farm Shop", "The Old Farmhouse"]
  })
}
