// Finding a yard that's already listed, so that nobody lists it twice.
import test_tabs { BrowserTab, css }
import server/scenarios
import ../share/fit { visit }
import ./firm { Firm, set_up_firm }
import ./main { play }
import ./reviews { write_review }
import ./yards { add_yard }
import ./answers

with scenarios, test_tabs

fn firm_with_hill_top() -> (Firm, Text) {
  firm = set_up_firm()
  hill_top = add_yard(firm.bo, "Hill Top Farm")
  _ = write_review(firm.bo, hill_top, visit(:difficult, 12, :daylight))
  (firm, hill_top)
}

fn offered(tab: BrowserTab) -> List<Text> { tab.texts(css("[role=option]")) }
fn pointed_out(tab: BrowserTab) -> List<Text> { tab.texts(css(".similar p button")) }

test "a driver who looks for \"Hilltop Farm\" is led to \"Hill Top Farm\"" {
  play(() => {
    (firm, hill_top) = firm_with_hill_top()
    (office, cab) = (firm.dee.open_tab("/runs/new"), firm.ann.open_tab("/review"))
    office.type("Add a drop", "Hilltop Farm")
    cab.type("Yard", "Hilltop Farm")
    expect offered(office) == ["Hill Top Farm"] and offered(cab) == ["Hill Top Farm"]

    cab.press("escape")
    cab.click("It isn't listed")
    cab.type("Name", "Hilltop Farm")
    cab.click("Add yard")
    expect cab.has_text(css(".field-error"), "There's already a yard with that name.")
    expect pointed_out(cab) == ["Hill Top Farm"]
    cab.click("Hill Top Farm")
    cab.type("Length in meters", "16.5")
    for target in ["Daylight", "Easy", "Post review"] { cab.click(target) }
    expect firm.ann.send(Server.yards.list()).size == 5
    report = firm.ann.send(Server.answers.at_yard(hill_top, 16.5, :daylight))
    expect report.answer?.verdict == :disputed
  })
}

test "a name that holds a listed one, or is part of it, points it out and can still be added" {
  play(() => {
    tab = firm_with_hill_top().0.ann.open_tab("/")
    (name, similar) = each(
      ("Hilltop Farm, Hull", "Hill Top Farm"),
      ("Mill Lane Depot", "Mill Lane"),
      ("Quarry.", "Quarry"),
      ("hilltop", "Hill Top Farm"),
      ("Docks", ""),
    )
    tab.click("Add a yard")
    tab.type("Name", name)
    expect pointed_out(tab).join("; ") == similar
    tab.click("Add yard")
    expect tab.texts(css("h1")) == [name]
  })
}
