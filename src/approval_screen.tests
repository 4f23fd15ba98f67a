// Approving a run on the page.
import test_tabs { BrowserTab, css }
import time
import server/scenarios { wait }
import ../share/fit { Length, Visit, visit }
import ./account { signed_in }
import ./firm { Firm, approve_run, drop, set_up_firm }
import ./main { play }
import ./reviews { correct, write_review }
import ./screens { errors, run_banner, standing }

with scenarios, test_tabs

test "an easy run is approved without a reason" {
  play(() => {
    firm = set_up_firm()
    tab = firm.dee.open_tab("/runs/{firm.north}")
    tab.click("Approve…")
    expect tab.texts(css(".particulars")) == ["Mar 2, 2027 · 16.5 m · Ann"]
    expect tab.texts(css(".drop"))
      == ["Mill Lane Dark Easy No warnings", "Harbor Road Daylight Easy No warnings"]
    tab.click("Approve")
    expect tab.address() == "/runs/{firm.north}" and standing(tab) == ["Easy", "Approved by Dee"]
  })
}

test "a difficult run shows its warning, takes a reason, and can be approved afresh" {
  play(() => {
    firm = set_up_firm()
    firm.add_quarry_to_north()
    tab = firm.dee.open_tab("/runs/{firm.north}/approve")
    expect tab.texts(css(".drop:nth-child(3) .review"))
      == ["Difficult 15 m in daylight The gate is narrow. Bo, Feb 26, 2027"]
    for (reason, error) in [
      (Text(""), "This run isn't easy, so give a reason for approving it."),
      ("  ", "This run isn't easy, so give a reason for approving it."),
      ("w".repeat(201), "Give a reason of up to 200 characters."),
    ] {
      tab.type("Reason", reason)
      tab.click("Approve")
      expect errors(tab) == [error]
    }

    tab.type("Reason", "They'll open the back gate")
    tab.click("Approve")
    expect standing(tab) == ["Difficult", "Approved by Dee: They'll open the back gate"]

    _ = write_review(firm.ann, firm.quarry, visit(:difficult, 16, :daylight))
    wait(1s)
    expect standing(tab) == ["Difficult", "Check again Quarry (drop 3)"]
    tab.click("Approve…")
    expect tab.count(css(".review")) == 2
    tab.type("Reason", "Both gates")
    tab.click("Approve")
    expect standing(tab) == ["Difficult", "Approved by Dee: Both gates"]
  })
}

test "each drop shows all its own warnings and no others, with their addresses for an admin" {
  play(() => {
    firm = set_up_firm()
    for _ in 0..24 {
      _ = write_review(firm.ann, firm.quarry, visit(:difficult, 12, :dark))
    }

    _ = write_review(firm.ann, firm.quarry, visit(:difficult, 16.51, :daylight))
    (by_day, by_night) = (drop(firm.quarry, :daylight), drop(firm.quarry, :dark))
    firm.edit_north(plan => plan.drops = [copy by_day, by_night, drop(firm.mill, :dark), by_day])
    tab = signed_in("admin").open_tab("/runs/{firm.north}/approve")
    expect [1, 2, 3, 4].map(n => tab.count(css(".drop:nth-child({n}) .review"))) == [1, 25, 0, 1]
    expect tab.texts(css(".drop:first-child .email")) == ["bo@example.com"]
    expect not firm.ann.open_tab("/runs/{firm.north}/approve").is_visible("Approve")
  })
}

test "a warning that comes before she confirms stops her, whether or not the page has had it" {
  has_arrived = each(true, false)
  play(() => {
    firm = set_up_firm()
    tab = firm.dee.open_tab("/runs/{firm.north}/approve")
    if not has_arrived {
      tab.set_network(:late_request(1s))
      tab.click("Approve")
    }

    _ = write_review(firm.bo, firm.mill, visit(:difficult, 12, :daylight))
    wait(3s)
    if has_arrived { tab.click("Approve") }
    expect tab.has_text(css(".form-error"), "has changed since")
    expect standing(tab) == ["Disputed", "Not approved"] and tab.count(css(".review")) == 1
    expect firm.north_report().line.status is :not_approved
  })
}

fn warning_on(day: Int, length: Length) -> Visit {
  Visit { ..visit(:difficult, length, :daylight), day: time.Date { year: 2027, month: 2, day } }
}

// One drop's warnings, in order, each after its mark if it has one.
fn warnings_at(tab: BrowserTab, number: Int) -> Text {
  tab.texts(css(".drop:nth-child({number}) .headline :is(strong, .new)"))
    .join(", ")
    .replace(" in daylight", "")
    .replace("New, ", "New ")
}

test "the warnings that are new or reworded since approval are marked, and come first" {
  play(() => {
    firm = set_up_firm()
    _ = write_review(firm.bo, firm.mill, warning_on(26, 12))
    earlier = write_review(firm.bo, firm.mill, warning_on(20, 13))
    tab = firm.dee.open_tab("/runs/{firm.north}/approve")
    expect warnings_at(tab, 1) == "12 m, 13 m"
    tab.type("Reason", "Fine")
    tab.click("Approve")

    _ = write_review(firm.ann, firm.mill, warning_on(1, 14))
    tab.visit("/runs/{firm.north}/approve")
    expect warnings_at(tab, 1) == "New 14 m, 12 m, 13 m"
    correct(firm.bo, earlier.id, made => made.note = "Worse")
    wait(1s)
    expect warnings_at(tab, 1) == "New 13 m, New 14 m, 12 m"
    correct(firm.bo, earlier.id, made => made.note = "")
    wait(1s)
    expect warnings_at(tab, 1) == "New 14 m, 12 m, 13 m"

    firm.edit_north(plan => plan.length = 16)
    wait(1s)
    expect warnings_at(tab, 1) == "12 m, 13 m, 14 m"
  })
}

test "a new warning is marked at each drop that it applies to, until the run is approved again" {
  play(() => {
    firm = set_up_firm()
    (by_day, by_night) = (drop(firm.quarry, :daylight), drop(firm.quarry, :dark))
    firm.edit_north(plan => plan.drops = [copy by_night, by_day, by_night])
    approve_run(firm.dee, firm.north, "Fine")
    _ = write_review(firm.ann, firm.quarry, Visit { ..warning_on(1, 12), light: :dark })
    tab = firm.dee.open_tab("/runs/{firm.north}/approve")
    expect [1, 2, 3].map(number => warnings_at(tab, number))
      == ["New 12 m in the dark, 15 m", "15 m", "New 12 m in the dark, 15 m"]

    approve_run(signed_in("admin"), firm.north, "Still fine")
    wait(1s)
    expect warnings_at(tab, 1) == "15 m, 12 m in the dark"
  })
}

// Dee adds Quarry to North, and opens "Approve…".
fn approving_with_quarry(firm: Firm) -> BrowserTab {
  firm.add_quarry_to_north()
  tab = firm.dee.open_tab("/runs/{firm.north}")
  tab.click("Approve…")
  tab
}

test "she's shown the tankers that would be easy at every drop, as the reviews change" {
  play(() => {
    firm = set_up_firm()
    tab = approving_with_quarry(firm)
    offer = "Difficult | These tankers would be easy at every drop:"
    expect run_banner(tab) == "{offer} | Rigid (10 m)"

    _ = write_review(firm.ann, firm.quarry, visit(:easy, 13.6, :daylight))
    wait(1s)
    expect run_banner(tab) == "{offer} | Short (13.6 m) | Rigid (10 m)"

    _ = write_review(firm.ann, firm.mill, visit(:difficult, 10, :dark))
    wait(1s)
    expect run_banner(tab) == "Difficult | No tanker in the fleet would be easy at every drop."
  })
}

test "a change that comes while she reads a drop's reviews stops her once, and keeps her reason" {
  (is_typed_first, is_warning) = (each(true, false), each(true, false))
  play(() => {
    firm = set_up_firm()
    tab = approving_with_quarry(firm)
    if is_typed_first { tab.type("Reason", "Back gate at Quarry") }
    tab.click("Quarry")
    if is_warning {
      _ = write_review(firm.ann, firm.mill, visit(:difficult, 12, :daylight))
    } else {
      firm.edit_north(plan => plan.length = 16)
    }

    tab.back()
    wait(1s)
    if not is_typed_first { tab.type("Reason", "Back gate at Quarry") }
    tab.click("Approve")
    expect firm.north_report().line.status is :not_approved
    expect tab.has_text(css(".form-error"), "has changed since")
    expect tab.value("Reason") == "Back gate at Quarry"
    tab.click("Approve")
    expect standing(tab) == ["Difficult", "Approved by Dee: Back gate at Quarry"]
  })
}

test "reading a drop's reviews doesn't stop her if nothing that applies has changed" {
  is_reviewed = each(true, false)
  play(() => {
    firm = set_up_firm()
    tab = approving_with_quarry(firm)
    tab.type("Reason", "Back gate at Quarry")
    tab.click("Quarry")
    if is_reviewed {
      _ = write_review(firm.ann, firm.mill, visit(:difficult, 17, :daylight))
    }

    tab.back()
    wait(1s)
    tab.click("Approve")
    expect standing(tab) == ["Difficult", "Approved by Dee: Back gate at Quarry"]
  })
}

test "she's stopped just once, even if the change came as her press was on its way" {
  play(() => {
    firm = set_up_firm()
    tab = approving_with_quarry(firm)
    tab.type("Reason", "Fine")
    tab.set_network(:late_request(1s))
    tab.click("Approve")
    _ = write_review(firm.ann, firm.mill, visit(:difficult, 12, :daylight))
    wait(3s)
    expect tab.has_text(css(".form-error"), "has changed since") and tab.count(css(".review")) == 2
    tab.click("Approve")
    expect standing(tab) == ["Difficult", "Approved by Dee: Fine"]
  })
}

test "neither a double click nor a device with no room gets her past a change" {
  is_full = each(false, true)
  play(() => {
    firm = set_up_firm()
    tab = firm.dee.open_tab("/runs/{firm.north}")
    tab.set_storage_full(is_full)
    for target in ["Approve…", "Mill Lane"] { tab.click(target) }
    firm.edit_north(plan => plan.length = 16)
    wait(6m)
    tab.back()
    wait(1s)
    tab.double_click("Approve")
    expect firm.north_report().line.status is :not_approved
    expect tab.has_text(css(".form-error"), "has changed since")
  })
}

test "going Forward to a screen that she has finished with isn't a new reading" {
  ending = each("Approve", "Cancel")
  play(() => {
    firm = set_up_firm()
    tab = firm.dee.open_tab("/runs/{firm.north}")
    for target in ["Approve…", ending] { tab.click(target) }
    firm.edit_north(plan => plan.length = 16)
    wait(6m)
    tab.forward()
    wait(1s)
    tab.click("Approve")
    expect firm.north_report().line.status is :not_approved
    expect tab.has_text(css(".form-error"), "has changed since")
  })
}
