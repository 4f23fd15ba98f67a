// Planning, editing and deleting a run on the page.
import test_tabs { BrowserTab, css, role }
import server/scenarios { wait }
import ./account { signed_in }
import ./firm { Firm, approve_run, drop, march, set_up_firm }
import ./main { play }
import ./people { invited }
import ./screens { errors, names, standing }
import ./run_lists

with scenarios, test_tabs

fn add_drop(tab: BrowserTab, yard: Str, light: Str) {
  tab.type("Add a drop", yard)
  tab.press("enter")
  tab.type("Light at drop {tab.count(css(".planned"))}", light)
}

fn planned(tab: BrowserTab) -> List<Text> { tab.texts(css(".planned .yard")) }

test "a dispatcher plans a run, edits it and deletes it" {
  play(() => {
    firm = set_up_firm()
    tab = firm.dee.open_tab("/runs")
    tab.click("Plan a run")
    tab.type("Name", "South")
    tab.type("Date", "2027-03-05")
    tab.click("Short 13.6 m")
    tab.type("Driver", "Bo")
    add_drop(tab, "quarry", "Dark")
    add_drop(tab, "mill", "Dark")
    add_drop(tab, "quarry", "Daylight")
    tab.click("Save run")
    expect tab.texts(css("h1, .particulars")) == ["South", "Mar 5, 2027 · 13.6 m · Bo"]
    expect tab.texts(css(".drop"))
      == ["Quarry Dark Unknown", "Mill Lane Dark Easy", "Quarry Daylight Unknown"]

    tab.click("Edit run")
    tab.type("Length in meters", "9.5")
    tab.type("Driver", "No driver")
    tab.click("Remove drop 1")
    tab.focus(css("li:last-child > button"))
    for key in ["space", "up", "space"] { tab.press(key) }
    tab.click("Save run")
    expect tab.texts(css(".particulars, .drop"))
      == ["Mar 5, 2027 · 9.5 m · No driver", "Quarry Daylight Easy", "Mill Lane Dark Easy"]

    tab.click("Delete run")
    tab.click("Delete")
    expect tab.address() == "/runs" and names(tab) == ["North"]
  })
}

test "the form says what's missing, and keeps what was entered through a reload" {
  play(() => {
    firm = set_up_firm()
    tab = firm.dee.open_tab("/runs/new")
    tab.type("Name", "South")
    tab.type("Date", "2027-03-05")
    tab.type("Length in meters", "3.99")
    tab.click("Save run")
    expect errors(tab) == ["Enter a length from 4 to 60 meters.", "A run has 1 to 20 drops."]

    tab.type("Length in meters", "16.5")
    for _ in 0..20 { add_drop(tab, "farm", "Dark") }
    expect not tab.is_visible("Add a drop")
    tab.reload()
    tab.click("Save run")
    expect tab.count(css(".drop")) == 20 and tab.texts(css(".run-answer h2")) == ["Unknown"]
  })
}

test "an edit that would undo someone else's is refused, and its form keeps what was entered" {
  is_overtaken = each(true, false)
  play(() => {
    firm = set_up_firm()
    (first, second) = (
      signed_in("admin").open_tab("/runs/{firm.north}/edit"),
      firm.dee.open_tab("/runs/{firm.north}/edit"),
    )
    add_drop(first, "quarry", "Daylight")
    second.click("Remove drop 2")
    if is_overtaken {
      second.set_network(:late_request(1s))
      second.click("Save run")
    }

    first.click("Save run")
    wait(1.5s)
    if not is_overtaken { second.click("Save run") }
    expect planned(second) == ["Mill Lane"] and not errors(second).is_empty()
    expect second.texts(css(".theirs")) == [
      "Someone else has saved these drops: Mill Lane in the dark, Harbor Road in daylight, Quarry in daylight.",
    ]

    wait(1s)
    second.click("Save run")
    expect firm.north_plan().drops.size == 3
    second.click("Keep mine")
    second.click("Save run")
    expect firm.north_plan().drops.size == 1
  })
}

test "a run that's edited while the question is open isn't deleted until it's asked again" {
  play(() => {
    firm = set_up_firm()
    tab = signed_in("admin").open_tab("/runs/{firm.north}")
    tab.click("Delete run")
    firm.add_quarry_to_north()
    wait(each(0s, 20s))
    tab.click("Delete")
    expect tab.has_text(css("#notices"), "changed") and firm.north_plan().drops.size == 3

    for button in ["Delete run", "Delete"] { tab.click(button) }
    expect tab.address() == "/runs" and tab.is_visible("There are no runs today or later.")
  })
}

test "only enabled drivers are offered, and two of one name can be told apart" {
  play(() => {
    firm = set_up_firm()
    _ = invited("bob", shown_as: "Bo")
    firm.dee.send(Server.people.set_disabled(firm.ann_id, true))
    tab = firm.dee.open_tab("/runs/new")
    expect tab.texts(css("option")) == ["No driver", "Bo (bo@example.com)", "Bo (bob@example.com)"]

    tab.visit("/runs/{firm.north}/edit")
    tab.type("Name", "Far North")
    tab.click("Save run")
    expect tab.texts(css("h1, .particulars"))
      == ["Far North", "Mar 2, 2027 · 16.5 m · Ann is no longer available"]
  })
}

test "a driver isn't offered the buttons or the forms" {
  play(() => {
    firm = set_up_firm()
    tab = firm.ann.open_tab("/runs")
    expect not tab.is_visible("Plan a run")
    tab.click("North")
    expect ["Edit run", "Repeat weekly", "Delete run", "Approve…"].all(
      button => not tab.is_visible(button)
    )
    for address in [Text("/runs/new"), "/runs/{firm.north}/edit", "/runs/{firm.north}/repeat"] {
      tab.visit(address)
      expect tab.is_visible("Only dispatchers and admins can plan or edit a run.")
    }
  })
}

const no_match = "No yard is listed by that name."
const not_added = "Choose this yard from the list to add it, or clear the field."

test "a run isn't saved without the drop that was just typed" {
  play(() => {
    firm = set_up_firm()
    approve_run(firm.dee, firm.north)
    tab = firm.dee.open_tab("/runs/{firm.north}")
    tab.click("Edit run")
    tab.type("Add a drop", "Quary")
    tab.press("enter")
    expect tab.address() == "/runs/{firm.north}/edit" and tab.is_visible(no_match)

    tab.type("Add a drop", "Quarry")
    tab.click("Save run")
    expect tab.texts(css("fieldset .field-error")) == [not_added] and errors(tab) == [not_added]
    expect tab.value("Add a drop") == "Quarry" and firm.north_plan().drops.size == 2
    expect firm.north_report().line.status is :approved(_, _)

    for target in ["Add a drop", role(:option, "Quarry")] { tab.click(target) }
    tab.type("Light at drop 3", "Daylight")
    tab.click("Save run")
    expect tab.count(css(".drop")) == 3 and standing(tab) == ["Difficult", "Not approved"]
  })
}

// Opens "Plan a run", and fills it in with one drop.
fn planning(firm: Firm) -> BrowserTab {
  tab = firm.dee.open_tab("/runs/new")
  tab.type("Name", "South")
  tab.type("Date", "2027-03-05")
  tab.type("Length in meters", "16.5")
  add_drop(tab, "mill", "Dark")
  tab
}

test "Enter in \"Add a drop\" doesn't save a new run, which can be saved once that's cleared" {
  play(() => {
    firm = set_up_firm()
    tab = planning(firm)
    for typed in ["Quary", ""] {
      tab.type("Add a drop", typed)
      tab.press("enter")
      expect firm.dee.send(Server.run_lists.coming(march(1))).size == 1
    }

    tab.click("Save run")
    expect tab.texts(css("h1, .drop")) == ["South", "Mill Lane Dark Easy"]
  })
}

type Entry = empty | spaces | misspelled | yard
type Move = enter | shift_enter | escape_and_enter | reload | look_away | run_fills_up

// Whatever is typed either becomes a drop, or stays in its field and stops the save.
test "what's typed in \"Add a drop\" is never lost by a save" {
  set_time_limit(5m)
  (entry, move) = (each(Entry.all), each(Move.all))
  play(() => {
    firm = set_up_firm()
    tab = firm.dee.open_tab("/runs/{firm.north}/edit")
    tab.type("Name", "Far North")
    typed = match entry {
      :empty => ""
      :spaces => "  "
      :misspelled => "Quary"
      :yard => "Quarry"
    }

    for text in ["Q", typed] { tab.type("Add a drop", text) }
    match move {
      :enter => tab.press("enter")
      :shift_enter => tab.press("shift+enter")
      :escape_and_enter => for key in ["escape", "enter"] { tab.press(key) }
      :reload => tab.reload()
      :look_away => {
        tab.press("escape")
        tab.click("Yards")
        tab.back()
      }
      :run_fills_up => firm.edit_north(plan => plan.drops = List.filled(20, drop(firm.mill, :dark)))
    }

    wait(1s)
    expect firm.north_plan().name == "North"
    is_added = planned(tab).has("Quarry")
    if is_added { tab.type("Light at drop 3", "Dark") }
    tab.focus("Name")

    // The first press after someone else's change only points it out.
    if move is :run_fills_up {
      tab.click("Save run")
      wait(1s)
    }

    tab.click("Save run")
    saved = firm.north_plan()
    if entry is :empty | :spaces or is_added {
      expect saved.name == "Far North"
      expect saved.drops.has(drop(firm.quarry, :dark)) == (entry is :yard)
    } else {
      expect saved.name == "North" and tab.value("Add a drop") == typed
      expect errors(tab) == [not_added]
    }
  })
}

test "what's typed in \"Add a drop\" stays with its own form, until that's canceled" {
  play(() => {
    firm = set_up_firm()
    tab = firm.dee.open_tab("/runs/{firm.north}/edit")
    tab.type("Add a drop", "Quary")
    tab.visit("/runs/new")
    expect tab.value("Add a drop") == ""
    tab.visit("/runs/{firm.north}/edit")
    expect tab.value("Add a drop") == "Quary"
    for button in ["Cancel", "Edit run"] { tab.click(button) }
    expect tab.value("Add a drop") == ""
  })
}

const with_quarry = "Someone else has saved these drops: Mill Lane in the dark, Harbor Road in daylight, Quarry in daylight."

test "a form that comes back from the device shows the drops that someone else has saved" {
  is_reloaded = each(false, true)
  play(() => {
    firm = set_up_firm()
    tab = firm.dee.open_tab("/runs/{firm.north}/edit")
    tab.type("Light at drop 2", "Dark")
    if not is_reloaded { tab.click("Yards") }
    firm.add_quarry_to_north()
    if is_reloaded { tab.reload() } else { tab.back() }
    wait(1s)
    tab.click("Save run")
    expect tab.is_visible("Keep mine") and tab.texts(css(".theirs")) == [with_quarry]
  })
}

test "a form that has stayed open shows their drops even if those are as they were at first" {
  play(() => {
    firm = set_up_firm()
    tab = firm.dee.open_tab("/runs/{firm.north}/edit")
    at_first = firm.north_plan().drops
    firm.add_quarry_to_north()
    wait(1s)
    expect planned(tab) == ["Mill Lane", "Harbor Road", "Quarry"]
    tab.type("Light at drop 2", "Dark")
    firm.edit_north(plan => plan.drops = at_first)
    wait(1s)
    tab.click("Save run")
    expect tab.is_visible("Keep mine")
      and tab.texts(css(".theirs"))
        == ["Someone else has saved these drops: Mill Lane in the dark, Harbor Road in daylight."]
  })
}
