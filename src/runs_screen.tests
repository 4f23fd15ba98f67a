// What the list of runs and the menu show.
import test_tabs { BrowserTab, becomes_true, css, open_blank_tab }
import time
import server/scenarios { kill, start, wait }
import ../share/fit { visit }
import ./account { sign_in_by_form }
import ./firm { approve_run, march, set_up_firm }
import ./main { play }
import ./reviews { removal, write_review }
import ./screens { names, rows }

with scenarios, test_tabs

fn menu_count(tab: BrowserTab) -> List<Text> { tab.texts(css("nav .to-check")) }

const yesterday = time.Date { year: 2027, month: 2, day: 28 }

test "a warning brings a coming run to the top, and an earlier one stays apart" {
  play(() => {
    firm = set_up_firm()
    approve_run(firm.dee, firm.plan_run("West", yesterday))
    approve_run(firm.dee, firm.plan_run("East", march(8)))
    _ = firm.plan_run("South", march(1))
    tab = firm.dee.open_tab("/")
    tab.click("Runs")
    expect names(tab) == ["South", "North", "East"] and menu_count(tab) == []

    _ = write_review(firm.bo, firm.harbor, visit(:difficult, 16.5, :daylight))
    expect becomes_true(1s, () => menu_count(tab) == ["1 to check again"])
    expect rows(tab) == [
      "East Mar 8, 2027 No driver 16.5 m Disputed Check again Harbor Road (drop 1)",
      "South Mar 1, 2027 No driver 16.5 m Disputed Not approved",
      "North Mar 2, 2027 Ann 16.5 m Disputed Not approved",
    ]

    wait(1s)
    tab.click("Earlier")
    expect names(tab) == ["West"]
  })
}

test "a run's dispatcher and driver each see it change, and another driver sees nothing" {
  play(() => {
    firm = set_up_firm()
    approve_run(firm.dee, firm.north)
    (other, both) =
      (firm.bo.open_tab("/runs"), [firm.dee.open_tab("/runs"), firm.ann.open_tab("/runs")])
    warning = write_review(firm.bo, firm.mill, visit(:difficult, 16.5, :daylight))
    for tab in both {
      expect becomes_true(1s, () => menu_count(tab) == ["1 to check again"])
      expect rows(tab) == ["North Mar 2, 2027 Ann 16.5 m Disputed Check again Mill Lane (drop 1)"]
    }

    expect menu_count(other) == [] and other.is_visible("There are no runs today or later.")
    kill()
    start([])
    expect menu_count(firm.ann.open_tab("/account")) == ["1 to check again"]

    firm.bo.send(removal(warning))
    for tab in both {
      expect becomes_true(30s, () => menu_count(tab) == [])
      expect rows(tab) == ["North Mar 2, 2027 Ann 16.5 m Easy Approved by Dee"]
    }
  })
}

test "a run leaves the list and the menu's count at the reader's own midnight" {
  set_time_limit(2m)
  play(() => {
    firm = set_up_firm()
    approve_run(firm.dee, firm.plan_run("South", march(1)))
    _ = write_review(firm.bo, firm.harbor, visit(:difficult, 16.5, :daylight))
    tab = open_blank_tab()
    tab.set_time_zone("Pacific/Kiritimati")  // It's just after 23:00 there.
    tab.visit("/runs")
    sign_in_by_form(tab, "dee", "a-password")
    wait(55m)
    expect names(tab) == ["South", "North"] and menu_count(tab) == ["1 to check again"]
    wait(5m)
    expect names(tab) == ["North"] and menu_count(tab) == []
  })
}

test "both lists come a page at a time" {
  play(() => {
    firm = set_up_firm()
    for number in 1..=25 {
      _ = (firm.plan_run("Old {number}", yesterday), firm.plan_run("New {number}", march(1)))
    }

    tab = firm.dee.open_tab("/runs")
    expect names(tab) == List.filled_by(25, i => "New {i + 1}")
    tab.click("Next page")
    expect names(tab) == ["North"]

    tab.click("Earlier")
    expect names(tab) == List.filled_by(20, i => "Old {25 - i}")
    tab.click("Older runs")
    expect names(tab) == List.filled_by(5, i => "Old {5 - i}") and not tab.is_visible("Older runs")
  })
}
