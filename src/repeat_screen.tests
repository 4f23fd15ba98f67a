// Repeating a run weekly, on the page.
import test_tabs { BrowserTab, becomes_true, css }
import time
import server/scenarios { kill, start, wait }
import ../share/plan { Plan }
import ./account { signed_in }
import ./firm { Firm, delete_run, drop, march, set_up_firm }
import ./main { play }
import ./screens { errors, rows }
import ./run_lists
import ./runs

with scenarios, test_tabs

fn open_form(firm: Firm, id: Str) -> BrowserTab {
  tab = firm.dee.open_tab("/runs/{id}")
  tab.click("Repeat weekly")
  tab
}

fn enter(tab: BrowserTab, first_day: Str, weeks: Str) {
  tab.type("First date", first_day)
  tab.type("Weeks", weeks)
}

fn entered(tab: BrowserTab) -> (Text, Text) { (tab.value("First date"), tab.value("Weeks")) }
fn dates(tab: BrowserTab) -> List<Text> { tab.texts(css(".dates li")) }
fn coming_count(firm: Firm) -> Int { firm.dee.send(Server.run_lists.coming(march(1))).size }

test "a dispatcher repeats a run for the dates that are listed, and its driver sees the copies" {
  play(() => {
    firm = set_up_firm()
    (office, cab) = (open_form(firm, firm.north), firm.ann.open_tab("/runs"))
    expect entered(office) == ("2027-03-09", "1") and dates(office) == ["Mar 9, 2027"]
    office.type("Weeks", "4")
    expect dates(office) == ["Mar 9, 2027", "Mar 16, 2027", "Mar 23, 2027", "Mar 30, 2027"]
    office.click("Repeat")
    expect office.address() == "/runs" and office.is_visible("4 runs were planned.")

    five = [2, 9, 16, 23, 30].map(day => "North Mar {day}, 2027 Ann 16.5 m Easy Not approved")
    expect rows(office) == five and becomes_true(1s, () => rows(cab) == five)
    kill()
    start([])
    cab.reload()
    expect rows(cab) == five
    cab.click(css("tr:last-child .row-link"))
    expect cab.texts(css(".drop")) == ["Mill Lane Dark Easy", "Harbor Road Daylight Easy"]
  })
}

test "the form refuses weeks and dates that are out of range, and keeps what was entered" {
  play(() => {
    firm = set_up_firm()
    tab = open_form(firm, firm.north)
    for (weeks, error) in [
      ("0", "Enter a whole number of weeks from 1 to 12."),
      ("13", "Enter a whole number of weeks from 1 to 12."),
      ("1.5", "Enter a whole number."),
    ] {
      tab.type("Weeks", weeks)
      tab.click("Repeat")
      expect errors(tab) == [error] and dates(tab) == []
    }

    tab.type("Weeks", "12")
    expect dates(tab).size == 12 and dates(tab)[11] == "May 25, 2027"
    enter(tab, "2028-02-22", "3")
    expect dates(tab) == ["Feb 22, 2028", "Feb 29, 2028", "Mar 7, 2028"]
    enter(tab, "2099-12-17", "3")
    expect dates(tab) == ["Dec 17, 2099", "Dec 24, 2099", "Dec 31, 2099"]

    enter(tab, "2099-12-18", "3")
    tab.click("Repeat")
    expect errors(tab) == ["Every date has to be in 2000 to 2099."]
    expect entered(tab) == ("2099-12-18", "3") and coming_count(firm) == 1
    tab.type("Weeks", "2")
    tab.click("Repeat")
    expect tab.is_visible("2 runs were planned.")
  })
}

test "the last run of 2099 can be repeated from an earlier date" {
  play(() => {
    firm = set_up_firm()
    tab = open_form(firm, firm.plan_run("Last", time.Date { year: 2099, month: 12, day: 31 }))
    expect entered(tab) == ("2100-01-07", "1") and dates(tab) == []
    tab.type("First date", "2099-12-24")
    tab.click("Repeat")
    expect tab.is_visible("1 run was planned.")
  })
}

test "an earlier run's copies are listed by their own dates, with every drop and no driver" {
  play(() => {
    firm = set_up_firm()
    drops = List.filled(2, drop(firm.harbor, :daylight))
    day = time.Date { year: 2027, month: 2, day: 1 }
    west = Plan { name: "West", day, length: 16.5, driver_id: none, drops }
    tab = open_form(firm, firm.dee.send(Server.runs.add(west)))
    enter(tab, "2027-02-25", "2")
    tab.click("Repeat")
    for (list, position, date) in [("Coming", 2, "Mar 4"), ("Earlier", 1, "Feb 25")] {
      tab.visit("/runs")
      tab.click(list)
      expect rows(tab).size == 2
      tab.click(css("tr:nth-child({position}) .row-link"))
      expect tab.texts(css("h1, .particulars")) == ["West", "{date}, 2027 · 16.5 m · No driver"]
      expect tab.texts(css(".drop")) == ["Harbor Road Daylight Easy", "Harbor Road Daylight Easy"]
    }
  })
}

test "an edit that comes before she confirms stops her, whether or not the page has had it" {
  has_arrived = each(true, false)
  play(() => {
    firm = set_up_firm()
    (tab, editor) =
      (open_form(firm, firm.north), signed_in("admin").open_tab("/runs/{firm.north}/edit"))
    tab.type("Weeks", "2")
    editor.click("Remove drop 2")
    editor.type("Date", "2027-03-03")
    if not has_arrived {
      tab.set_network(:late_request(1s))
      tab.click("Repeat")
    }

    editor.click("Save run")
    wait(3s)
    if has_arrived { tab.click("Repeat") }
    expect tab.has_text(css(".form-error"), "has changed since")
    expect tab.is_visible("This run has changed. It's shown above as it is now.")
    expect entered(tab) == ("2027-03-09", "2") and coming_count(firm) == 1
    expect tab.texts(css(".copied li")) == ["Mill Lane in the dark"]

    tab.set_network(:ok)
    wait(1s)
    tab.click("Repeat")
    expect coming_count(firm) == 3
  })
}

test "the form keeps what was entered if its run is deleted" {
  play(() => {
    firm = set_up_firm()
    tab = open_form(firm, firm.north)
    enter(tab, "2027-04-01", "2")
    delete_run(signed_in("admin"), firm.north)
    wait(3s)
    tab.click("Repeat")
    expect errors(tab) == ["That run isn't on your list."]
    expect entered(tab) == ("2027-04-01", "2") and coming_count(firm) == 0
    expect firm.dee.open_tab("/runs/{firm.north}/repeat").is_visible("That run isn't on your list.")
  })
}

test "a repeat is saved once whatever the network does, and repeating again makes more" {
  play(() => {
    firm = set_up_firm()
    tab = open_form(firm, firm.north)
    tab.type("Weeks", "2")
    tab.set_network(each(:lost_request(1), :lost_reply(1), :repeat(5s)))
    tab.click("Repeat")
    wait(45s)
    expect rows(tab).size == 3

    tab.set_network(:ok)
    tab.click(css("tr:first-child .row-link"))
    tab.click("Repeat weekly")
    expect entered(tab) == ("2027-03-09", "1")
    tab.type("Weeks", "2")
    tab.click("Repeat")
    expect rows(tab).size == 5
  })
}

test "a repeat whose reply is lost is said to be saved after a reload" {
  weeks = each(1, 2)
  play(() => {
    firm = set_up_firm()
    tab = open_form(firm, firm.north)
    if weeks > 1 { tab.type("Weeks", "{weeks}") }
    tab.set_network(:lost_reply(1))
    tab.click("Repeat")
    tab.reload()
    wait(45s)
    expect tab.screen().contains("The form that you sent before this page loaded was saved.")
    expect coming_count(firm) == 1 + weeks
  })
}
