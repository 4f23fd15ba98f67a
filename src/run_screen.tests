// What one run's screen shows.
import test_tabs { BrowserTab, becomes_true, css }
import server/scenarios { wait }
import ../share/fit { Visit, visit }
import ./account { joined, signed_in }
import ./firm { approve_run, delete_run, drop, march, set_up_firm }
import ./main { play }
import ./people { id_of }
import ./reviews { reviews_seen_by, write_review }
import ./screens { errors, run_banner, standing }
import ./yards { relist }

with scenarios, test_tabs

fn drops(tab: BrowserTab) -> List<Text> { tab.texts(css(".drop")) }

test "a run shows each drop's answer, its own, and the tankers that would be easy" {
  play(() => {
    firm = set_up_firm()
    tab = firm.dee.open_tab("/runs/{firm.north}")
    expect tab.texts(css("h1, .particulars, .approval"))
      == ["North", "Mar 2, 2027 · 16.5 m · Ann", "Not approved"]
    expect run_banner(tab) == "Easy | Every drop is easy at 16.5 m."
    expect drops(tab) == ["Mill Lane Dark Easy", "Harbor Road Daylight Easy"]

    firm.edit_north(plan => plan.drops = [drop(firm.mill, :dark), drop(firm.harbor, :dark)])
    expect becomes_true(1s, () => run_banner(tab).starts_with("Unknown"))
    expect run_banner(tab)
      == "Unknown | These tankers would be easy at every drop: | Short (13.6 m) | Rigid (10 m)"
    expect drops(tab)[1] == "Harbor Road Dark Unknown It would be easy in daylight."

    firm.add_quarry_to_north()
    firm.edit_north(plan => plan.drops = plan.drops + [drop(firm.farm, :daylight)])
    expect becomes_true(1s, () => drops(tab).size == 4)
    expect run_banner(tab) == "Difficult | No tanker in the fleet would be easy at every drop."
  })
}

test "a drop leads to the reviews behind its answer" {
  play(() => {
    firm = set_up_firm()
    tab = firm.ann.open_tab("/runs/{firm.north}")
    tab.click("Mill Lane")
    expect tab.texts(css(".question, .behind strong"))
      == ["for 16.5 m in the dark", "18 m in the dark"]
  })
}

test "a drop says so if its answer may rest on reviews of another name" {
  play(() => {
    firm = set_up_firm()
    approve_run(firm.dee, firm.north)
    relist(firm.dee, firm.mill, "Kiln Yard")
    tab = firm.ann.open_tab("/runs/{firm.north}")
    expect drops(tab)[0]
      == "Kiln Yard Dark Easy It has reviews from when it was listed as Mill Lane."
    expect tab.texts(css(".approval")) == ["Approved by Dee"]
  })
}

test "a run says who approved it, and then which drops to check again, without a reload" {
  play(() => {
    firm = set_up_firm()
    approve_run(firm.dee, firm.north, "As usual")
    tab = firm.ann.open_tab("/runs/{firm.north}")
    expect tab.texts(css(".approval")) == ["Approved by Dee: As usual"]
    _ = write_review(firm.bo, firm.harbor, visit(:difficult, 16.5, :daylight))
    expect becomes_true(
      1s,
      () => tab.texts(css(".approval")) == ["Check again Harbor Road (drop 2)"],
    )
  })
}

test "an approval stands, and is still watched, after its approver is demoted and disabled" {
  play(() => {
    (firm, admin) = (set_up_firm(), signed_in("admin"))
    approve_run(firm.dee, firm.north)
    tab = firm.ann.open_tab("/runs/{firm.north}")
    admin.send(Server.people.set_role(firm.dee_id, :driver))
    tab.reload()
    expect standing(tab) == ["Easy", "Approved by Dee"]
    admin.send(Server.people.set_disabled(firm.dee_id, true))
    tab.reload()
    expect standing(tab) == ["Easy", "Approved by Dee"]

    _ = write_review(firm.bo, firm.mill, visit(:difficult, 12, :daylight))
    wait(1s)
    expect standing(tab) == ["Disputed", "Check again Mill Lane (drop 1)"]
  })
}

test "a run whose invited driver is withdrawn says so, and can be approved but not repeated" {
  play(() => {
    firm = set_up_firm()
    firm.dee.send(Server.people.invite("Cy", "cy@example.com", :driver))
    tab = firm.dee.open_tab("/runs/{firm.north}/edit")
    tab.type("Driver", "Cy")
    tab.click("Save run")
    expect tab.texts(css(".particulars")) == ["Mar 2, 2027 · 16.5 m · Cy"]

    firm.dee.send(Server.people.withdraw(id_of(firm.dee, "cy")))
    wait(3s)
    expect tab.texts(css(".particulars"))
      == ["Mar 2, 2027 · 16.5 m · Its driver is no longer available"]

    for button in ["Approve…", "Approve"] { tab.click(button) }
    expect standing(tab) == ["Easy", "Approved by Dee"]
    for button in ["Repeat weekly", "Repeat"] { tab.click(button) }
    expect errors(tab)
      == ["This run's driver is no longer available. Give it another, or none, first."]
  })
}

test "a run says so once its driver is disabled, or given another role" {
  is_disabled = each(true, false)
  play(() => {
    firm = set_up_firm()
    tab = firm.dee.open_tab("/runs/{firm.north}")
    if is_disabled {
      firm.dee.send(Server.people.set_disabled(firm.ann_id, true))
    } else {
      signed_in("admin").send(Server.people.set_role(firm.ann_id, :dispatcher))
    }

    expect becomes_true(3s, () => tab.has_text(css(".particulars"), "Ann is no longer available"))
  })
}

test "a run's address shows nothing to another driver, or to someone who is waiting" {
  play(() => {
    firm = set_up_firm()
    expect firm.bo.open_tab("/runs/{firm.north}").is_visible("That run isn't on your list.")
    expect not joined("mal").open_tab("/runs/{firm.north}").screen().contains("North")
  })
}

test "from a run's date on, its driver reviews each drop from a form that's filled in" {
  set_time_limit(2m)
  days_later = each(1, 3)
  play(() => {
    firm = set_up_firm()
    tab = firm.ann.open_tab("/runs/{firm.north}")
    expect not tab.is_visible("Review drop 1")
    wait(24h * days_later)
    tab.click("Review drop 1")
    expect ["Yard", "Length in meters", "Date of visit"].map(field => tab.value(field))
      == ["Mill Lane", "16.50", "2027-03-02"]
    expect ["Daylight", "Dark", "Easy", "Difficult"].filter(it => tab.is_checked(it)) == ["Dark"]

    tab.type("Length in meters", "13.6")
    tab.click("Easy")
    tab.click("Post review")
    expect drops(tab)
      == ["Mill Lane Dark Easy Reviewed Review drop 1", "Harbor Road Daylight Easy Review drop 2"]
    expect drops(firm.dee.open_tab("/runs/{firm.north}"))
      == ["Mill Lane Dark Easy", "Harbor Road Daylight Easy"]

    tab.click("Review drop 2")
    expect tab.value("Yard") == "Harbor Road" and tab.value("Length in meters") == "16.50"
    expect ["Daylight", "Dark", "Easy"].filter(it => tab.is_checked(it)) == ["Daylight"]

    delete_run(firm.dee, firm.north)
    posted = copy reviews_seen_by(firm.dee)[0]
    expect (posted.driver, posted.yard_name) == ("Ann", "Mill Lane")
    expect posted.visit == Visit { ..visit(:easy, 13.6, :dark), day: march(2) }
  })
}
