// Follows the example in README.md from an empty start, in its own words. Keep the two in step.
import test_tabs { css, open_tab }
import server/scenarios { checkpoint, wait }
import ./account { mailed_code, sign_in_by_form }
import ./main { play }
import ./screens { standing }

with scenarios, test_tabs

test "the example in README.md works as it's shown" {
  set_time_limit(2m)
  play(() => {
    (office, since) = (open_tab("/"), checkpoint())
    sign_in_by_form(office, "admin", "a-password")
    office.click("People")
    office.type("Their name", "Ann")
    office.type("Their email", "ann@example.com")
    office.click("Invite")

    cab = open_tab("/reset#{mailed_code("ann", since)}", browser: "private")
    cab.type("Password", "a-password")
    for button in ["Set password", "Sign in with it"] { cab.click(button) }
    sign_in_by_form(cab, "ann", "a-password")

    cab.click("Add a yard")
    cab.type("Name", "Mill Lane")
    for button in ["Add yard", "Review this yard"] { cab.click(button) }
    cab.type("Length in meters", "16.5")
    for button in ["Daylight", "Easy", "Post review"] { cab.click(button) }

    office.click("Yards")
    office.type("Tanker length", "13.6")
    office.click("Mill Lane")
    expect office.texts(css(".answer h2, .question")) == ["Easy", "for 13.6 m in daylight"]
    expect office.has_text(css(".behind .review"), "Ann")
    office.click("Dark")
    expect office.texts(css(".answer h2")) == ["Unknown"]

    for link in ["Runs", "Plan a run"] { office.click(link) }
    office.type("Name", "North")
    office.type("Date", "2027-03-02")
    office.type("Length in meters", "13.6")
    office.type("Driver", "Ann")
    office.type("Add a drop", "Mill Lane")
    office.press("enter")
    office.type("Light at drop 1", "Daylight")
    office.click("Save run")
    expect standing(office) == ["Easy", "Not approved"]
    for button in ["Approve…", "Approve"] { office.click(button) }
    expect standing(office) == ["Easy", "Approved by Admin"]

    cab.click("Review this yard")
    cab.type("Length in meters", "12")
    for button in ["Daylight", "Difficult", "Post review"] { cab.click(button) }
    wait(1s)
    expect standing(office) == ["Disputed", "Check again Mill Lane (drop 1)"]
  })
}
