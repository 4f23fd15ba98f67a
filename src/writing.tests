// A driver writes a review on the page. A scene starts on 2027-03-01 at 09:00 UTC.
import test_tabs { BrowserTab, css, open_blank_tab }
import time
import server/scenarios { wait }
import ../share/fit { Visit, visit }
import ./account { sign_in_by_form, signed_in }
import ./main { play }
import ./people { dispatcher, driver }
import ./reviews { reviews_seen_by, write_review }
import ./yards { add_yard, relist }
import ./fleet

with scenarios, test_tabs

fn fill_in(tab: BrowserTab, length: Str, light: Str, rating: Str) {
  tab.type("Length in meters", length)
  tab.click(light)
  tab.click(rating)
}

test "a driver finds a yard by its town, and reviews it" {
  play(() => {
    ann = driver("ann")
    _ = add_yard(ann, "Ash Farm", "Thornby")
    mill = add_yard(ann, "Mill Lane", "Selby")
    tab = ann.open_tab("/")
    tab.click("Write a review")
    tab.type("Yard", "selby")
    tab.click("Mill Lane, Selby")
    fill_in(tab, "18.75", "Dark", "Difficult")
    tab.type("What should the next driver know?", "Reverse in.")
    tab.click("Post review")

    expect tab.address() == "/yards/{mill}"
    day = time.Date { year: 2027, month: 3, day: 1 }
    expect reviews_seen_by(ann).map(review => review.visit)
      == [Visit { length: 18.75, light: :dark, rating: :difficult, day, note: "Reverse in." }]
  })
}

test "the form says which trips a review will speak for" {
  play(() => {
    tab = driver("ann").open_tab("/review")
    for (light, rating, reach) in [
      ("Daylight", "Easy", "This vouches for tankers up to 12 m, in daylight only."),
      ("Dark", "Easy", "This vouches for tankers up to 12 m, by day or night."),
      ("Daylight", "Difficult", "This warns tankers of 12 m or longer, by day or night."),
      ("Dark", "Difficult", "This warns tankers of 12 m or longer, in the dark only."),
    ] {
      fill_in(tab, "12", light, rating)
      expect tab.texts(css(".reach")) == [reach]
    }
  })
}

test "a review isn't posted until it has a likely length, a light, a rating and a past date" {
  play(() => {
    ann = driver("ann")
    tab = ann.open_tab("/yards/{add_yard(ann, "Mill Lane")}")
    tab.click("Review this yard")
    tab.type("Length in meters", "54")
    expect tab.screen().contains("Check that it's in meters, and not feet.")
    tab.click("Post review")
    expect tab.count(css(".field-error")) == 2

    fill_in(tab, "165", "Dark", "Easy")
    tab.click("Post review")
    expect tab.texts(css(".field-error")) == ["Enter a length from 4 to 60 meters."]

    tab.type("Length in meters", "16.5")
    tab.type("Date of visit", "2027-03-02")
    tab.click("Post review")
    expect tab.count(css(".field-error")) == 1 and reviews_seen_by(ann).is_empty()

    tab.type("Date of visit", "2027-02-20")
    tab.click("Post review")
    expect reviews_seen_by(ann).size == 1
  })
}

test "both forms refuse a date before 2000, beside that field" {
  play(() => {
    ann = driver("ann")
    mill = add_yard(ann, "Mill Lane")
    review = write_review(ann, mill, visit(:easy, 12, :dark))
    tab = ann.open_tab("/yards/{mill}")
    (opening, saving) =
      each(("Review this yard", "Post review"), ("Edit Mill Lane, 12 m in the dark", "Save"))
    tab.click(opening)
    fill_in(tab, "12", "Dark", "Easy")
    for day in ["0027-01-05", "1999-12-31"] {
      tab.type("Date of visit", day)
      tab.click(saving)
      expect tab.count(css(".pair > :last-child .field-error")) == 1
      expect reviews_seen_by(ann) == [review]
    }

    tab.type("Date of visit", "2000-01-01")
    tab.click(saving)
    expect "{reviews_seen_by(ann)[0].visit.day}" == "2000-01-01"
  })
}

test "a form that was opened before midnight takes a visit made after it" {
  set_time_limit(2m)
  play(() => {
    ann = driver("ann")
    tab = ann.open_tab("/review?yard={add_yard(ann, "Mill Lane")}")
    wait(16h)
    fill_in(tab, "12", "Dark", "Difficult")
    tab.type("Date of visit", "2027-03-02")
    tab.click("Post review")
    expect reviews_seen_by(ann).map(review => "{review.visit.day}") == ["2027-03-02"]
  })
}

// Honolulu's midnight is an hour after a scene starts, and so is Kiritimati's, a day ahead.
test "the latest date on offer is the driver's own today, however long the form has been open" {
  set_time_limit(2m)
  (zone, offset) = each(("Pacific/Honolulu", -10h), ("UTC", 0h), ("Pacific/Kiritimati", 14h))
  is_correcting = each(false, true)
  play(() => {
    ann = driver("ann")
    _ = write_review(ann, add_yard(ann, "Mill Lane"), visit(:easy, 12, :dark))
    tab = open_blank_tab()
    tab.set_time_zone(zone)
    tab.visit(if is_correcting { "/reviews" } else { "/review" })
    sign_in_by_form(tab, "ann", "a-password")
    if is_correcting { tab.click("Edit Mill Lane, 12 m in the dark") }
    for pause in [0m, 55m, 10m, 14h] {
      wait(pause)
      expect tab.attribute("Date of visit", "max") == "{time.date(Clock.now() + offset)}"
    }
  })
}

test "a driver adds a missing yard without losing what they've filled in" {
  play(() => {
    ann = driver("ann")
    tab = ann.open_tab("/review")
    tab.type("Yard", "Quay")
    fill_in(tab, "9", "Daylight", "Easy")
    tab.click("It isn't listed")
    tab.type("Name", "Quay Marine")
    tab.click("Add yard")
    tab.click("Post review")
    expect reviews_seen_by(ann).map(review => review.yard_name) == ["Quay Marine"]
  })
}

test "a yard that's added with stray spaces can be reviewed straight away" {
  play(() => {
    ann = driver("ann")
    tab = ann.open_tab("/review")
    tab.click("It isn't listed")
    tab.type("Name", " Quay  Marine ")
    tab.type("Address", each(" ", "Hull "))
    tab.click("Add yard")
    fill_in(tab, "9", "Daylight", "Easy")
    tab.click("Post review")
    expect reviews_seen_by(ann).size == 1
  })
}

test "a review isn't filed under a name that its driver didn't choose" {
  play(() => {
    (ann, dee) = (driver("ann"), dispatcher("dee"))
    mill = add_yard(ann, "Mill Lane", "Selby")
    tab = ann.open_tab("/review?yard={each(mill, "")}")
    if tab.value("Yard").is_empty() {
      tab.type("Yard", "mill")
      tab.click("Mill Lane, Selby")
    }

    fill_in(tab, "18", "Dark", "Easy")
    relist(dee, mill, "Quay Marine", "Hull")
    wait(20s)
    tab.click("Post review")
    expect reviews_seen_by(ann).is_empty()
    expect tab.texts(css(".field-error"))
      == ["That yard is now listed as Quay Marine, Hull. If it's where you went, choose it again."]

    tab.type("Yard", "quay")
    tab.click("Quay Marine, Hull")
    tab.click("Post review")
    expect reviews_seen_by(ann).map(it => it.visit.trip().phrase()) == ["18 m in the dark"]
  })
}

test "a driver who starts to add a yard can choose the listed one instead" {
  play(() => {
    ann = driver("ann")
    tab = ann.open_tab("/review?yard={add_yard(ann, "Ash Farm")}")
    fill_in(tab, "9", "Daylight", "Easy")
    tab.click("It isn't listed")
    _ = add_yard(driver("bo"), "Quay Marine")
    tab.type("Name", "Quay")
    wait(5s)
    tab.click(css(".similar button"))
    tab.click("Post review")
    expect reviews_seen_by(ann).map(review => review.yard_name) == ["Quay Marine"]
  })
}

test "a half-written review survives a reload" {
  play(() => {
    ann = driver("ann")
    tab = ann.open_tab("/review?yard={add_yard(ann, "Mill Lane")}")
    fill_in(tab, "12", "Dark", "Difficult")
    tab.type("What should the next driver know?", "Reverse in.")
    tab.reload()
    tab.click("Post review")
    expect reviews_seen_by(ann).map(review => review.visit.note) == ["Reverse in."]
  })
}

type WayToChoose = by_link | from_list | by_adding
type Interruption = reload | look_away | close_tab

test "what's posted after an interruption is what the driver had entered" {
  set_time_limit(2m)
  (way, interruption) = (each(WayToChoose.all), each(Interruption.all))
  play(() => {
    ann = driver("ann")
    signed_in("admin").send(Server.fleet.add("Artic", 16.5))
    link = "/review?yard={add_yard(ann, if way is :by_link { "Quay" } else { "Ash Farm" })}"
    if way is :from_list { _ = add_yard(ann, "Quay") }
    var tab = ann.open_tab(link)
    match way {
      :by_link => {}
      :from_list => {
        tab.type("Yard", "qu")
        tab.click("Quay")
      }
      :by_adding => {
        tab.click("It isn't listed")
        tab.type("Name", "Quay")
        tab.click("Add yard")
      }
    }

    for choice in ["Artic 16.5 m", "Dark", "Difficult"] { tab.click(choice) }
    tab.type("Date of visit", "2027-02-26")
    tab.type("What should the next driver know?", "Reverse in.")
    match interruption {
      :reload => tab.reload()
      :look_away => {
        tab.click("Reviews")
        tab.back()
      }
      :close_tab => {
        tab.close()
        tab = ann.open_tab(link)
      }
    }

    tab.click("Post review")
    expect reviews_seen_by(ann).map(review => (review.yard_name, review.visit))
      == [("Quay", visit(:difficult, 16.5, :dark, note: "Reverse in."))]
    tab.visit(link)
    expect tab.value("Length in meters") == "" and not tab.screen().contains("Reverse in.")
  })
}

test "a half-written review of one yard doesn't turn up in another's form" {
  play(() => {
    ann = driver("ann")
    (mill, quay) = (add_yard(ann, "Mill Lane"), add_yard(ann, "Quay"))
    tab = ann.open_tab("/review?yard={mill}")
    fill_in(tab, "18", "Dark", "Easy")
    tab.visit("/review?yard={quay}")
    expect tab.value("Yard") == "Quay" and tab.value("Length in meters") == ""

    tab.click("Continue here")
    expect tab.value("Yard") == "Mill Lane" and tab.value("Length in meters") == "18"
  })
}

test "a review isn't posted while the yard's field has anything but a yard" {
  play(() => {
    ann = driver("ann")
    tab = ann.open_tab("/review?yard={add_yard(ann, "Mill Lane")}")
    if each(false, true) {
      for button in ["It isn't listed", "Cancel"] { tab.click(button) }
    } else {
      tab.type("Yard", each("Quay", ""))
    }

    fill_in(tab, "18", "Dark", "Easy")
    tab.click("Post review")
    expect tab.count(css(".field-error")) == 1 and reviews_seen_by(ann).is_empty()
  })
}

test "a review is posted once, whatever the network does" {
  play(() => {
    ann = driver("ann")
    tab = ann.open_tab("/review?yard={add_yard(ann, "Mill Lane")}")
    fill_in(tab, "12", "Dark", "Easy")
    tab.set_network(each(:lost_request(1), :lost_reply(1), :repeat(5s)))
    tab.click("Post review")
    wait(45s)
    expect reviews_seen_by(ann).size == 1
  })
}

test "a dispatcher isn't offered the form" {
  play(() => {
    dee = dispatcher("dee")
    tab = dee.open_tab("/yards/{add_yard(dee, "Mill Lane")}")
    expect not tab.is_visible("Review this yard") and not tab.is_visible("Write a review")
    tab.visit("/review")
    expect tab.is_visible("Only drivers can write reviews.") and not tab.is_visible("Post review")
  })
}
