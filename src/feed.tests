// The screen that lists the newest reviews.
import test_tabs { css }
import server/scenarios { becomes_true }
import ../share/fit { visit }
import ./account { signed_in }
import ./main { play }
import ./people { dispatcher, driver, invited }
import ./reviews { rerating, reviews_seen_by, write_review }
import ./yards { add_yard, relist }

with scenarios, test_tabs

test "reviews are listed newest first, and a driver can see just their own" {
  play(() => {
    (ann, bo) = (driver("ann"), driver("bo"))
    tab = ann.open_tab("/reviews")
    expect tab.is_visible("There are no reviews here yet.")
    _ = write_review(ann, add_yard(ann, "Mill Lane"), visit(:easy, 16.5, :daylight, note: "Roomy."))
    _ = write_review(bo, add_yard(bo, "Ash Farm"), visit(:difficult, 9, :dark))
    expect becomes_true(15s, () => tab.texts(css(".review h2")) == ["Ash Farm", "Mill Lane"])
    expect tab.texts(css(".review .verdict")) == ["Difficult", "Easy"]
    expect tab.texts(css(".review strong")) == ["9 m in the dark", "16.5 m in daylight"]
    expect tab.texts(css(".byline")) == ["bo, Feb 26, 2027", "ann, Feb 26, 2027"]
    expect tab.is_visible("Roomy.") and tab.count(css(".review button")) == 2

    tab.click("Mine")
    expect tab.texts(css(".review h2")) == ["Mill Lane"]
  })
}

test "a dispatcher has no buttons on a review, and sees that its yard was renamed" {
  play(() => {
    (ann, dee) = (driver("ann"), dispatcher("dee"))
    mill = add_yard(ann, "Mill Lane")
    _ = write_review(ann, mill, visit(:easy, 16.5, :daylight))
    relist(dee, mill, "Quay Marine")
    tab = dee.open_tab("/reviews")
    expect tab.count(css(".review button")) == 0
    expect tab.is_visible("Written when this yard was listed as Mill Lane.")
  })
}

test "the older reviews start where the newer ones end" {
  play(() => {
    ann = driver("ann")
    mill = add_yard(ann, "Mill Lane")
    for number in 1..=22 {
      _ = write_review(ann, mill, visit(:easy, 9, :dark, note: "{number}"))
    }

    tab = ann.open_tab("/reviews?mine={each(false, true)}")
    expect tab.texts(css(".review .written")).last() == "3"
    tab.click("Older reviews")
    expect tab.texts(css(".review .written")) == ["2", "1"] and not tab.is_visible("Older reviews")
  })
}

test "a driver corrects a review, and then removes it" {
  play(() => {
    ann = driver("ann")
    _ = write_review(ann, add_yard(ann, "Mill Lane"), visit(:easy, 16.5, :daylight))
    tab = ann.open_tab("/reviews")
    tab.click("Edit Mill Lane, 16.5 m in daylight")
    tab.click("Dark")
    tab.click("Save")
    expect tab.is_visible("ann, Feb 26, 2027 (edited)")

    tab.click("Remove Mill Lane, 16.5 m in the dark")
    tab.click("Cancel")
    expect reviews_seen_by(ann).size == 1
    tab.click("Remove Mill Lane, 16.5 m in the dark")
    tab.click("Remove")
    expect tab.is_visible("There are no reviews here yet.")
  })
}

test "a review isn't removed from a screen that missed a correction" {
  play(() => {
    ann = driver("ann")
    review = write_review(ann, add_yard(ann, "Mill Lane"), visit(:easy, 16.5, :daylight))
    tab = ann.open_tab("/reviews")
    tab.click("Remove Mill Lane, 16.5 m in daylight")
    _ = ann.send(rerating(review, :difficult))
    tab.click("Remove")
    expect tab.screen().contains("changed since") and reviews_seen_by(ann).size == 1
  })
}

test "an admin can tell two drivers of one name apart, and nobody else is sent their addresses" {
  set_time_limit(2m)
  play(() => {
    (bo, other_bo) = (driver("Bo"), invited("bo2", shown_as: "Bo").0)
    mill = add_yard(bo, "Mill Lane")
    _ = write_review(bo, mill, visit(:easy, 12, :daylight))
    _ = write_review(other_bo, mill, visit(:easy, 18, :dark))
    screen = each("/reviews", "/yards/{mill}", "/yards/{mill}?length=15")
    expect signed_in("admin").open_tab(screen).texts(css(".review strong, .review .email"))
      == ["18 m in the dark", "bo2@example.com", "12 m in daylight", "bo@example.com"]
    for other in [dispatcher("Dee"), driver("Ann"), copy bo] {
      tab = other.open_tab(screen)
      expect tab.count(css(".review")) == 2 and not tab.received_text().contains("@example.com")
    }
  })
}
