// An admin sets a mistaken easy review aside. Each expected answer was worked out by hand.
import calls { ExportCall }
import test_tabs { BrowserTab, css }
import time
import server/scenarios { TestClient, kill, start, wait }
import ../share/fit { Length, Light, Verdict, visit }
import ./account { signed_in }
import ./firm { set_up_firm }
import ./main { play }
import ./people { dispatcher, driver }
import ./reviews { Review, correct, removal, reviews_seen_by, write_review }
import ./yards { add_yard }
import ./answers
import ./fleet

with scenarios, test_tabs

const feet = "Feet, not meters"

fn as_seen(review: Review) -> Seen<Standing> {
  Seen.of(Standing { id: review.id, visit: review.visit, set_aside: review.set_aside })
}

pub fn setting_aside(review: Review, reason: Reason) -> ExportCall<()> {
  Server.moderation.set_aside(as_seen(review), reason)
}

pub fn restoring(review: Review) -> ExportCall<()> { Server.moderation.restore(as_seen(review)) }

fn verdict_at(member: TestClient, yard_id: Str, length: Length, light: Light) -> Verdict? {
  member.send(Server.answers.at_yard(yard_id, length, light)).answer?.verdict
}

fn set_aside_by_form(tab: BrowserTab, review: Str, reason: Str) {
  tab.click("Set aside {review}")
  tab.type("Reason", reason)
  tab.click("Set aside")
}

test "an easy review that's set aside vouches for nothing, until it's restored" {
  set_time_limit(2m)
  play(() => {
    (ann, bo, dee) = (driver("Ann"), driver("Bo"), dispatcher("Dee"))
    mill = add_yard(ann, "Mill Lane")
    _ = write_review(ann, mill, visit(:easy, 54, :dark))
    _ = write_review(bo, mill, visit(:easy, 12, :daylight))
    expect verdict_at(dee, mill, 16.5, :dark) == :easy

    office = signed_in("admin").open_tab("/yards/{mill}")
    set_aside_by_form(office, "Ann's review of Mill Lane, 54 m in the dark", feet)
    if each(false, true) {
      kill()
      start([])
    }

    expect verdict_at(dee, mill, 16.5, :dark) == :unknown
    by_day = dee.send(Server.answers.at_yard(mill, 12, :daylight)).answer
    expect by_day?.verdict == :easy and (by_day?.behind else []).map(it => it.driver) == ["Bo"]
    list = dee.open_tab("/")
    expect list.texts(css(".summary, tbody td:last-child")) == ["Easy up to 12 m", "2"]
    for reader in [copy dee, copy ann] {
      for screen in ["/yards/{mill}", "/yards/{mill}?length=12", "/reviews"] {
        tab = reader.open_tab(screen)
        expect tab.texts(css(".review .set-aside")) == ["Set aside: {feet}"]
        expect not tab.screen().contains("edited")
        tab.close()
      }
    }

    office.click("Restore Ann's review of Mill Lane, 54 m in the dark")
    office.click("Restore")
    expect verdict_at(dee, mill, 16.5, :dark) == :easy and office.count(css(".set-aside")) == 0
  })
}

test "only an admin sets aside or restores, and only an easy review, for a reason" {
  play(() => {
    (ann, bo, cy, dee) = (driver("Ann"), driver("Bo"), driver("Cy"), dispatcher("Dee"))
    (admin, mill) = (signed_in("admin"), add_yard(ann, "Mill Lane"))
    praise = write_review(ann, mill, visit(:easy, 54, :dark))
    warning = write_review(cy, mill, visit(:difficult, 15, :daylight))
    for other in [copy dee, bo] {
      expect other.send(setting_aside(praise, feet)) fails e and e.kind is :forbidden
    }

    expect admin.send(setting_aside(warning, feet)) fails e
      and e.message == "A difficult review can't be set aside."
    call = admin.new_call(setting_aside(praise, feet))
    expect admin.post("/_calls/moderation/set_aside", call.body.replace(feet, " ")).status() == 400
    expect verdict_at(dee, mill, 16.5, :daylight) == :disputed

    admin.send(setting_aside(praise, feet))
    for other in [copy dee, ann] {
      expect other.send(restoring(Review { ..praise, set_aside: feet })) fails e
        and e.kind is :forbidden
    }

    expect verdict_at(dee, mill, 16.5, :daylight) == :difficult
    expect verdict_at(dee, mill, 12, :daylight) == :unknown
  })
}

test "a new note or date leaves a review set aside, and a new length, light or rating doesn't" {
  play(() => {
    (ann, admin) = (driver("Ann"), signed_in("admin"))
    mill = add_yard(ann, "Mill Lane")
    var review = write_review(ann, mill, visit(:easy, 54, :dark))
    admin.send(setting_aside(review, feet))
    expect admin.send(Server.yards.remove(Seen.of(admin.send(Server.yards.one(mill))))) fails e
      and e.message == "A driver has reviewed this yard, so it can't be removed."

    day = time.Date { year: 2027, month: 1, day: 5 }
    review = correct(ann, review.id, made => made.note = "Roomy")
    review = correct(ann, review.id, made => made.day = day)
    expect review.set_aside == feet and verdict_at(ann, mill, 16.46, :dark) == :unknown

    (corrected, verdict) = each(
      (Visit { ..review.visit, length: 16.46 }, Verdict.easy),
      (Visit { ..review.visit, light: :daylight }, Verdict.easy),
      (Visit { ..review.visit, rating: :difficult }, Verdict.difficult),
    )
    expect correct(ann, review.id, made => made = corrected).set_aside is none
    expect verdict_at(ann, mill, corrected.length, corrected.light) == verdict
    if verdict is :easy { expect verdict_at(ann, mill, 16.5, :dark) == :unknown }
  })
}

test "a driver can remove a review that's set aside" {
  play(() => {
    ann = driver("Ann")
    review = write_review(ann, add_yard(ann, "Mill Lane"), visit(:easy, 54, :dark))
    signed_in("admin").send(setting_aside(review, feet))
    ann.send(removal(review))
    expect reviews_seen_by(ann).is_empty()
  })
}

test "a driver who is removing a review is told whether the answers will change" {
  play(() => {
    firm = set_up_firm()
    signed_in("admin").send(setting_aside(firm.review_of_mill(), feet))
    tab = firm.bo.open_tab("/reviews")
    tab.click("Remove Mill Lane, 18 m in the dark")
    expect tab.texts(css("dialog p")) == ["It's set aside, so this yard's answers won't change."]
    tab.click("Cancel")
    tab.click("Remove Quarry, 15 m in daylight")
    expect tab.texts(css("dialog p")) == ["It will stop counting in this yard's answers."]
  })
}

test "the chart and the fleet's table ignore a review that's set aside" {
  play(() => {
    (ann, admin) = (driver("Ann"), signed_in("admin"))
    mill = add_yard(ann, "Mill Lane")
    admin.send(Server.fleet.add("Rigid", 12))
    admin.send(setting_aside(write_review(ann, mill, visit(:easy, 54, :dark)), feet))
    tab = admin.open_tab("/yards/{mill}?length=12")
    expect tab.texts(css(".remark")) == ["A review that's set aside speaks for no trip."]
    tab.click("Edit yard")
    expect not tab.is_visible("Remove yard")

    _ = write_review(ann, mill, visit(:easy, 12, :daylight))
    tab.reload()
    expect tab.texts(css(".summary")) == ["Easy up to 12 m", "Unknown at every length"]
    expect tab.count(css(".bar .pin")) == 1 and tab.texts(css(".axis span")).last() == "20"
    expect tab.texts(css(".fleet-answers .verdict")) == ["Easy", "Unknown"]
  })
}

test "only an admin is offered a way to set aside, and it needs an easy review and a reason" {
  play(() => {
    (ann, cy) = (driver("Ann"), driver("Cy"))
    mill = add_yard(ann, "Mill Lane")
    _ = write_review(ann, mill, visit(:easy, 54, :dark))
    _ = write_review(cy, mill, visit(:difficult, 15, :daylight))
    for other in [dispatcher("Dee"), copy ann] {
      expect not other.open_tab("/reviews").screen().contains("Set aside")
    }

    tab = signed_in("admin").open_tab("/reviews")
    expect tab.count(css(".review button")) == 1
    set_aside_by_form(
      tab,
      "Ann's review of Mill Lane, 54 m in the dark",
      each(" ", "x".repeat(201)),
    )
    expect tab.texts(css(".field-error")) == ["Give a reason of up to 200 characters."]
    expect reviews_seen_by(ann).all(review => review.set_aside is none)
  })
}

test "the driver's form says whether a correction will count" {
  play(() => {
    ann = driver("Ann")
    review = write_review(ann, add_yard(ann, "Mill Lane"), visit(:easy, 54, :dark))
    signed_in("admin").send(setting_aside(review, feet))
    tab = ann.open_tab("/reviews")
    tab.click("Edit Mill Lane, 54 m in the dark")
    tab.type("What should the next driver know?", "Roomy")
    expect tab.texts(css("dialog .set-aside, .reach")) == [
      "Set aside: {feet}",
      "This stays set aside unless you change its length, light or rating.",
    ]

    tab.type("Length in meters", "16.46")
    expect tab.texts(css(".reach")) == ["This vouches for tankers up to 16.46 m, by day or night."]
    tab.click("Save")
    expect not tab.screen().contains("Set aside")
  })
}

// At 18 m, the correction moves the review out from behind the answer.
test "a review that's corrected while the admin decides isn't set aside" {
  play(() => {
    ann = driver("Ann")
    mill = add_yard(ann, "Mill Lane")
    review = write_review(ann, mill, visit(:easy, 54, :daylight))
    tab = signed_in("admin").open_tab(each("/reviews", "/yards/{mill}?length=18"))
    tab.click("Set aside Ann's review of Mill Lane, 54 m in daylight")
    tab.type("Reason", feet)
    _ = correct(ann, review.id, made => made.length = 16.46)
    wait(each(0s, 20s))
    tab.click("Set aside")
    expect tab.screen().contains("This review has changed since you saw it.")
    expect verdict_at(ann, mill, 16.46, :daylight) == :easy
  })
}

test "the question doesn't follow an admin to another screen" {
  play(() => {
    ann = driver("Ann")
    _ = write_review(ann, add_yard(ann, "Mill Lane"), visit(:easy, 54, :dark))
    tab = signed_in("admin").open_tab("/")
    tab.click("Mill Lane")
    tab.click("Set aside Ann's review of Mill Lane, 54 m in the dark")
    tab.back()
    expect tab.address() == "/" and not tab.is_visible("Set this review aside?")
  })
}

test "an admin who missed another's decision doesn't undo it" {
  play(() => {
    (ann, admin) = (driver("Ann"), signed_in("admin"))
    review = write_review(ann, add_yard(ann, "Mill Lane"), visit(:easy, 54, :dark))
    admin.send(setting_aside(review, feet))
    for late in [setting_aside(review, "Too long"), restoring(review)] {
      expect admin.send(late) fails e and e.code == "changed_elsewhere"
    }

    expect reviews_seen_by(ann) == [Review { ..review, set_aside: feet }]
  })
}

expect Reason.of("🚛".repeat(200)) is not none and Reason.of("x") is not none
expect Reason.of(each("", " \u{a0}\n", "x".repeat(201))) is none
