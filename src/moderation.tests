// An admin sets a mistaken easy review aside. Each expected answer was worked out by hand.
import calls { ExportCall }
import test_tabs { BrowserTab, css }
import server/scenarios { TestClient, kill, start }
import ../share/fit { Length, Light, Verdict, visit }
import ./account { signed_in }
import ./main { play }
import ./people { dispatcher, driver }
import ./reviews { Review, rerating, reviews_seen_by, write_review }
import ./yards { add_yard }
import ./answers

with scenarios, test_tabs

const feet = "Feet, not meters"

fn as_seen(review: Review) -> Seen<Standing> {
  Seen.of(Standing { id: review.id, visit: review.visit, set_aside: review.set_aside })
}

pub fn setting_aside(review: Review, reason: Reason) -> ExportCall<()> {
  Server.moderation.set_aside(as_seen(review), reason)
}

pub fn restoring(review: Review) -> ExportCall<()> { Server.moderation.restore(as_seen(review)) }

fn verdict_at(member: TestClient, yard_id: Str, length: Length, light: Light) -> Verdict? {
  member.send(Server.answers.at_yard(yard_id, length, light)).answer?.verdict
}

fn set_aside_by_form(tab: BrowserTab, review: Str, reason: Str) {
  tab.click("Set aside {review}")
  tab.type("Reason", reason)
  tab.click("Set aside")
}

test "an easy review that's set aside vouches for nothing, until it's restored" {
  play(() => {
    (ann, bo, dee) = (driver("Ann"), driver("Bo"), dispatcher("Dee"))
    mill = add_yard(ann, "Mill Lane")
    _ = write_review(ann, mill, visit(:easy, 54, :dark))
    _ = write_review(bo, mill, visit(:easy, 12, :daylight))
    expect verdict_at(dee, mill, 16.5, :dark) == :easy

    office = signed_in("admin").open_tab("/yards/{mill}")
    set_aside_by_form(office, "Ann's review of Mill Lane, 54 m in the dark", feet)
    if each(false, true) {
      kill()
      start([])
    }

    expect verdict_at(dee, mill, 16.5, :dark) == :unknown
    by_day = dee.send(Server.answers.at_yard(mill, 12, :daylight)).answer
    expect by_day?.verdict == :easy and (by_day?.behind else []).map(it => it.driver) == ["Bo"]
    list = dee.open_tab("/")
    expect list.texts(css(".summary, tbody td:last-child")) == ["Easy up to 12 m", "2"]
    for reader in [copy dee, copy ann] {
      for screen in ["/yards/{mill}", "/yards/{mill}?length=12", "/reviews"] {
        tab = reader.open_tab(screen)
        expect tab.texts(css(".review .set-aside")) == ["Set aside: {feet}"]
        expect not tab.screen().contains("edited")
        tab.close()
      }
    }

    office.click("Restore Ann's review of Mill Lane, 54 m in the dark")
    office.click("Restore")
    expect verdict_at(dee, mill, 16.5, :dark) == :easy and office.count(css(".set-aside")) == 0
  })
}

test "an admin who missed another's decision doesn't undo it" {
  play(() => {
    (ann, admin) = (driver("Ann"), signed_in("admin"))
    review = write_review(ann, add_yard(ann, "Mill Lane"), visit(:easy, 54, :dark))
    admin.send(setting_aside(review, feet))
    for late in [setting_aside(review, "Too long"), restoring(review)] {
      expect admin.send(late) fails e and e.code == "changed_elsewhere"
    }

    expect reviews_seen_by(ann) == [Review { ..review, set_aside: feet }]
  })
}

expect Reason.of("🚛".repeat(200)) is not none and Reason.of("x") is not none
expect Reason.of(each("", " \u{a0}\n", "x".repeat(201))) is none
