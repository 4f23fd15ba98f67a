// An admin sets a mistaken easy review aside. Each expected answer was worked out by hand.
import test_tabs { BrowserTab, css }
import server/scenarios { TestClient, kill, start }
import ../share/fit { Length, Light, Verdict, visit }
import ./account { signed_in }
import ./main { play }
import ./people { dispatcher, driver }
import ./reviews { write_review }
import ./yards { add_yard }
import ./answers

with scenarios, test_tabs

const feet = "Feet, not meters"

fn verdict_at(member: TestClient, yard_id: Str, length: Length, light: Light) -> Verdict? {
  member.send(Server.answers.at_yard(yard_id, length, light)).answer?.verdict
}

fn set_aside_by_form(tab: BrowserTab, review: Str, reason: Str) {
  tab.click("Set aside {review}")
  tab.type("Reason", reason)
  tab.click("Set aside")
}

test "an easy review that's set aside vouches for nothing, until it's restored" {
  play(() => {
    (ann, bo, dee) = (driver("Ann"), driver("Bo"), dispatcher("Dee"))
    mill = add_yard(ann, "Mill Lane")
    _ = write_review(ann, mill, visit(:easy, 54, :dark))
    _ = write_review(bo, mill, visit(:easy, 12, :daylight))
    expect verdict_at(dee, mill, 16.5, :dark) == :easy

    office = signed_in("admin").open_tab("/yards/{mill}")
    set_aside_by_form(office, "Ann's review of Mill Lane, 54 m in the dark", feet)
    if each(false, true) {
      kill()
      start([])
    }

    expect verdict_at(dee, mill, 16.5, :dark) == :unknown
    by_day = dee.send(Server.answers.at_yard(mill, 12, :daylight)).answer
    expect by_day?.verdict == :easy and (by_day?.behind else []).map(it => it.driver) == ["Bo"]
    list = dee.open_tab("/")
    expect list.texts(css(".summary, tbody td:last-child")) == ["Easy up to 12 m", "2"]
    for reader in [copy dee, copy ann] {
      for screen in ["/yards/{mill}", "/yards/{mill}?length=12", "/reviews"] {
        tab = reader.open_tab(screen)
        expect tab.texts(css(".review .set-aside")) == ["Set aside: {feet}"]
        expect not tab.screen().contains("edited")
        tab.close()
      }
    }

    office.click("Restore Ann's review of Mill Lane, 54 m in the dark")
    office.click("Restore")
    expect verdict_at(dee, mill, 16.5, :dark) == :easy and office.count(css(".set-aside")) == 0
  })
}
