// What a dispatcher is told about one yard. Each expected answer was worked out by hand.
import test_tabs { BrowserTab, css }
import time
import server/scenarios { TestClient, becomes_true, kill, start, wait }
import ../share/fit { Visit, visit }
import ./main { play }
import ./people { dispatcher, driver, invited }
import ./reviews { removal, rerating, write_review }
import ./yards { add_yard }

with scenarios, test_tabs

// In daylight that's easy up to 16.5 m, and difficult from 18.75 m. In the dark it's easy under
// 11 m, disputed from 11 to 12 m, and difficult over that.
pub fn reviewed_mill_lane(author: TestClient) -> Text {
  id = add_yard(author, "Mill Lane", "Selby")
  for made in [
    visit(:difficult, 18.75, :daylight),
    visit(:difficult, 11, :dark),
    visit(:easy, 16.5, :daylight),
    visit(:easy, 12, :dark),
  ] {
    _ = write_review(author, id, made)
  }

  id
}

pub fn ask(tab: BrowserTab, length: Str, light: Str) {
  tab.type("Tanker length", length)
  tab.click(light)
}

fn banner(tab: BrowserTab) -> Text { tab.texts(css(".answer h2, .answer p")).join(" | ") }
fn behind(tab: BrowserTab) -> List<Text> { tab.texts(css(".behind .review strong")) }

test "a dispatcher gets each of the four answers, with the reviews behind it" {
  play(() => {
    ann = driver("ann")
    _ = write_review(ann, add_yard(ann, "Ash Farm"), visit(:difficult, 5, :daylight))
    tab = dispatcher("dee").open_tab("/yards/{reviewed_mill_lane(ann)}")
    expect banner(tab) == "" and tab.count(css(".review")) == 4

    ask(tab, "12", "Daylight")
    expect banner(tab)
      == "Easy | for 12 m in daylight | 2 reviews vouch for this trip, and none warns against it."
    expect behind(tab) == ["12 m in the dark", "16.5 m in daylight"]

    ask(tab, "12", "Dark")
    expect banner(tab)
      == "Disputed | for 12 m in the dark | 1 review vouches for this trip, but 1 review warns against it."
    expect behind(tab) == ["11 m in the dark", "12 m in the dark"]

    ask(tab, "18.75", "Dark")
    expect banner(tab)
      == "Difficult | for 18.75 m in the dark | 2 reviews warn against this trip, and none vouches for it."
    expect behind(tab) == ["11 m in the dark", "18.75 m in daylight"]

    ask(tab, "16.51", "Daylight")
    expect banner(tab)
      == "Unknown | for 16.51 m in daylight | No review speaks for this trip, so it may or may not fit."
    expect behind(tab).is_empty() and tab.count(css(".others .review")) == 4
  })
}

test "each review says why it does or doesn't count" {
  play(() => {
    ann = driver("ann")
    tab = ann.open_tab("/yards/{reviewed_mill_lane(ann)}?length=14&light=dark")
    expect tab.texts(css(".remark")) == [
      "Counts: it was difficult with a shorter tanker, in the same light.",
      "An easy visit doesn't vouch for a longer tanker.",
      "A daylight success doesn't vouch for the dark.",
      "A shorter tanker may not have the same trouble.",
    ]

    ask(tab, "12", "Daylight")
    expect tab.texts(css(".remark"))[..3] == [
      "Counts: it was easy with the same length, in worse light.",
      "Counts: it was easy with a longer tanker, in the same light.",
      "Trouble in the dark says nothing about daylight.",
    ]
  })
}

test "one old warning isn't buried by many newer easy reviews" {
  play(() => {
    ann = driver("ann")
    mill = add_yard(ann, "Mill Lane")
    long_ago = time.Date { year: 2019, month: 5, day: 1 }
    _ = write_review(ann, mill, Visit { ..visit(:difficult, 9, :daylight), day: long_ago })
    for _ in 0..24 { _ = write_review(ann, mill, visit(:easy, 18, :dark)) }
    tab = ann.open_tab("/yards/{mill}?length=12")
    expect banner(tab).starts_with("Disputed") and behind(tab)[0] == "9 m in daylight"
    tab.click("Show all 25")
    expect behind(tab).size == 25

    tab.type("Tanker length", "")
    tab.click("Show all 25")
    expect tab.texts(css(".byline")).last() == "ann, May 1, 2019"
  })
}

test "an open answer follows a review as it's written, corrected and removed" {
  play(() => {
    ann = driver("ann")
    mill = reviewed_mill_lane(ann)
    tab = dispatcher("dee").open_tab("/yards/{mill}?length=16.5")
    expect banner(tab).starts_with("Easy")
    review = write_review(ann, mill, visit(:difficult, 16.5, :daylight))
    expect becomes_true(15s, () => banner(tab).starts_with("Disputed"))
    corrected = ann.send(rerating(review, :easy))
    expect becomes_true(15s, () => banner(tab).contains("2 reviews vouch for this trip, and none"))
    ann.send(removal(Review { ..review, visit: corrected }))
    expect becomes_true(15s, () => banner(tab).contains("1 review vouches for this trip, and none"))
  })
}

test "a warning still counts after its driver is disabled, and after a restart" {
  play(() => {
    ((bo, bo_id), dee) = (invited("bo"), dispatcher("dee"))
    mill = reviewed_mill_lane(driver("ann"))
    _ = write_review(bo, mill, visit(:difficult, 15, :daylight))
    dee.send(Server.people.set_disabled(bo_id, true))
    kill()
    start([])
    expect dee.send(Server.answers.at_yard(mill, 16.5, :daylight)).answer?.verdict == :disputed
  })
}

test "while the line is down, the old answer isn't passed off as the new one" {
  play(() => {
    ann = driver("ann")
    tab = ann.open_tab("/yards/{reviewed_mill_lane(ann)}?length=16.5")
    tab.set_network(:offline)
    tab.click("Dark")
    expect banner(tab).starts_with("Easy | for 16.5 m in daylight")
    expect tab.count(css(".out-of-date .answer")) == 1
    tab.set_network(:ok)
    wait(20s)
    expect banner(tab).starts_with("Difficult") and tab.count(css(".out-of-date")) == 0
  })
}

test "a length that no tanker has gets no answer, and says why" {
  play(() => {
    ann = driver("ann")
    tab = ann.open_tab("/yards/{reviewed_mill_lane(ann)}?length=16.5")
    tab.type("Tanker length", each("165", "1.65"))
    expect banner(tab) == ""
    expect tab.is_visible(
      "Give a tanker's length, from 4 to 60 meters, to see whether it will fit."
    )
  })
}

// How far each of these elements is from one side of its scale, as a percentage.
pub fn offsets(tab: BrowserTab, side: Str, selectors: [Str]) -> List<F64> {
  selectors.map(selector => {
    style = tab.attribute(css(selector), "style") else ""
    percent = (style.cut_text("{side}:").1 else "").cut('%').0.trim()
    (percent.to_float() else panic("there's no such offset")).round_to(1)
  })
}

test "the chart puts each verdict, visit and question at its length" {
  play(() => {
    ann = driver("ann")
    tab = ann.open_tab("/yards/{reviewed_mill_lane(ann)}?length=8&light=dark")
    expect tab.texts(css(".summary")) == [
      "Easy up to 16.5 m, difficult from 18.75 m",
      "Easy under 11 m, disputed up to 12 m, difficult beyond",
    ]

    // The scale is from 4 to 20 m, so a meter is 6.25%.
    expect tab.texts(css(".axis span")) == ["4", "6", "8", "10", "12", "14", "16", "18", "20"]
    day = ["easy", "unknown", "difficult"].map(name => ".lane-daylight .band.is-{name}")
    night = ["easy", "disputed", "difficult"].map(name => ".lane-dark .band.is-{name}")
    expect offsets(tab, "left", day) == [0.0, 78.2, 92.2]
    expect offsets(tab, "left", night) == [0.0, 43.8, 50.1] and tab.count(css(".band")) == 6
    expect offsets(tab, "right", night) == [56.3, 50.0, 0.0]
    pins = [".lane-daylight .pin.is-easy", ".lane-dark .pin.is-easy", ".lane-dark .needle"]
    expect offsets(tab, "left", pins) == [78.1, 50.0, 25.0] and tab.count(css(".needle")) == 1

    tab.type("Tanker length", "36")
    expect tab.texts(css(".axis span")).last() == "35"
      and offsets(tab, "left", [".needle"]) == [94.1]
  })
}

test "the tanker is drawn to scale, in the light that was asked about" {
  play(() => {
    ann = driver("ann")
    tab = ann.open_tab("/yards/{add_yard(ann, "Mill Lane")}?length=12&light=dark")

    // Ten units are a meter, and the cab and its gap take 2.6 m.
    expect tab.attribute(css(".dark-sky .tank"), "width") == "94"
    ask(tab, "18.5", "Daylight")
    expect tab.attribute(css(".daylight-sky .tank"), "width") == "159"
  })
}
