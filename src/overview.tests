// The first screen, which answers for every yard. Each expected answer was worked out by hand.
import test_tabs { BrowserTab, css }
import server/scenarios { becomes_true }
import ../share/fit { visit }
import ./answers { ask, offsets, reviewed_mill_lane }
import ./main { play }
import ./people { dispatcher, driver }
import ./reviews { write_review }
import ./screens { names }
import ./yards { add_yard, relist }

with scenarios, test_tabs

// Opens a dispatcher's list of Ash Farm, Bus Depot, Mill Lane and Quay Marine.
fn open_four_yards() -> BrowserTab {
  ann = driver("ann")
  _ = reviewed_mill_lane(ann)
  _ = add_yard(ann, "Quay Marine", "Hull")
  _ = write_review(ann, add_yard(ann, "Ash Farm"), visit(:difficult, 12, :daylight))
  _ = write_review(ann, add_yard(ann, "Bus Depot"), visit(:easy, 18, :dark))
  dispatcher("dee").open_tab("/")
}

fn verdicts(tab: BrowserTab) -> List<Text> { tab.texts(css("tbody .verdict")) }

test "every yard has its own answer, and the answers are counted" {
  play(() => {
    tab = open_four_yards()
    expect names(tab) == ["Ash Farm", "Bus Depot", "Mill Lane", "Quay Marine"]
    expect verdicts(tab).is_empty()
      and tab.texts(css("tbody td:last-child")) == ["1", "1", "4", "0"]

    ask(tab, "11.5", "Daylight")
    expect verdicts(tab) == ["Unknown", "Easy", "Easy", "Unknown"]
    expect tab.texts(css(".tally button")) == ["2 easy", "0 disputed", "0 difficult", "2 unknown"]

    ask(tab, "12", "Dark")
    expect verdicts(tab) == ["Difficult", "Easy", "Disputed", "Unknown"]
    expect tab.texts(css(".summary")) == [
      "Difficult from 12 m",
      "Easy up to 18 m",
      "Easy under 11 m, disputed up to 12 m, difficult beyond",
      "Unknown at every length",
    ]
  })
}

test "yards can be found by their town, or by their answer" {
  play(() => {
    tab = open_four_yards()
    tab.type("Find a yard", "hull")
    expect names(tab) == ["Quay Marine"]
    tab.type("Find a yard", "")
    ask(tab, "12", "Daylight")
    tab.click("2 easy")
    expect names(tab) == ["Bus Depot", "Mill Lane"]
    tab.click("Dark")
    expect names(tab) == ["Bus Depot"]
    tab.type("Tanker length", "")
    expect names(tab).size == 4
  })
}

test "the trip goes along to a yard, and back again" {
  play(() => {
    tab = open_four_yards()
    ask(tab, "12", "Dark")
    tab.click("Mill Lane")
    expect tab.texts(css(".answer h2, .question")) == ["Disputed", "for 12 m in the dark"]
    tab.click("Daylight")
    tab.click("All yards")
    expect verdicts(tab) == ["Difficult", "Easy", "Easy", "Unknown"]
  })
}

test "a new warning reaches a list that's already open" {
  play(() => {
    ann = driver("ann")
    mill = reviewed_mill_lane(ann)
    tab = dispatcher("dee").open_tab("/?length=16.5")
    expect verdicts(tab) == ["Easy"]
    _ = write_review(ann, mill, visit(:difficult, 15, :daylight))
    expect becomes_true(15s, () => verdicts(tab) == ["Disputed"])
  })
}

test "the bars share a scale, and mark the length that was asked about" {
  play(() => {
    tab = open_four_yards()
    ask(tab, "8", "Dark")

    // The scale is from 4 to 20 m. Ash Farm is difficult from 12 m, and Bus Depot easy up to 18 m.
    ash = ["tr:nth-of-type(1) .band.is-difficult", "tr:nth-of-type(1) .needle"]
    expect offsets(tab, "left", ash) == [50.0, 25.0]
    expect offsets(tab, "right", ["tr:nth-of-type(2) .band.is-easy"]) == [12.5]
  })
}

test "the list says what a renamed yard was reviewed as, and finds it by that" {
  play(() => {
    (ann, dee) = (driver("ann"), dispatcher("dee"))
    (mill, quay) = (add_yard(ann, "Mill Lane", "Selby"), add_yard(ann, "Quay Marine", "Hull"))
    _ = write_review(ann, add_yard(ann, "Ash Farm"), visit(:easy, 18, :dark))
    _ = write_review(ann, quay, visit(:easy, 18, :dark))
    for _ in 0..2 {
      _ = write_review(ann, mill, visit(:difficult, 12, :daylight))
    }

    relist(dee, mill, "Closed")
    relist(dee, quay, "Mill Lane Garage", "Selby")

    tab = dee.open_tab("/?length=16.5")
    expect tab.texts(css("tbody .warning"))
      == ["Reviewed as Mill Lane, Selby", "Reviewed as Quay Marine, Hull"]
    tab.type("Find a yard", "mill lane")
    expect names(tab) == ["Closed", "Mill Lane Garage"] and verdicts(tab) == ["Difficult", "Easy"]
  })
}
