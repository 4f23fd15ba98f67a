import test_tabs { css }
import server/scenarios { TestClient }
import ./answers { reviewed_mill_lane }
import ./main { play }
import ./people { dispatcher, driver }
import ./reviews { reviews_seen_by }
import ./yards { add_yard }

with scenarios, test_tabs

fn with_three_tankers(office: TestClient) -> TestClient {
  office.send(Server.fleet.add("Artic", 16.5))
  office.send(Server.fleet.add("Drawbar", 18.75))
  office.send(Server.fleet.add("Rigid", 11.5))
  copy office
}

test "a dispatcher adds and removes tankers, which are listed shortest first" {
  play(() => {
    tab = dispatcher("dee").open_tab("/fleet")
    expect tab.is_visible("There are no tankers yet.")
    for (name, length) in [("Artic", "16.5"), ("Rigid", "9"), ("artic", "15")] {
      tab.type("Name", name)
      tab.type("Length in meters", length)
      tab.click("Add tanker")
    }

    expect tab.is_visible("There's already a tanker with that name.")
    expect tab.texts(css("tbody td:nth-child(2)")) == ["9 m", "16.5 m"]
    tab.click("Remove Rigid")
    tab.click("Remove")
    expect tab.texts(css("tbody td:nth-child(2)")) == ["16.5 m"]
  })
}

test "a driver can't change the fleet" {
  play(() => {
    artic = copy with_three_tankers(dispatcher("dee")).send(Server.fleet.list())[1]
    ann = driver("ann")
    tab = ann.open_tab("/fleet")
    expect not tab.is_visible("Add tanker") and not tab.is_visible("Remove Artic")
    expect ann.send(Server.fleet.add("Mine", 9)) fails e and e.kind is :forbidden
    expect ann.send(Server.fleet.remove(artic.id)) fails e and e.kind is :forbidden
  })
}

test "a yard shows every tanker's answers, and opens the reviews behind one" {
  play(() => {
    tab = with_three_tankers(dispatcher("dee"))
      .open_tab("/yards/{reviewed_mill_lane(driver("ann"))}")
    expect tab.texts(css(".fleet-answers .verdict"))
      == ["Easy", "Disputed", "Easy", "Difficult", "Difficult", "Difficult"]
    tab.click("Rigid in the dark: Disputed")
    expect tab.texts(css(".answer h2, .question")) == ["Disputed", "for 11.5 m in the dark"]
    tab.click("Artic 16.5 m")
    expect tab.texts(css(".answer h2, .question")) == ["Difficult", "for 16.5 m in the dark"]
    expect tab.texts(css(".chips [aria-pressed=true]")) == ["Artic 16.5 m"]
  })
}

test "a driver picks their tanker, and the review outlasts it" {
  play(() => {
    (ann, dee) = (driver("ann"), with_three_tankers(dispatcher("dee")))
    tab = ann.open_tab("/review?yard={add_yard(ann, "Mill Lane")}")
    for choice in ["Drawbar 18.75 m", "Dark", "Easy", "Post review"] { tab.click(choice) }
    for tanker in dee.send(Server.fleet.list()) { dee.send(Server.fleet.remove(tanker.id)) }
    dee.send(Server.fleet.add("Drawbar", 25))
    expect reviews_seen_by(dee).map(review => review.visit.trip().phrase())
      == ["18.75 m in the dark"]
  })
}
