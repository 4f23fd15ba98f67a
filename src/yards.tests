import test_tabs { css }
import server/scenarios { TestClient, becomes_true, kill, start }
import ../share/fit { visit }
import ./main { play }
import ./people { dispatcher, driver }
import ./reviews { removal, reviews_seen_by, write_review }
import ./screens

pub fn add_yard(member: TestClient, name: YardName, address: Address = "") -> Text {
  member.send(Server.yards.add(Details { name, address }))
}

test "the yards are listed by name" with scenarios, test_tabs {
  play(() => {
    ann = driver("ann")
    tab = ann.open_tab("/")
    expect tab.is_visible("There are no yards yet. Add the first one.")
    for name in ["Quay Marine", "ash Farm", "Mill Lane"] { _ = add_yard(ann, name) }
    tab.reload()
    in_order: List<Text> = ["ash Farm", "Mill Lane", "Quay Marine"]
    expect screens.names(tab) == in_order

    // That table sorts itself, but the review form offers them as they come.
    expect ann.send(Server.yards.list()).map(yard => Text(yard.details.name)) == in_order
  })
}

test "a yard can't be listed twice, whatever its capitals and spaces" with scenarios {
  play(() => {
    ann = driver("ann")
    _ = add_yard(ann, "Mill Lane")
    expect add_yard(ann, each("Mill Lane", " mill  LANE ", "Mill\u{a0}Lane")) fails e
      and e.message.starts_with("There's already a yard with that name.")
  })
}

test "a pasted name or a phone's apostrophe doesn't list a yard twice" with scenarios {
  play(() => {
    ann = driver("ann")
    _ = add_yard(ann, "O'Brien Fuels")
    expect add_yard(ann, each("\u{202a}O'Brien Fuels\u{202c}", "O’Brien Fuels")) fails e
      and e.message.starts_with("There's already a yard with that name.")
  })
}

test "a name can be as long as the form allows, in any alphabet" with scenarios {
  play(() => {
    ann = driver("ann")

    // The second of these has 15 letters in its key.
    longest = add_yard(ann, each("𝔜", "\u{fdfa}").repeat(80))
    expect write_review(ann, longest, visit(:easy, 12, :dark)) succeeds
  })
}

pub fn relist(office: TestClient, id: Str, name: YardName, address: Address = "") {
  was = office.send(Server.yards.one(id)).details
  _ = office.send(Server.yards.update(id, Edit.of(was, Details { name, address })))
}

test "a driver can add a yard, but not edit or remove it" with scenarios, test_tabs {
  play(() => {
    ann = driver("ann")
    tab = ann.open_tab("/")
    tab.click("Add a yard")
    tab.type("Name", "Mill Lane")
    tab.click("Add yard")
    expect tab.texts(css("h1")) == ["Mill Lane"] and not tab.is_visible("Edit yard")

    yard = copy ann.send(Server.yards.list())[0]
    expect relist(ann, yard.id, "Quay") fails e and e.kind is :forbidden
    expect ann.send(Server.yards.remove(Seen.of(yard))) fails e and e.kind is :forbidden
  })
}

test "someone who is adding a yard is shown those with similar names" with scenarios, test_tabs {
  play(() => {
    ann = driver("ann")
    for name in ["Mill Lane Garage", "Quay Marine"] { _ = add_yard(ann, name) }
    tab = ann.open_tab("/")
    tab.click("Add a yard")
    tab.type("Name", "garage mill")
    expect tab.texts(css(".similar button")) == ["Mill Lane Garage"]
    tab.click(css(".similar button"))
    expect tab.texts(css("h1")) == ["Mill Lane Garage"]
  })
}

test "a dispatcher edits a yard, and then removes it" with scenarios, test_tabs {
  play(() => {
    dee = dispatcher("dee")
    _ = add_yard(dee, "Quay Marine")
    tab = dee.open_tab("/yards/{add_yard(dee, "Mill Lane")}")
    tab.click("Edit yard")
    tab.type("Name", "quay marine")
    tab.click("Save")
    expect tab.screen().contains("There's already a yard with that name.")
    tab.type("Name", "Mill Lane")
    tab.type("Notes for drivers", "Use the north gate.")
    tab.click("Save")
    expect tab.is_visible("Use the north gate.")

    tab.click("Edit yard")
    tab.click("Remove yard")
    tab.click("Remove")
    expect tab.address() == "/"
    expect dee.send(Server.yards.list()).map(yard => yard.details.name) == ["Quay Marine"]
  })
}

test "a yard isn't removed if it's reviewed while the dispatcher decides"
    with scenarios, test_tabs {
  play(() => {
    (dee, ann) = (dispatcher("dee"), driver("ann"))
    mill = add_yard(dee, "Mill Lane")
    tab = dee.open_tab("/yards/{mill}")
    tab.click("Edit yard")
    tab.click("Remove yard")
    _ = write_review(ann, mill, visit(:difficult, 12, :dark))
    tab.click("Remove")
    expect tab.is_visible("A driver has reviewed this yard, so it can't be removed.")
    expect reviews_seen_by(dee).size == 1
    expect becomes_true(15s, () => not tab.is_visible("Remove yard")) and tab.is_visible("Save")
  })
}

test "one dispatcher's edit doesn't silently replace another's" with scenarios, test_tabs {
  play(() => {
    (dee, eve) = (dispatcher("dee"), dispatcher("eve"))
    mill = add_yard(dee, "Mill Lane")
    tab = dee.open_tab("/yards/{mill}")
    tab.click("Edit yard")
    tab.type("Name", "Mill Lane East")
    relist(eve, mill, "Mill Lane West")
    tab.click("Save")
    expect tab.screen().contains("This changed to “Mill Lane West” while you were editing")
    expect eve.send(Server.yards.one(mill)).details.name == "Mill Lane West"
  })
}

test "a review says so if its yard has been given another name or address" with scenarios {
  play(() => {
    (dee, ann) = (dispatcher("dee"), driver("ann"))
    mill = add_yard(dee, "Mill Lane")
    _ = write_review(ann, mill, visit(:easy, 12, :dark))
    relist(dee, mill, "Mill Lane", "4 Mill Lane")
    _ = write_review(ann, mill, visit(:easy, 15, :dark))
    expect reviews_seen_by(dee).all(review => review.listed_as is none)

    relist(dee, mill, "Quay Marine", "1 The Quay")
    expect reviews_seen_by(dee).map(review => review.listed_as else "")
      == ["Mill Lane, 4 Mill Lane", "Mill Lane"]
  })
}

test "a dispatcher can't shed a warning by giving its yard's name to another" with scenarios {
  play(() => {
    (dee, ann) = (dispatcher("dee"), driver("ann"))
    (mill, quay) = (add_yard(dee, "Mill Lane"), add_yard(dee, "Quay Marine"))
    _ = write_review(ann, mill, visit(:difficult, 12, :daylight))
    _ = write_review(ann, quay, visit(:easy, 18, :dark))
    relist(dee, mill, "Closed")

    refusal = "Drivers reviewed another yard under that name."
    expect relist(dee, quay, "Mill Lane") fails e and e.message.starts_with(refusal)
    expect add_yard(dee, "mill lane") fails e and e.message.starts_with(refusal)
    expect relist(dee, mill, "Mill Lane") succeeds
  })
}

// Returns Kiln's id and Bo's warning, which he wrote while it was "Kiln Rd". It's now "Old entry".
fn kiln_renamed(dee: TestClient, bo: TestClient) -> (Text, reviews.Review) {
  kiln = add_yard(dee, "Kiln")
  relist(dee, kiln, "Kiln Rd")
  warning = write_review(bo, kiln, visit(:difficult, 12, :daylight))
  relist(dee, kiln, "Kiln Road")
  relist(dee, kiln, "Old entry")
  (kiln, warning)
}

test "a yard that's renamed twice keeps each name that it has had since its review"
    with scenarios, test_tabs {
  play(() => {
    dee = dispatcher("dee")
    (quarry, (kiln, _)) = (add_yard(dee, "Quarry"), kiln_renamed(dee, driver("bo")))
    kill()
    start([])
    tab = dee.open_tab("/")
    tab.click("Add a yard")
    tab.type("Name", each("Kiln Road", "kilnroad"))
    tab.click("Add yard")
    expect tab.count(css(".field-error")) == 1
      and tab.texts(css(".similar button")) == ["Old entry"]
    tab.type("Name", "Kiln Road, Hull")
    expect tab.texts(css(".similar button")) == ["Old entry"]

    expect relist(dee, quarry, "Kiln Road") fails e and e.field == "name"
    expect add_yard(dee, "Kiln") succeeds
    expect relist(dee, kiln, "Kiln Road") succeeds
  })
}

test "a yard's earlier names are free once its review has been removed" with scenarios {
  play(() => {
    (dee, bo) = (dispatcher("dee"), driver("bo"))
    bo.send(removal(kiln_renamed(dee, bo).1))
    expect add_yard(dee, "Kiln Road") succeeds
  })
}
