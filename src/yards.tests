import test_tabs { css }
import server/scenarios { TestClient }
import ./main { play }
import ./people { dispatcher, driver }

pub fn add_yard(member: TestClient, name: YardName, address: Address = "") -> Text {
  member.send(Server.yards.add(Details { name, address }))
}

test "the yards are listed by name" with scenarios, test_tabs {
  play(() => {
    ann = driver("ann")
    tab = ann.open_tab("/")
    expect tab.is_visible("There are no yards yet.")
    for name in ["Quay Marine", "ash Farm", "Mill Lane"] { _ = add_yard(ann, name) }
    tab.reload()
    expect tab.texts(css("main li")) == ["ash Farm", "Mill Lane", "Quay Marine"]
  })
}

test "a yard can't be listed twice, whatever its capitals and spaces" with scenarios {
  play(() => {
    ann = driver("ann")
    _ = add_yard(ann, "Mill Lane")
    expect add_yard(ann, each("Mill Lane", " mill  LANE ")) fails e
      and e.message.starts_with("There's already a yard with that name.")
  })
}

test "a name can be as long as the form allows, in any alphabet" with scenarios {
  play(() => { _ = add_yard(driver("ann"), "𝔜".repeat(80)) })
}
