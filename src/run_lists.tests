import server/scenarios { TestClient }
import ../share/fit { visit }
import ./firm { approve_run, march, set_up_firm }
import ./main { play }
import ./reviews { write_review }

with scenarios

fn coming_names(member: TestClient, today: time.Date) -> List<Text> {
  member.send(Server.run_lists.coming(today)).map(it => it.name)
}

// The names on each page.
fn earlier_names(member: TestClient, today: time.Date) -> List<List<Text>> {
  var pages = List<List<Text>>(), before: Text? = none
  loop {
    page = member.send(Server.run_lists.earlier(today, before))
    pages.push(page.lines.map(it => it.name))
    if page.next is none { return pages }
    before = page.next
  }
}

test "runs to check again come first, then the soonest, and then by name" {
  play(() => {
    firm = set_up_firm()
    for id in [firm.plan_run("West", march(4)), firm.plan_run("East", march(12))] {
      approve_run(firm.dee, id)
    }

    _ = (firm.plan_run("Zinc", march(5)), firm.plan_run("apple", march(6)))
    _ = (firm.plan_run("Fern", march(6)), firm.plan_run("Écluse", march(6), firm.ann_id))
    expect coming_names(firm.dee, march(5)) == ["Zinc", "apple", "Écluse", "Fern", "East"]
    expect firm.dee.send(Server.run_lists.count_to_check(march(5))) == 0

    _ = write_review(firm.bo, firm.harbor, visit(:difficult, 16.5, :daylight))
    expect coming_names(firm.dee, march(5)) == ["East", "Zinc", "apple", "Écluse", "Fern"]
    expect [4, 5, 12, 13].map(day => firm.dee.send(Server.run_lists.count_to_check(march(day))))
      == [2, 1, 1, 0]
    expect earlier_names(firm.dee, march(5)) == [["West", "North"]]
    expect coming_names(firm.ann, march(2)) == ["North", "Écluse"]
    expect firm.ann.send(Server.run_lists.count_to_check(march(2))) == 0
  })
}

test "earlier runs come latest first, twenty to a page, and a driver gets only their own" {
  play(() => {
    firm = set_up_firm()
    for step in 0..27 {
      day = step * 7 % 27 + 3  // Each of 3 to 29, out of order.
      for (name, id) in [("Ann {day}", copy firm.ann_id), ("Bo {day}", copy firm.bo_id)] {
        _ = firm.plan_run(name, march(day), id)
      }
    }

    days = List.filled_by(26, i => 28 - i)
    everyone = earlier_names(firm.dee, march(29))
    expect everyone.map(it => it.size) == [20, 20, 13]
    expect everyone.flat_map(it => it) == days.flat_map(it => ["Bo {it}", "Ann {it}"]) + ["North"]
    expect earlier_names(firm.bo, march(29)).flat_map(it => it) == days.map(it => "Bo {it}")
    expect earlier_names(firm.ann, march(29)).map(it => it.size) == [20, 7]
    expect coming_names(firm.ann, march(29)) == ["Ann 29"]

    // Someone else's place in the list doesn't open it to a driver.
    borrowed = firm.ann.send(Server.run_lists.earlier(march(29), none)).next
    expect firm.bo.send(Server.run_lists.earlier(march(29), borrowed)).lines
      .all(it => it.driver == "Bo")
  })
}
