import server/scenarios
import ../share/fit { Visit, visit }
import ./firm { Firm, drop, march, set_up_firm }
import ./main { play }
import ./reviews { removal, write_review }

with scenarios

fn verdicts(firm: Firm) -> List<Verdict> { firm.north_report().drops.map(it => it.verdict) }
fn tankers(firm: Firm) -> List<Text> { firm.north_report().tankers.map(it => it.name) }

test "a run's answer is its worst drop's, and comes with the tankers that would be easy" {
  play(() => {
    firm = set_up_firm()
    expect firm.north_report().line.verdict is :easy
    firm.edit_north(plan => plan.length = 16.51)
    expect firm.north_report().line.verdict is :unknown and verdicts(firm) == [:easy, :unknown]

    firm.edit_north(plan => {
      plan.length = 16.5
      plan.drops = [drop(firm.mill, :dark), drop(firm.harbor, :dark)]
    })

    expect firm.north_report().line.verdict is :unknown and tankers(firm) == ["Short", "Rigid"]
    expect firm.north_report().drops.map(it => it.needs_daylight) == [false, true]

    firm.add_quarry_to_north()
    expect firm.north_report().line.verdict is :difficult and tankers(firm) == ["Rigid"]
    firm.edit_north(plan => plan.drops = plan.drops + [drop(firm.farm, :dark)])
    expect firm.north_report().line.verdict is :difficult and tankers(firm) == []
    expect verdicts(firm) == [:easy, :unknown, :difficult, :unknown]
    expect firm.north_report().drops.map(it => it.needs_daylight) == [false, true, false, false]
  })
}

test "a yard that comes twice is answered in each drop's own light" {
  play(() => {
    firm = set_up_firm()
    _ = write_review(firm.bo, firm.mill, visit(:difficult, 12, :dark))
    firm.edit_north(plan => plan.drops = [drop(firm.mill, :daylight), drop(firm.mill, :dark)])
    expect verdicts(firm) == [:easy, :disputed] and firm.north_report().line.verdict is :disputed
  })
}

test "a run keeps its length when its tanker leaves the fleet" {
  play(() => {
    firm = set_up_firm()
    firm.dee.send(Server.fleet.remove(firm.north_report().tankers[0].id))
    expect tankers(firm) == ["Short", "Rigid"] and firm.north_report().line.length == 16.5
  })
}

test "a drop is reviewed, for its driver alone, while they have a review of that yard and date" {
  play(() => {
    firm = set_up_firm()
    firm.edit_north(plan => plan.day = march(1))
    today = Visit { ..visit(:easy, 9, :daylight), day: march(1) }
    _ = write_review(firm.bo, firm.harbor, today)
    _ = write_review(firm.ann, firm.harbor, visit(:easy, 16.5, :daylight))
    review = write_review(firm.ann, firm.mill, today)
    asking = Server.run_answers.one(firm.north)
    expect firm.ann.send(asking).drops.map(it => it.is_reviewed) == [true, false]
    expect firm.dee.send(asking).drops.map(it => it.is_reviewed) == [false, false]
    firm.ann.send(removal(review))
    expect firm.ann.send(asking).drops.map(it => it.is_reviewed) == [false, false]
  })
}
