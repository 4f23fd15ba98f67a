import tasks
import server/scenarios { TestClient, kill, start }
import ../share/fit { Visit, visit }
import ./account { signed_in }
import ./firm { Firm, approve_run, drop, march, set_up_firm }
import ./main { play }
import ./moderation { restoring, setting_aside }
import ./reviews { correct, posting, removal, reviews_seen_by, write_review }

with scenarios

// North's answer and approval, as the server gives them.
fn north_in_words(firm: Firm) -> Text {
  line = firm.north_report().line
  approval = match line.status {
    :not_approved => "not approved"
    :approved(by, reason) => "approved by {by}{reason.map(it => ": {it}") else ""}"
    :check_again(drops) => "check {drops.map(it => "{it.number} {it.yard_name}").join(", ")}"
  }

  "{line.verdict.name}, {approval}"
}

test "a warning that comes to apply has a run checked again, until it's removed" {
  play(() => {
    firm = set_up_firm()
    expect north_in_words(firm) == "easy, not approved"
    approve_run(firm.dee, firm.north)
    _ = write_review(firm.bo, firm.harbor, visit(:difficult, 12, :dark))
    warning = write_review(firm.bo, firm.mill, visit(:difficult, 17, :daylight))
    expect north_in_words(firm) == "easy, approved by Dee"

    correct(firm.bo, warning.id, made => made.length = 16.5)
    expect north_in_words(firm) == "disputed, check 1 Mill Lane"
    kill()
    start([])
    expect north_in_words(firm) == "disputed, check 1 Mill Lane"
    firm.bo.send(removal(reviews_seen_by(firm.bo)[0]))
    expect north_in_words(firm) == "easy, approved by Dee"
  })
}

test "a run that isn't easy takes a reason, and is checked again for a new or reworded warning" {
  play(() => {
    firm = set_up_firm()
    narrow = copy reviews_seen_by(firm.bo)[0]
    firm.add_quarry_to_north()
    expect approve_run(firm.dee, firm.north) fails e and e.field == "reason"
    approve_run(firm.dee, firm.north, "They'll open the back gate")
    expect north_in_words(firm) == "difficult, approved by Dee: They'll open the back gate"

    _ = write_review(firm.ann, firm.quarry, visit(:difficult, 16, :daylight))
    expect north_in_words(firm) == "difficult, check 3 Quarry"
    approve_run(signed_in("admin"), firm.north, "Still fine")
    expect north_in_words(firm) == "difficult, approved by Admin: Still fine"

    correct(firm.bo, narrow.id, made => made.note = "The back gate is locked.")
    expect north_in_words(firm) == "difficult, check 3 Quarry"
    correct(firm.bo, narrow.id, made => made.note = narrow.visit.note)
    expect north_in_words(firm) == "difficult, approved by Admin: Still fine"

    // There are as many warnings as before, in the same words, but this one is new.
    firm.bo.send(removal(narrow))
    expect north_in_words(firm) == "difficult, approved by Admin: Still fine"
    _ = write_review(firm.bo, firm.quarry, narrow.visit)
    expect north_in_words(firm) == "difficult, check 3 Quarry"
  })
}

test "a worse answer has a run checked again, and a new length makes it not approved" {
  play(() => {
    (firm, admin) = (set_up_firm(), signed_in("admin"))
    approve_run(firm.dee, firm.north)
    admin.send(setting_aside(firm.review_of_mill(), "Feet"))
    expect north_in_words(firm) == "unknown, check 1 Mill Lane"
    admin.send(restoring(firm.review_of_mill()))
    expect north_in_words(firm) == "easy, approved by Dee"

    firm.edit_north(plan => plan = Plan {
      ..plan,
      name: "Far",
      day: march(3),
      driver_id: firm.bo_id,
    })

    expect north_in_words(firm) == "easy, approved by Dee"
    expect firm.ann.send(Server.run_answers.one(firm.north)) fails e and e.kind is :not_found
    firm.edit_north(plan => plan.length = 13.6)
    expect north_in_words(firm) == "easy, not approved"
    firm.edit_north(plan => plan.length = 16.5)
    expect north_in_words(firm) == "easy, not approved"

    approve_run(firm.dee, firm.north)
    firm.edit_north(plan => plan.drops = plan.drops.reversed())
    expect north_in_words(firm) == "easy, not approved"
  })
}

test "an approval is refused if the run, an answer or a warning has changed since it was seen" {
  change = each("name", "answer", "new warning", "reworded warning", "approval", "another yard")
  play(() => {
    firm = set_up_firm()
    narrow = copy reviews_seen_by(firm.bo)[0]
    firm.edit_north(plan => plan.drops = [drop(firm.quarry, :dark), drop(firm.farm, :dark)])
    seen = Seen.of(firm.dee.send(Server.approvals.briefing(firm.north)).grounds)
    match change {
      "name" => firm.edit_north(plan => plan.name = "Far North")
      "answer" => _ = write_review(firm.bo, firm.farm, visit(:easy, 18, :dark))
      "new warning" => _ = write_review(firm.ann, firm.quarry, narrow.visit)
      "reworded warning" => correct(firm.bo, narrow.id, made => made.note = "Worse")
      "approval" => approve_run(signed_in("admin"), firm.north, "Mine")
      else => _ = write_review(firm.bo, firm.mill, narrow.visit)
    }

    approving = Server.approvals.approve(seen, "Fine")
    expect firm.ann.post_call(approving).status() == 403
    if change == "another yard" {
      expect firm.dee.send(approving) succeeds
    } else {
      expect firm.dee.send(approving) fails e and e.code == "changed_elsewhere"
    }
  })
}

test "a run isn't approved over a warning that's posted at the same moment" {
  play(() => {
    firm = set_up_firm()
    firm.edit_north(plan => plan.drops = [drop(firm.quarry, :daylight)])
    seen = Seen.of(firm.dee.send(Server.approvals.briefing(firm.north)).grounds)
    warning = posting(firm.ann, firm.quarry, visit(:difficult, 12, :daylight))
    replies = simulate(only: [], () => tasks.map_index(2, i => if i == 0 {
      firm.dee.post_call(Server.approvals.approve(seen, "Fine"))
    } else {
      firm.ann.post_call(warning)
    }))

    expect replies[1].status() == 200
    expect north_in_words(firm)
      == if replies[0].status() == 200 {
        "difficult, check 1 Quarry"
      } else {
        "difficult, not approved"
      }
  })
}
