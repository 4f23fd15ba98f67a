// Several people act at once, or the server fails under them.
import calls
import tasks
import server/scenarios { Reply }
import ../share/fit { visit }
import ./account { signed_in }
import ./main { play }
import ./moderation { setting_aside }
import ./people { dispatcher, driver }
import ./reviews { correcting, posting, rerating, reviews_seen_by, write_review }
import ./yards { add_yard }
import ./answers

with scenarios

fn saved_count(replies: [Reply]) -> Int { replies.count(reply => reply.status() == 200) }

test "four drivers review a yard at once, and the one warning among them counts" {
  play(() => {
    drivers = ["ann", "bo", "cy", "di"].map(name => driver(name))
    mill = add_yard(drivers[0], "Mill Lane")
    praising = posting(drivers[0], mill, visit(:easy, 15, :dark))
    warning = posting(drivers[0], mill, visit(:difficult, 15, :dark))
    simulate(only: [], () => {
      replies = tasks.map_index(drivers.size, i => {
        if i == 2 { drivers[i].post_call(warning) } else { drivers[i].post_call(praising) }
      })

      expect saved_count(replies) == 4
    })

    answer = drivers[0].send(Server.answers.at_yard(mill, 15, :dark)).answer
    expect answer?.verdict == :disputed and answer?.behind.size == 4
  })
}

test "three drivers add the same yard at once, and it's listed once" {
  play(() => {
    drivers = ["ann", "bo", "cy"].map(name => driver(name))
    adding = Server.yards.add(yards.Details { name: "Mill Lane" })
    replies = simulate(only: [], () => tasks.map_index(3, i => drivers[i].post_call(adding)))
    expect saved_count(replies) == 1 and drivers[0].send(Server.yards.list()).size == 1
  })
}

test "if a yard is reviewed and removed at once, only one of them happens" {
  play(() => {
    (ann, dee) = (driver("ann"), dispatcher("dee"))
    mill = dee.send(Server.yards.one(add_yard(dee, "Mill Lane")))
    adding = posting(ann, mill.id, visit(:difficult, 15, :dark))
    replies = simulate(only: [], () => tasks.map_index(2, i => {
      if i == 0 {
        ann.post_call(adding)
      } else {
        dee.post_call(Server.yards.remove(calls.Seen.of(mill)))
      }
    }))

    left = if replies[0].status() == 200 { 1 } else { 0 }
    expect saved_count(replies) == 1
    expect reviews_seen_by(dee).size == left and dee.send(Server.yards.list()).size == left
  })
}

test "a review that's turned into a warning as it's set aside ends up counting" {
  play(() => {
    (ann, admin) = (driver("ann"), signed_in("admin"))
    review = write_review(ann, add_yard(ann, "Mill Lane"), visit(:easy, 15, :dark))
    replies = simulate(only: [], () => tasks.map_index(2, i => {
      if i == 0 {
        ann.post_call(rerating(review, :difficult))
      } else {
        admin.post_call(setting_aside(review, "Feet"))
      }
    }))

    expect replies[0].status() == 200 and reviews_seen_by(ann)[0].set_aside is none
    expect ann.send(Server.answers.at_yard(review.yard_id, 15, :dark)).answer?.verdict == :difficult
  })
}

test "a late correction from one device doesn't undo a newer one from another" {
  play(() => {
    ann = driver("ann")
    review = write_review(ann, add_yard(ann, "Mill Lane"), visit(:easy, 15, :dark))
    _ = ann.send(rerating(review, :difficult))
    late = correcting(review, visit(:easy, 16, :dark))
    expect ann.send(late) fails e and e.code == "changed_elsewhere"
    expect reviews_seen_by(ann)[0].visit == visit(:difficult, 15, :dark)
  })
}

test "a warning is saved once, even if the server crashes or its disk fails" {
  play(() => {
    ann = driver("ann")
    adding = posting(ann, add_yard(ann, "Mill Lane"), visit(:difficult, 15, :dark))
    same_call = ann.with_header("idempotency-key", "k1")
    _ = simulate(() => same_call.post_call(adding))
    _ = same_call.send(adding)
    expect reviews_seen_by(ann).size == 1
  })
}
