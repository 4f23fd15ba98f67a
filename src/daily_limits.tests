// How much one account may add in a day. A scene starts on 2027-03-01 at 09:00 UTC.
import tasks
import test_tabs { css }
import server/scenarios { kill, move_clock, start, wait }
import ../share/fit { Visit, visit }
import ./main { play }
import ./people { dispatcher, driver }
import ./reviews { posting, removal, rerating, reviews_seen_by, write_review }
import ./yards { add_yard }
import ./answers

with scenarios, test_tabs

const no_more_reviews =
  "You've reached the limit of 100 reviews a day. You can add more after midnight UTC."

test "a driver's 101st review of a day waits in their form until midnight UTC" {
  set_time_limit(2m)
  play(() => {
    (ann, bo) = (driver("Ann"), driver("Bo"))
    mill = add_yard(ann, "Mill Lane")
    adding = posting(ann, mill, visit(:easy, 12, :dark))
    for _ in 0..99 { _ = ann.send(adding) }
    replies = tasks.map_index(5, _ => ann.post_call(adding))
    expect replies.map(reply => reply.status()).sorted() == [200, 400, 400, 400, 400]

    ann.send(removal(reviews_seen_by(ann)[0]))
    kill()
    start([])
    tab = ann.open_tab("/review?yard={mill}")
    tab.type("Length in meters", "18")
    tab.type("What should the next driver know?", "Reverse in.")
    for choice in ["Dark", "Difficult", "Post review"] { tab.click(choice) }
    expect tab.texts(css(".form-error")) == [no_more_reviews]

    _ = ann.send(rerating(reviews_seen_by(ann)[0], :difficult))
    _ = (add_yard(ann, "Ash Farm"), write_review(bo, mill, visit(:easy, 9, :dark)))
    wait(15h)
    tab.click("Post review")
    posted = copy reviews_seen_by(ann)[0].visit
    expect posted.trip().phrase() == "18 m in the dark" and posted.note == "Reverse in."
    expect ann.send(Server.answers.at_yard(mill, none, :dark)).others.size == 101
  })
}

test "an account's 500th yard of a day is saved, and its 501st stays in the form" {
  set_time_limit(2m)
  play(() => {
    dee = dispatcher("Dee")
    for number in 1..=500 { _ = add_yard(dee, "Yard {number}") }
    tab = dee.open_tab("/")
    tab.click("Add a yard")
    tab.type("Name", "Mill Lane")
    tab.click("Add yard")
    expect tab.texts(css(".form-error"))
      == ["You've reached the limit of 500 yards a day. You can add more after midnight UTC."]
    expect tab.value("Name") == "Mill Lane" and dee.send(Server.yards.list()).size == 500
  })
}

test "only what's saved counts, once each, and a day ends at midnight UTC" {
  set_time_limit(2m)
  play(() => {
    ann = driver("Ann")
    mill = add_yard(ann, "Mill Lane")
    adding = posting(ann, mill, visit(:easy, 12, :dark))
    for _ in 0..3 { _ = ann.with_header("idempotency-key", "k1").send(adding) }
    early = Visit { ..visit(:easy, 12, :dark), day: time.Date { year: 2028, month: 1, day: 1 } }
    expect ann.send(posting(ann, mill, early)) fails e and e.field == "day"
    _ = ann.send(rerating(reviews_seen_by(ann)[0], :difficult))
    for _ in 0..99 { _ = ann.send(adding) }

    wait(time.Date { year: 2027, month: 3, day: 2 }.start_of_day() - Clock.now() - 5s)
    expect ann.send(adding) fails e and e.message == no_more_reviews
    wait(5s)
    expect ann.send(adding) succeeds

    move_clock(-1h)
    expect ann.send(adding) fails e and e.message == no_more_reviews
  })
}

test "calls that race for a day's last review get just the one" {
  set_time_limit(2m)
  play(() => {
    ann = driver("Ann")
    adding = posting(ann, add_yard(ann, "Mill Lane"), visit(:easy, 12, :dark))
    for _ in 0..99 { _ = ann.send(adding) }
    replies = simulate(only: [], () => tasks.map_index(3, _ => ann.post_call(adding)))
    expect replies.map(reply => reply.status()).sorted() == [200, 400, 400]
  })
}
