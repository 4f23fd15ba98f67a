// These call the server directly, as anyone could. A scene starts on 2027-03-01 at 09:00 UTC.
import calls { ExportCall }
import time
import server/scenarios { TestClient, anonymous, kill, start, wait }
import ../share/fit { visit }
import ./account { joined, signed_in }
import ./main { play }
import ./people { dispatcher, driver, invited }
import ./yards { add_yard }

with scenarios

// The call that reviews a yard, as this member sees it listed now.
pub fn posting(member: TestClient, yard_id: Str, visit: Visit) -> ExportCall<Text> {
  yard = member.send(Server.yards.one(yard_id)).details
  Server.reviews.add(visit, Listing { id: yard_id, name: yard.name, address: yard.address })
}

// Returns the review as it's then listed.
pub fn write_review(author: TestClient, yard_id: Str, visit: Visit) -> Review {
  _ = author.send(posting(author, yard_id, visit))
  copy reviews_seen_by(author)[0]
}

pub fn reviews_seen_by(member: TestClient) -> List<Review> {
  member.send(Server.reviews.newest(false, none)).reviews
}

// The call that corrects a review, from a form that opened on it as it's given here.
pub fn correcting(review: Review, corrected: Visit) -> ExportCall<Visit> {
  Server.reviews.update(review.id, Edit.of(review.visit, corrected))
}

pub fn rerating(review: Review, rating: fit.Rating) -> ExportCall<Visit> {
  correcting(review, Visit { ..review.visit, rating })
}

// Corrects it as it is now, and returns it as it's then listed.
pub fn correct(author: TestClient, id: Str, change: fn(edit Visit)) -> ignorable Review {
  review = as_listed(author, id)
  var corrected = copy review.visit
  change(edit corrected)
  _ = author.send(correcting(review, corrected))
  as_listed(author, id)
}

fn as_listed(member: TestClient, id: Str) -> Review {
  reviews_seen_by(member).first_where(it => it.id == id) else panic("not listed")
}

pub fn removal(review: Review) -> ExportCall<()> {
  Server.reviews.remove(Seen.of(Report { id: review.id, visit: review.visit }))
}

test "a driver writes, corrects and removes a review" {
  play(() => {
    ann = driver("ann")
    review = write_review(ann, add_yard(ann, "Mill Lane"), visit(:easy, 16.5, :dark))
    expect review.driver == "ann" and review.yard_name == "Mill Lane" and review.may_change

    _ = ann.send(rerating(review, :easy))
    expect reviews_seen_by(ann) == [review]
    _ = ann.send(rerating(review, :difficult))
    corrected = copy reviews_seen_by(ann)[0]
    expect corrected.is_edited and corrected.visit == visit(:difficult, 16.5, :dark)

    expect ann.send(removal(review)) fails e and e.code == "changed_elsewhere"
    ann.send(removal(corrected))
    expect reviews_seen_by(ann).is_empty()
    expect ann.send(rerating(corrected, :easy)) fails e
      and e.message == "That review has been removed."
  })
}

test "no dispatcher, admin or other driver can edit or remove a review" {
  play(() => {
    ann = driver("ann")
    review = write_review(ann, add_yard(ann, "Mill Lane"), visit(:difficult, 16.5, :dark))
    for other in [dispatcher("dee"), signed_in("admin"), driver("bo")] {
      expect not reviews_seen_by(other)[0].may_change
      expect other.send(rerating(review, :easy)) fails e and e.kind is :forbidden
      expect other.send(removal(review)) fails e and e.kind is :forbidden
    }

    expect reviews_seen_by(ann) == [review]
  })
}

test "only drivers write reviews" {
  play(() => {
    ann = driver("ann")
    adding = posting(ann, add_yard(ann, "Mill Lane"), visit(:easy, 18, :dark))
    expect anonymous().send(adding) fails e and e.kind is :signed_out
    for other in [dispatcher("dee"), signed_in("admin"), joined("mal")] {
      expect other.send(adding) fails e
        and e.message == "Only drivers can write, edit or remove reviews."
    }
  })
}

test "a driver who becomes a dispatcher can no longer change their reviews" {
  play(() => {
    (ann, ann_id) = invited("ann")
    review = write_review(ann, add_yard(ann, "Mill Lane"), visit(:difficult, 16.5, :dark))
    signed_in("admin").send(Server.people.set_role(ann_id, :dispatcher))
    expect not reviews_seen_by(ann)[0].may_change
    expect ann.send(removal(review)) fails e and e.kind is :forbidden
  })
}

test "a visit can't be dated later than today is anywhere" {
  play(() => {
    ann = driver("ann")
    mill = add_yard(ann, "Mill Lane")
    review = write_review(ann, mill, visit(:easy, 12, :dark))
    tomorrow = Visit { ..review.visit, day: time.Date { year: 2027, month: 3, day: 2 } }
    expect ann.send(posting(ann, mill, tomorrow)) fails e and e.field == "day"
    expect ann.send(correcting(review, tomorrow)) fails e and e.field == "day"
    wait(1h)
    _ = ann.send(posting(ann, mill, tomorrow))
  })
}

test "a visit can't be dated before 2000" {
  play(() => {
    ann = driver("ann")
    mill = add_yard(ann, "Mill Lane")
    review = write_review(ann, mill, visit(:easy, 12, :dark))
    (text, is_accepted) = each(("0027-01-05", false), ("1999-12-31", false), ("2000-01-01", true))
    dated = Visit { ..review.visit, day: time.Date.parse(text) else panic("that's a date") }
    if is_accepted {
      _ = (ann.send(posting(ann, mill, dated)), ann.send(correcting(review, dated)))
      expect reviews_seen_by(ann).map(it => it.visit) == [dated, dated]
    } else {
      expect ann.send(posting(ann, mill, dated)) fails e and e.field == "day"
      expect ann.send(correcting(review, dated)) fails e and e.field == "day"
    }
  })
}

test "a review is saved once, even if it's sent again after the server is killed" {
  play(() => {
    ann = driver("ann")
    adding = posting(ann, add_yard(ann, "Mill Lane"), visit(:easy, 12, :dark))
    _ = ann.with_header("idempotency-key", "k1").send(adding)
    kill()
    start([])
    _ = ann.with_header("idempotency-key", "k1").send(adding)
    expect reviews_seen_by(ann).size == 1
  })
}
