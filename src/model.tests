// Plays generated steps on the real server and on a plain list of reviews, and compares the two.
// The proofs stop at the store, the accounts and the wire, and this goes through all three. The
// model is written from NOTES.md, so don't have it call share/fit.stet's rule.
import calls { Edit }
import server/scenarios { TestClient, kill, start }
import ../share/fit { Length, Light, Rating, Trip, Verdict, Visit, visit }
import ./account { signed_in }
import ./main { play }
import ./moderation { Standing }
import ./people { invited }
import ./reviews { Review, posting, reviews_seen_by }
import ./yards { add_yard }
import ./answers
import ./roles

type Person = ann | bo
type Place = mill | ash

// With so few lengths, reviews often tie, or miss each other by a centimeter.
table Rig | length: Length {
  short   | 12
  longer  | 12.01
  long    | 18
}

data Made { rating: Rating, rig: Rig, light: Light, has_note: Bool }

// A correction or a removal is of any review, and so often of someone else's.
type Step =
  | write(Person, Place, Made)
  | correct(Person, pick: u8, Made)
  | remove(Person, pick: u8)
  | set_aside(pick: u8)
  | restore(pick: u8)
  | switch_role(Person)
  | crash

type Steps = List<Step> where it.size <= 12

data Entry {
  id: Text,
  person: Person,
  place: Place,
  visit: Visit,
  is_edited: Bool = false,
  set_aside: Text? = none,
}

fn Entry.seen(self) -> calls.Seen<Standing> {
  calls.Seen.of(Standing { id: @id, visit: @visit, set_aside: @set_aside })
}

fn Made.to_visit(self) -> Visit {
  visit(@rating, @rig.length, @light, note: if @has_note { "Tight" } else { "" })
}

fn applies(entry: Entry, trip: Trip) -> Bool {
  made = entry.visit
  if entry.set_aside is not none { return false }
  if made.rating is :easy {
    trip.length <= made.length and (made.light is :dark or trip.light is :daylight)
  } else {
    trip.length >= made.length and (made.light is :daylight or trip.light is :dark)
  }
}

fn verdict_of(behind: [Entry]) -> Verdict {
  easy = behind.count(entry => entry.visit.rating is :easy)
  if behind.is_empty() { return :unknown }
  if easy == behind.size { :easy } else if easy == 0 { :difficult } else { :disputed }
}

// Every visit is on the same day, so the server lists the last one that was written first.
fn expect_same(shown: [Review], entries: [Entry]) {
  expect shown.map(it => (it.id, it.driver, it.visit, it.is_edited, it.set_aside))
    == entries.reversed()
      .map(it => (it.id, Text(it.person.name), it.visit, it.is_edited, it.set_aside))
}

fn expect_answers(office: TestClient, yard_id: Str, entries: [Entry]) {
  line = office.send(Server.answers.everywhere()).filter(it => it.id == yard_id)
  expect line.map(it => it.review_count) == [entries.size]
  for rig in Rig.all {
    for light in Light.all {
      trip = Trip { length: rig.length, light }
      behind = entries.filter(entry => applies(entry, trip))
      report = office.send(Server.answers.at_yard(yard_id, rig.length, light))
      expect report.answer?.trip == trip and report.answer?.verdict == verdict_of(behind)
      expect line[0].outlook.verdict(trip) == verdict_of(behind)
      expect_same(report.answer?.behind else [], behind)
      expect_same(report.others, entries.filter(entry => not applies(entry, trip)))
    }
  }
}

// The call's answer has to be yes if it's allowed, and otherwise that it's forbidden.
fn expect_outcome(reply: scenarios.Reply, is_allowed: Bool) {
  expect reply.status() == if is_allowed { 200 } else { 403 }
}

test "the server agrees with a plain list of reviews" (first: [(Place, Made); 2], steps: Steps)
    with scenarios {
  set_time_limit(5m)
  play(() => {
    admin = signed_in("admin")
    accounts = Person.all.map(person => invited(person.name))
    yard_ids = Place.all.map(place => add_yard(admin, if place is :mill { "Mill" } else { "Ash" }))
    var entries = List<Entry>(), is_driver = [true, true]

    // Each person starts with a review, so that there's something to correct or remove.
    opening =
      Person.all.map(person => Step.write(person, first[Int(person)].0, first[Int(person)].1))
    for step in opening + steps {
      match step {
        :write(person, place, made) => {
          adding = posting(admin, yard_ids[Int(place)], made.to_visit())
          expect_outcome(accounts[Int(person)].0.post_call(adding), is_driver[Int(person)])
          if is_driver[Int(person)] {
            entries.push(Entry {
              id: reviews_seen_by(admin)[0].id,
              person,
              place,
              visit: made.to_visit(),
            })
          }
        }
        :correct(person, pick, made) => if not entries.is_empty() {
          edit entry = entries[pick % entries.size]
          is_allowed = is_driver[Int(person)] and entry.person == person
          correcting = Server.reviews.update(entry.id, Edit.of(entry.visit, made.to_visit()))
          expect_outcome(accounts[Int(person)].0.post_call(correcting), is_allowed)
          if is_allowed and entry.visit != made.to_visit() {
            was = (entry.visit.length, entry.visit.light, entry.visit.rating)
            if was != (made.rig.length, made.light, made.rating) { entry.set_aside = none }
            entry.visit = made.to_visit()
            entry.is_edited = true
          }
        }
        :remove(person, pick) => if not entries.is_empty() {
          at = pick % entries.size
          is_allowed = is_driver[Int(person)] and entries[at].person == person
          seen = calls.Seen.of(reviews.Report { id: entries[at].id, visit: entries[at].visit })
          expect_outcome(accounts[Int(person)].0.post_call(Server.reviews.remove(seen)), is_allowed)
          if is_allowed { entries.remove(at) }
        }
        :set_aside(pick) => if not entries.is_empty() {
          edit entry = entries[pick % entries.size]
          reply = admin.post_call(Server.moderation.set_aside(entry.seen(), "Feet"))
          expect reply.status() == if entry.visit.rating is :easy { 200 } else { 400 }
          if entry.visit.rating is :easy { entry.set_aside = "Feet" }
        }
        :restore(pick) => if not entries.is_empty() {
          edit entry = entries[pick % entries.size]
          admin.send(Server.moderation.restore(entry.seen()))
          entry.set_aside = none
        }
        :switch_role(person) => {
          is_driver[Int(person)] = not is_driver[Int(person)]
          role: roles.Role = if is_driver[Int(person)] { :driver } else { :dispatcher }
          admin.send(Server.people.set_role(accounts[Int(person)].1, role))
        }
        :crash => {
          kill()
          start([])
        }
      }

      expect_same(reviews_seen_by(admin), entries)
    }

    for place in Place.all {
      expect_answers(admin, yard_ids[Int(place)], entries.filter(entry => entry.place == place))
    }
  })
}
