// Plays generated additions, renames and reviews on the real server, and compares who may have each
// name with a plain model. The model is written from NOTES.md: each review lists every name that
// its yard has had since it was written.
import calls { Edit, Seen }
import server/scenarios { TestClient, kill, start }
import ../share/fit { Rating, visit }
import ../share/taken_name { held_by }
import ./main { play }
import ./people { dispatcher, driver }
import ./reviews { Review, removal, rerating, reviews_seen_by, write_review }
import ./state { YardName }
import ./yards { Details, add_yard }

with scenarios

table Name | spellings: List<YardName> {
  kiln     | ["Kiln Road", "kilnroad"]
  mill     | ["Mill", "MILL"]
  ash      | ["Ash", "A s h"]
  quay     | ["Quay", "quay "]
}

// Each `pick` chooses among the yards or the reviews that there are.
type Step =
  | add(Name, is_respelled: Bool)
  | rename(pick: u8, Name, is_respelled: Bool)
  | remove_yard(pick: u8)
  | write(pick: u8, Rating)
  | correct(pick: u8)
  | remove_review(pick: u8)
  | crash

type Steps = List<Step> where it.size <= 16

data Place { id: Text, name: Name }
data Entry { review: Review, names: List<Name> }
data Model { places: List<Place>, entries: List<Entry> }

fn Model.place(self, pick: u8) -> Place? {
  if @places.is_empty() { none } else { @places[pick % @places.size] }
}

fn Model.holders(self, name: Name) -> List<Text> {
  @places.filter(it => it.name == name).map(it => it.id)
    + @entries.filter(it => it.names.has(name)).map(it => it.review.yard_id)
}

// Adds a yard if there's no `id`, and otherwise renames it.
fn Model.give(edit self, office: TestClient, id: Text?, name: Name, is_respelled: Bool) {
  others = @holders(name).filter(holder => holder != id)
  given = save(office, id, Details { name: name.spellings[Int(is_respelled)] }) catch refusal {
    expect others.any(holder => refusal.code == "{held_by}{holder}")
    return
  }

  expect others.is_empty()
  @places.retain(it => it.id != given)
  @places.push(Place { id: given, name })
  for edit entry in @entries {
    if entry.review.yard_id == given { entry.names.push(name) }
  }
}

fn save(office: TestClient, edited_id: Text?, details: Details) -> Text {
  id = edited_id else return office.send(Server.yards.add(details))
  was = office.send(Server.yards.one(id)).details
  _ = office.send(Server.yards.update(id, Edit.of(was, details)))
  id
}

test "a name is refused just if another yard has it, or has had it since one of its reviews" (
  steps: Steps,
) {
  set_time_limit(5m)
  play(() => {
    (dee, bo) = (dispatcher("dee"), driver("bo"))
    var model = Model { places: [], entries: [] }

    // It starts with a review, and ends by asking for every name.
    opening = [Step.add(:kiln, false), Step.write(0, :difficult)]
    for step in opening + steps + Name.all.map(name => Step.add(name, false)) {
      match step {
        :add(name, is_respelled) => model.give(dee, none, name, is_respelled)
        :rename(pick, name, is_respelled) => {
          place = model.place(pick) else continue
          model.give(dee, place.id, name, is_respelled)
        }
        :remove_yard(pick) => {
          place = model.place(pick) else continue
          if model.entries.any(it => it.review.yard_id == place.id) { continue }
          dee.send(Server.yards.remove(Seen.of(dee.send(Server.yards.one(place.id)))))
          model.places.retain(it => it.id != place.id)
        }
        :write(pick, rating) => {
          place = model.place(pick) else continue
          review = write_review(bo, place.id, visit(rating, 12, :dark))
          model.entries.push(Entry { review, names: [place.name] })
        }
        :correct(pick) => if not model.entries.is_empty() {
          edit review = model.entries[pick % model.entries.size].review
          review.visit = bo.send(rerating(review, :easy))
        }
        :remove_review(pick) => if not model.entries.is_empty() {
          bo.send(removal(model.entries.remove(pick % model.entries.size).review))
        }
        :crash => {
          kill()
          start([])
        }
      }
    }
  })
}
