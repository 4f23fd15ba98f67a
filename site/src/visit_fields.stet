// What a driver fills in, to write a review or to correct one.
import editing { Draft }
import ../../share/fit { Light, Rating, Visit, in_meters }
import ../../src/fleet
import ./badges { LightIcon, VerdictIcon, as_verdict, light_label, verdict_label }
import ./calendar { calendar }
import ./fleet_views { TankerChips }
import ./layout { Field }

// Few tankers are longer than this, but many are longer than this many feet.
const longest_usual_length: fit.Length = 26

// Neither choice has a default, since one that nobody noticed would be a false review.
// `set_aside` is the visit that's being corrected, if an admin has set that aside.
pub view VisitFields(edit visit: Draft<Visit>, set_aside: Visit? = none) {
  live reader = calendar()
  live tankers = Server.fleet.list()

  if @tankers is some(fleet_tankers) and not fleet_tankers.is_empty() {
    <fieldset>
      <legend>"Which tanker were you in?"</legend>
      <TankerChips
        tankers={fleet_tankers}
        chosen={@visit.length.value()}
        on.pick={@visit.length.set(value)}
      />
    </fieldset>
  }
  <div class="pair">
    <Field label="Length in meters" inputmode="decimal" value={edit @visit.length} required/>
    <Field
      label="Date of visit"
      type="date"
      value={edit @visit.day}
      min={fit.earliest_day}
      max={@reader.today}
      required
    />
  </div>
  if @visit.length.value() is some(length) and length > longest_usual_length {
    <p class="alert warning">
      "That's a very long tanker. Check that it's in meters, and not feet."
    </p>
  }
  <fieldset class="tiles">
    <legend>"How was the light?"</legend>
    for light in Light.all {
      <label>
        <input type="radio" value={light} checked={edit @visit.light}/>
        <LightIcon light={light}/>{light_label(light)}
      </label>
    }
  </fieldset>
  <fieldset class="tiles">
    <legend>"How was it to maneuver?"</legend>
    for rating in Rating.all {
      <label class="is-{rating.name}">
        <input type="radio" value={rating} checked={edit @visit.rating}/>
        <VerdictIcon verdict={as_verdict(rating)}/>{verdict_label(as_verdict(rating))}
      </label>
    }
  </fieldset>
  <label>
    "What should the next driver know?"
    <textarea value={edit @visit.note} placeholder="Optional"></textarea>
  </label>
  <div role="status">
    if @visit.value() is some(whole) {
      if set_aside is some(saved) and whole.finds_the_same(saved) {
        <p class="reach is-unknown">
          "This stays set aside unless you change its length, light or rating."
        </p>
      } else {
        <p class="reach is-{whole.rating.name}">{reach(whole)}</p>
      }
    }
  </div>
}

// Says which trips a visit will speak for.
fn reach(visit: Visit) -> Text {
  length = in_meters(visit.length)
  match (visit.rating, visit.light) {
    (:easy, :daylight) => "This vouches for tankers up to {length}, in daylight only."
    (:easy, :dark) => "This vouches for tankers up to {length}, by day or night."
    (:difficult, :daylight) => "This warns tankers of {length} or longer, by day or night."
    (:difficult, :dark) => "This warns tankers of {length} or longer, in the dark only."
  }
}
