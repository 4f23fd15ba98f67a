// Where a driver writes a review, usually on a phone.
import drafts
import editing { Draft }
import json
import locale
import router
import time
import widgets/combobox { Option }
import widgets/toasts
import ../../share/fit { Length, Light, Visit }
import ../../share/listing { Listing }
import ../../src/account
import ../../src/reviews
import ../../src/yards { Yard }
import ./layout { Shell }
import ./visit_fields { VisitFields }
import ./yard_forms { NewYardDialog }
import ./yard_search { as_listing, yards_to_offer }

// `yard` is the id of the one to start with. A drop gives the rest too, and its run's id to go back
// to.
view NewReviewScreen(
  yard: Text = "",
  length: Length? = none,
  light: Light? = none,
  day: time.Date? = none,
  run: Text? = none,
) at "/review" in Shell {
  live me = await Server.account.me()
  live listed = await Server.yards.list()

  <title>"Review a yard"</title>
  <div class="stack one-form">
    <h1>"Review a yard"</h1>
    if @me.may.has(:review) {
      start = Start { yard_id: yard, length, light, day }
      <NewReviewForm listed={@listed} start={start} run_id={run} key={start}/>
    } else {
      <p class="empty">"Only drivers can write reviews."</p>
    }
  </div>
}

// `yard` is a Listing as JSON, so that the form keeps and sends what the driver saw as they chose.
data Entry { yard: Text?, visit: Visit }

// What the form opens with. That's never a rating.
data Start { yard_id: Text, length: Length?, light: Light?, day: time.Date? }

view NewReviewForm(listed: [Yard], start: Start, run_id: Text?) {
  var today = locale.local_date(Clock.now())

  // This is a var so that a rename can't change the driver's choice unnoticed.
  var first_yard = listed.first_where(yard => yard.id == start.yard_id).map(as_listing)
  var draft = Draft<Entry>.blank().preset((edit new) => {
    if @first_yard is some(first) { new.yard.set(json.encode(first)) }
    if start.length is some(length) { new.visit.length.set(length) }
    if start.light is some(light) { new.visit.light.set(light) }
    if (start.day else @today) is some(day) { new.visit.day.set(day) }
  })

  var is_adding_yard = false

  // Returns the yard's id.
  fn post(entry: Entry) -> Text {
    chosen = entry.yard else panic("the field is required")
    await Server.reviews.add(entry.visit, read_choice(chosen))
  }

  <form
    edits={edit @draft}
    key={1}
    on.submit={
      yard_id = await post(form)
      form.reset()
      if run_id is some(id) {
        router.return_to("/runs/{id}")
      } else {
        router.replace("/yards/{yard_id}")
      }
      toasts.show("Thanks. Your review counts from now.", kind: :success)
    }
  >
    <div class="unsent"><drafts.Autosave name="review"/></div>
    <div>
      // The key clears any words that were typed in looking for a yard that isn't listed.
      <YardSelect listed={listed} choice={edit @draft.yard} key={@is_adding_yard}/>
      <button
        type="button"
        class="link small"
        on.click={
          @draft.yard.set(none)
          @is_adding_yard = true
        }
      >
        "It isn't listed"
      </button>
    </div>
    <VisitFields visit={edit @draft.visit}/>
    <button class="primary">"Post review"</button>
  </form>
  if @is_adding_yard {
    <NewYardDialog
      on.close={@is_adding_yard = false}
      on.chosen={
        @draft.yard.set(json.encode(value))
        @is_adding_yard = false
      }
    />
  }
}

view YardSelect(listed: [Yard], edit choice: Draft<Text?>) {
  var typed = ""
  live matches = yards_to_offer(listed, @typed)

  <label>
    "Yard"
    <combobox.SelectField
      value={edit @choice}
      options={@matches.map(as_option)}
      saved={@choice.value().map(chosen => as_option(read_choice(chosen)))}
      not_an_option="Choose a yard from the list."
      placeholder="Type its name or town"
      required
      on.search={@typed = value}
    />
  </label>
}

fn as_option(shown: Listing) -> Option {
  Option { value: json.encode(shown), label: shown.label() }
}

fn read_choice(choice: Str) -> Listing {
  json.try_decode<Listing>(choice) else panic("every option's value is a Listing")
}
