// Where a driver writes a review, usually on a phone.
import editing { Draft }
import json
import locale
import router
import widgets/combobox { Option }
import widgets/toasts
import ../../share/fit { Visit }
import ../../share/listing { Listing }
import ../../src/account
import ../../src/reviews
import ../../src/yards { Yard }
import ./layout { Shell }
import ./visit_fields { VisitFields }
import ./yard_forms { NewYardDialog, has_every_word }

// `yard` is the id of the one to start with.
view NewReviewScreen(edit yard: Text = "") at "/review" in Shell {
  live me = await Server.account.me()
  live listed = await Server.yards.list()
  var is_adding_yard = false

  <title>"Review a yard"</title>
  <div class="stack one-form">
    <h1>"Review a yard"</h1>
    if @me.may.has(:review) {
      <NewReviewForm
        listed={@listed}
        first_id={@yard}
        on.unlisted={(@yard, @is_adding_yard) = ("", true)}
      />
    } else {
      <p class="empty">"Only drivers can write reviews."</p>
    }
  </div>
  if @is_adding_yard {
    <NewYardDialog
      on.close={@is_adding_yard = false}
      on.chosen={
        @yard = value
        @is_adding_yard = false
      }
    />
  }
}

view NewReviewForm(listed: [Yard], first_id: Str, on.unlisted) {
  var today = locale.local_date(Clock.now())
  var draft = Draft<Visit>.blank().preset((edit new) => if @today is some(day) { new.day.set(day) })

  fn post(visit: Visit, yard: Text) {
    chosen = json.try_decode<Listing>(yard) else panic("every option's value is a Listing")
    yard_id = await Server.reviews.add(visit, chosen)
    router.replace("/yards/{yard_id}")
    toasts.show("Thanks. Your review counts from now.", kind: :success)
  }

  <form edits={edit @draft} key={1} on.submit={await post(form)}>
    <div>
      <YardSelect listed={listed} first_id={first_id} key={first_id}/>
      <button type="button" class="link small" on.click={on.unlisted()}>"It isn't listed"</button>
    </div>
    <VisitFields visit={edit @draft}/>
    <button class="primary">"Post review"</button>
  </form>
}

const most_options = 50

view YardSelect(listed: [Yard], first_id: Str) {
  // This is a var so that a rename can't change the driver's choice unnoticed.
  var first = listed.first_where(yard => yard.id == first_id).map(as_option)
  var typed = ""
  live options = listed.map(as_option).filter(option => has_every_word(option.label, @typed))

  <label>
    "Yard"
    <combobox.SearchableSelect
      name="yard"
      options={@options[..min(@options.size, most_options)]}
      initial={@first}
      not_an_option="Choose a yard from the list."
      placeholder="Type its name or town"
      required
      on.search={@typed = value}
    />
  </label>
}

// The value has all that the label shows, so the form sends what the driver saw as they chose.
fn as_option(yard: Yard) -> Option {
  shown = Listing { id: yard.id, name: yard.details.name, address: yard.details.address }
  Option { value: json.encode(shown), label: shown.label() }
}
