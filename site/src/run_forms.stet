// Where the office plans a run, or edits one.
import drafts
import editing { Draft }
import router
import ../../share/plan { Plan }
import ../../src/account
import ../../src/fleet { Tanker }
import ../../src/runs { Driver }
import ../../src/yards { Yard }
import ./drop_fields { DropFields, unadded_drop, yard_name }
import ./fleet_views { TankerChips }
import ./layout { Field, Shell }

view NewRunScreen() at "/runs/new" in Shell {
  live me = await Server.account.me()
  live listed = await Server.yards.list()
  live tankers = await Server.fleet.list()
  live drivers = await Server.runs.drivers()
  var draft = Draft<Plan>.blank()
  live unadded = unadded_drop("new")

  <title>"Plan a run"</title>
  <div class="stack one-form">
    <h1>"Plan a run"</h1>
    if @me.may.has(:plan_runs) {
      <form
        edits={edit @draft}
        key={1}
        on.submit={
          @unadded.check_is_blank()
          id = await Server.runs.add(form)
          form.reset()
          router.replace("/runs/{id}")
        }
      >
        <div class="unsent"><drafts.Autosave name="run"/></div>
        <PlanFields
          plan={edit @draft}
          unadded={@unadded}
          listed={@listed}
          tankers={@tankers}
          drivers={@drivers}
        />
        <footer>
          <button
            type="button"
            on.click={
              form.reset()
              router.push("/runs")
            }
          >
            "Cancel"
          </button>
          <button class="primary">"Save run"</button>
        </footer>
      </form>
    } else {
      <OnlyForPlanners/>
    }
  </div>
}

view EditRunScreen(id: Text) at "/runs/{id}/edit" in Shell {
  live me = await Server.account.me()
  live run = await Server.runs.one(id)
  live listed = await Server.yards.list()
  live tankers = await Server.fleet.list()
  live drivers = await Server.runs.drivers()
  var draft = Draft.of(@run.plan)
  live unadded = unadded_drop(id)
  var first_drops = @run.plan.drops

  <title>"Edit {@run.plan.name}"</title>
  <div class="stack one-form">
    <h1>"Edit this run"</h1>
    if @me.may.has(:plan_runs) {
      <form
        edits={edit @draft}
        key={id}
        on.submit={
          @unadded.check_is_blank()
          await Server.runs.update(id, form)
          router.return_to("/runs/{id}")
        }
      >
        <div class="unsent"><drafts.Autosave name="run"/></div>
        <PlanFields
          plan={edit @draft}
          unadded={@unadded}
          listed={@listed}
          tankers={@tankers}
          drivers={@drivers}
        />
        // The form asks whose drops to keep, but doesn't show the other person's. Only it knows
        // when it's asking, so style.css shows these then, and also if they've changed on this
        // screen.
        theirs = @run.plan.drops.map(it => "{yard_name(@listed, it.yard_id)} {it.light.phrase()}")
        is_news = @run.plan.drops != @first_drops and @run.plan.drops != @draft.drops.value()
        <p class="alert warning written theirs" class.is-news={is_news}>
          "Someone else has saved these drops: {theirs.join(", ")}."
        </p>
        <p class="muted">"Changing its length or drops makes it \"Not approved\"."</p>
        <footer>
          <button
            type="button"
            on.click={
              form.reset()
              router.return_to("/runs/{id}")
            }
          >
            "Cancel"
          </button>
          <button class="primary">"Save run"</button>
        </footer>
      </form>
    } else {
      <OnlyForPlanners/>
    }
  </div>
}

pub view OnlyForPlanners() {
  <p class="empty">"Only dispatchers and admins can plan or edit a run."</p>
}

view PlanFields(
  edit plan: Draft<Plan>,
  unadded: unadded_drop,
  listed: [Yard],
  tankers: [Tanker],
  drivers: [Driver],
) {
  <Field label="Name" value={edit @plan.name} required autocomplete="off"/>
  <Field
    label="Date"
    type="date"
    value={edit @plan.day}
    min="2000-01-01"
    max="2099-12-31"
    required
  />
  if not tankers.is_empty() {
    <fieldset>
      <legend>"Tanker"</legend>
      <TankerChips
        tankers={tankers}
        chosen={@plan.length.value()}
        on.pick={@plan.length.set(value)}
      />
    </fieldset>
  }
  <Field label="Length in meters" inputmode="decimal" value={edit @plan.length} required/>
  <label>
    "Driver"
    <select value={edit @plan.driver_id}>
      <option value="">"No driver"</option>
      if @plan.driver_id.value() is some(id) and not drivers.any(driver => driver.id == id) {
        <option value={id}>"A driver who is no longer available"</option>
      }
      // Two people may have the same name.
      for driver in drivers.sorted_by(it => it.name) {
        is_shared = drivers.count(other => other.name == driver.name) > 1
        <option value={driver.id}>
          if is_shared { "{driver.name} ({driver.email})" } else { "{driver.name}" }
        </option>
      }
    </select>
  </label>
  <DropFields drops={edit @plan.drops} unadded={unadded} listed={listed}/>
}
