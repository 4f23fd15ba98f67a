// Where the office plans a run, or edits one. Each screen has its own <form>, since one for both
// would need a draft of an optional, and couldn't open the drafts that are on people's devices.
// A claim in app.stet sees that neither forgets to check for an unadded drop.
import drafts
import editing { Draft }
import router
import ../../share/plan { Plan }
import ../../src/account { Me }
import ../../src/fleet { Tanker }
import ../../src/runs { Driver }
import ../../src/yards
import ./drop_fields { DropFields, TheirDrops, unadded_drop }
import ./fleet_views { TankerChips }
import ./layout { Field, Shell }

view NewRunScreen() at "/runs/new" in Shell {
  live me = await Server.account.me()
  live listed = await Server.yards.list()
  live tankers = await Server.fleet.list()
  live drivers = await Server.runs.drivers()
  var draft = Draft<Plan>.blank()
  live unadded = unadded_drop("new")

  <title>"Plan a run"</title>
  <ForPlanners me={@me} heading="Plan a run">
    <form
      edits={edit @draft}
      key={1}
      on.submit={
        @unadded.check_is_blank()
        id = await Server.runs.add(form)
        form.reset()
        router.replace("/runs/{id}")
      }
    >
      <div class="unsent"><drafts.Autosave name="run"/></div>
      <PlanFields plan={edit @draft} tankers={@tankers} drivers={@drivers}/>
      <DropFields drops={edit @draft.drops} unadded={@unadded} listed={@listed}/>
      <Buttons on.cancel={router.push("/runs")}/>
    </form>
  </ForPlanners>
}

view EditRunScreen(id: Text) at "/runs/{id}/edit" in Shell {
  live me = await Server.account.me()
  live run = await Server.runs.one(id)
  live listed = await Server.yards.list()
  live tankers = await Server.fleet.list()
  live drivers = await Server.runs.drivers()
  var draft = Draft.of(@run.plan)
  live unadded = unadded_drop(id)

  <title>"Edit {@run.plan.name}"</title>
  <ForPlanners me={@me} heading="Edit this run">
    <form
      edits={edit @draft}
      key={id}
      on.submit={
        @unadded.check_is_blank()
        await Server.runs.update(id, form)
        router.return_to("/runs/{id}")
      }
    >
      <div class="unsent"><drafts.Autosave name="run"/></div>
      <PlanFields plan={edit @draft} tankers={@tankers} drivers={@drivers}/>
      <DropFields drops={edit @draft.drops} unadded={@unadded} listed={@listed}/>
      <TheirDrops saved={@run.plan.drops} entered={@draft.drops.value()} listed={@listed}/>
      <p class="muted">"Changing its length or drops makes it \"Not approved\"."</p>
      <Buttons on.cancel={router.return_to("/runs/{id}")}/>
    </form>
  </ForPlanners>
}

view ForPlanners(me: Me, heading: Str, children: view()) {
  <div class="stack one-form">
    <h1>{heading}</h1>
    if me.may.has(:plan_runs) { children() } else { <OnlyForPlanners/> }
  </div>
}

pub view OnlyForPlanners() {
  <p class="empty">"Only dispatchers and admins can plan or edit a run."</p>
}

view Buttons(on.cancel) {
  <footer>
    <button
      type="button"
      on.click={
        form.reset()
        on.cancel()
      }
    >
      "Cancel"
    </button>
    <button class="primary">"Save run"</button>
  </footer>
}

// All but its drops.
view PlanFields(edit plan: Draft<Plan>, tankers: [Tanker], drivers: [Driver]) {
  <Field label="Name" value={edit @plan.name} required autocomplete="off"/>
  <Field
    label="Date"
    type="date"
    value={edit @plan.day}
    min="2000-01-01"
    max="2099-12-31"
    required
  />
  if not tankers.is_empty() {
    <fieldset>
      <legend>"Tanker"</legend>
      <TankerChips
        tankers={tankers}
        chosen={@plan.length.value()}
        on.pick={@plan.length.set(value)}
      />
    </fieldset>
  }
  <Field label="Length in meters" inputmode="decimal" value={edit @plan.length} required/>
  <label>
    "Driver"
    <select value={edit @plan.driver_id}>
      <option value="">"No driver"</option>
      if @plan.driver_id.value() is some(id) and not drivers.any(driver => driver.id == id) {
        <option value={id}>"A driver who is no longer available"</option>
      }
      // Two people may have the same name.
      for driver in drivers.sorted_by(it => it.name) {
        is_shared = drivers.count(other => other.name == driver.name) > 1
        <option value={driver.id}>
          if is_shared { "{driver.name} ({driver.email})" } else { "{driver.name}" }
        </option>
      }
    </select>
  </label>
}
