// Where the office repeats a run weekly.
import calls
import drafts
import editing { Draft }
import locale
import router
import widgets/toasts
import ../../share/weekly { Weekly, out_of_range }
import ../../src/account
import ../../src/run_answers { RunReport }
import ../../src/runs { Run }
import ./layout { Field, Shell }
import ./run_forms { OnlyForPlanners }
import ./run_views { Particulars }

view RepeatScreen(id: Text) at "/runs/{id}/repeat" in Shell {
  live me = await Server.account.me()
  live drivers = await Server.runs.drivers()

  // If this were awaited, deleting the run would take the form away, with what was entered.
  live latest = Server.run_answers.one(id)
  live shown = calls.keep_previous(@latest)

  <title>"Repeat weekly"</title>
  <div class="stack one-form">
    if not @me.may.has(:plan_runs) {
      <OnlyForPlanners/>
    } else if @shown.value is some(report) {
      <hgroup>
        <h1>"Repeat {report.line.name} weekly"</h1>
        <Particulars line={report.line} drivers={@drivers}/>
      </hgroup>
      <ol class="copied">
        for position, drop in report.drops key position {
          <li class="written">"{drop.yard_name} {drop.light.phrase()}"</li>
        }
      </ol>
      <RepeatForm run={Run { id, plan: report.plan }} key={id}/>
    } else if @latest.failure is some(refusal) {
      <p class="empty">{refusal.message}</p>
    }
  </div>
}

view RepeatForm(run: Run) {
  live decision = calls.deciding_on(run)

  // This is a var so that someone else's edit can't move the dates unnoticed.
  var at_first = run.plan
  var draft = Draft<Weekly>.blank().preset((edit new) => {
    new.first_day.set(@at_first.day.plus_days(7) else panic("a run is dated before 2100"))
    new.weeks.set(1)
  })

  <form
    edits={edit @draft}
    key={run.id}
    on.submit={
      copies = await Server.runs.repeat(@decision.seen, form)
      form.reset()
      router.replace("/runs")
      toasts.show("{copies.size.with_noun("run was", "runs were")} planned.", kind: :success)
    }
  >
    <div class="unsent"><drafts.Autosave name="repeat"/></div>
    <Field label="First date" type="date" value={edit @draft.first_day} required/>
    <Field label="Weeks" inputmode="numeric" value={edit @draft.weeks} required autocomplete="off"/>
    <div role="status">
      if @draft.value() is some(weekly) { <Dates weekly={weekly}/> }
    </div>
    if run.plan != @at_first {
      <p class="alert warning">"This run has changed. It's shown above as it is now."</p>
    }
    <footer>
      <button
        type="button"
        on.click={
          form.reset()
          router.return_to("/runs/{run.id}")
        }
      >
        "Cancel"
      </button>
      <button class="primary">"Repeat"</button>
    </footer>
  </form>
}

view Dates(weekly: Weekly) {
  if weekly.days() is some(days) {
    <p>"A copy will be planned for:"</p>
    <ul class="dates">
      for day in days { <li>"{locale.date(day)}"</li> }
    </ul>
  } else {
    <p class="alert warning">{out_of_range}</p>
  }
}
