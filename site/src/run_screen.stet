// One run: its answer, its approval and its drops.
import calls
import icons { Icon }
import router
import widgets/dialog
import widgets/toasts
import ../../share/fit { in_meters }
import ../../src/account
import ../../src/fleet { Tanker }
import ../../src/run_answers { DropAnswer, Line }
import ../../src/runs { Run }
import ./badges { VerdictIcon, verdict_label }
import ./calendar { calendar }
import ./layout { Shell }
import ./run_views { ApprovalStatus, DropRow, Particulars }

view RunScreen(id: Text) at "/runs/{id}" in Shell {
  live me = await Server.account.me()
  live report = await Server.run_answers.one(id)
  live drivers = await Server.runs.drivers()
  live line = @report.line
  live reader = calendar()
  live has_begun = @reader.today is some(today) and today >= @line.day

  <title>{@line.name}</title>
  <div class="stack feed">
    <header class="row">
      <hgroup>
        <a class="back" href="/runs"><Icon name={icons.chevron_left}/>"All runs"</a>
        <h1>{@line.name}</h1>
        <Particulars line={@line} drivers={@drivers}/>
      </hgroup>
      if @me.may.has(:plan_runs) { <PlannerButtons run={Run { id, plan: @report.plan }}/> }
    </header>
    <RunAnswer line={@line} tankers={@report.tankers}/>
    <div class="card row">
      <ApprovalStatus status={@line.status}/>
      if @me.may.has(:plan_runs) and @line.status is not :approved(_, _) {
        <a class="button primary end" href="/runs/{id}/approve">"Approve…"</a>
      }
    </div>
    <h2>"Drops"</h2>
    <ol class="drops">
      for position, drop in @report.drops key position {
        <DropRow drop={drop} length={@line.length}>
          if @me.may.has(:review) and (@has_begun or drop.is_reviewed) {
            <div class="row">
              if drop.is_reviewed {
                <span class="badge"><Icon name={icons.check}/>"Reviewed"</span>
              }
              if @has_begun {
                <ReviewLink line={@line} drop={drop} number={position + 1}/>
              }
            </div>
          }
        </DropRow>
      }
    </ol>
  </div>
}

view ReviewLink(line: Line, drop: DropAnswer, number: Int) {
  <a
    class="button small end"
    href="/review?yard={drop.yard_id}&length={line.length}&light={drop.light.name}&day={line.day}&run={line.id}"
  >
    "Review drop {number}"
  </a>
}

view PlannerButtons(run: Run) {
  live decision = calls.deciding_on(run)

  action delete() {
    skip if running

    if await dialog.confirm("Delete {run.plan.name}?", accept: "Delete", is_destructive: true) {
      await Server.runs.remove(@decision.seen)
      router.replace("/runs")
      toasts.show("The run has been deleted.")
    }
  }

  <div class="row end">
    <a class="button" href="/runs/{run.id}/edit"><Icon name={icons.pencil}/>"Edit run"</a>
    <a class="button" href="/runs/{run.id}/repeat"><Icon name={icons.repeat}/>"Repeat weekly"</a>
    <button class="ghost danger" on.click={delete()}>"Delete run"</button>
  </div>
}

pub view RunAnswer(line: Line, tankers: [Tanker]) {
  <div class="run-answer is-{line.verdict.name}" role="status">
    <h2><VerdictIcon verdict={line.verdict}/>{verdict_label(line.verdict)}</h2>
    if line.verdict is :easy {
      <p>"Every drop is easy at {in_meters(line.length)}."</p>
    } else if tankers.is_empty() {
      <p>"No tanker in the fleet would be easy at every drop."</p>
    } else {
      <p>"These tankers would be easy at every drop:"</p>
      <ul>
        for tanker in tankers { <li>"{tanker.name} ({in_meters(tanker.length)})"</li> }
      </ul>
    }
  </div>
}
