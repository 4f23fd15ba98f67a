// One run: its answer, its approval and its drops.
import icons { Icon }
import locale
import ../../share/fit { in_meters }
import ../../src/fleet { Tanker }
import ../../src/run_answers { Line }
import ../../src/runs
import ./badges { VerdictIcon, verdict_label }
import ./layout { Shell }
import ./run_views { ApprovalStatus, DriverName, DropRow }

view RunScreen(id: Text) at "/runs/{id}" in Shell {
  live report = await Server.run_answers.one(id)
  live drivers = await Server.runs.drivers()
  live line = @report.line

  <title>{@line.name}</title>
  <div class="stack feed">
    <header class="row">
      <hgroup>
        <a class="back" href="/runs"><Icon name={icons.chevron_left}/>"All runs"</a>
        <h1>{@line.name}</h1>
        <p class="particulars">
          "{locale.date(@line.day)} · {in_meters(@line.length)} · "
          <DriverName line={@line} available={@drivers}/>
        </p>
      </hgroup>
    </header>
    <RunAnswer line={@line} tankers={@report.tankers}/>
    <div class="card row">
      <ApprovalStatus status={@line.status}/>
    </div>
    <h2>"Drops"</h2>
    <ol class="drops">
      for position, drop in @report.drops key position {
        <DropRow drop={drop} length={@line.length}></DropRow>
      }
    </ol>
  </div>
}

pub view RunAnswer(line: Line, tankers: [Tanker]) {
  <div class="run-answer is-{line.verdict.name}" role="status">
    <h2><VerdictIcon verdict={line.verdict}/>{verdict_label(line.verdict)}</h2>
    if line.verdict is :easy {
      <p>"Every drop is easy at {in_meters(line.length)}."</p>
    } else if tankers.is_empty() {
      <p>"No tanker in the fleet would be easy at every drop."</p>
    } else {
      <p>"These tankers would be easy at every drop:"</p>
      <ul>
        for tanker in tankers { <li>"{tanker.name} ({in_meters(tanker.length)})"</li> }
      </ul>
    }
  </div>
}
