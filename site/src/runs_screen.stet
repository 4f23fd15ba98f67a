// The list of runs, which for a driver has only their own.
import fields
import icons { Icon }
import locale
import router
import time
import extra/data_table
import widgets/tabs
import ../../share/fit { in_meters }
import ../../src/account
import ../../src/run_answers { Line }
import ../../src/run_lists
import ../../src/runs { Driver }
import ./badges { VerdictBadge }
import ./calendar { calendar }
import ./layout { Shell }
import ./run_views { ApprovalStatus, DriverName }

view RunsScreen(earlier: Bool = false, before: Text? = none) at "/runs" in Shell {
  live me = await Server.account.me()
  live drivers = await Server.runs.drivers()
  live reader = calendar()

  <title>"Runs"</title>
  <header>
    <hgroup>
      <h1>"Runs"</h1>
      <p>"A run's answer is its worst drop's, and it changes as reviews come in."</p>
    </hgroup>
    if @me.may.has(:plan_runs) {
      <a class="button primary" href="/runs/new"><Icon name={icons.plus}/>"Plan a run"</a>
    }
  </header>
  <tabs.Tabs
    id="when"
    aria-label="Which runs"
    items={[false, true]}
    selected={earlier}
    on.select={router.push("/runs?earlier={value}")}
  >
    view label(is_earlier) {
      if is_earlier { "Earlier" } else { "Coming" }
    }
  </tabs.Tabs>
  <tabs.Panel id="when" class="stack">
    if @reader.today is some(today) {
      if earlier {
        <EarlierRuns today={today} before={before} drivers={@drivers}/>
      } else {
        <ComingRuns today={today} drivers={@drivers}/>
      }
    }
  </tabs.Panel>
}

view ComingRuns(today: time.Date, drivers: [Driver]) {
  live lines = Server.run_lists.coming(today)

  <RunTable lines={@lines} drivers={drivers} empty="There are no runs today or later."/>
}

view EarlierRuns(today: time.Date, before: Text?, drivers: [Driver]) {
  live page = Server.run_lists.earlier(today, before)

  <RunTable lines={@page?.lines} drivers={drivers} empty="There are no earlier runs."/>
  <nav class="row" aria-label="Pages">
    if before is not none { <a href="/runs?earlier=true">"Latest runs"</a> }
    if @page?.next is some(next) {
      <a href="/runs?earlier=true&before={next}" class="end">"Older runs"</a>
    }
  </nav>
}

data Row { line: Line }

Row is fields.Fields

// The server has put the lines in order, so no column sorts them.
view RunTable(lines: List<Line>?, drivers: [Driver], empty: Str) {
  live rows = lines.map(all => all.map(line => Row { line }))
  live columns = [
    data_table.column("name", "Run", cell_class: "wrap", has_data: false),
    data_table.column("day", "Date", has_data: false),
    data_table.column("driver", "Driver", cell_class: "wrap", has_data: false),
    data_table.column("length", "Length", has_data: false),
    data_table.column("verdict", "Answer", cell_class: "card-top", has_data: false),
    data_table.column("status", "Approval", cell_class: "wrap", has_data: false),
  ]
  live table = data_table.table(@rows, row => row.line.id, @columns)

  <data_table.Table table={@table} label="Runs" empty={empty}>
    view cell(row, field) {
      line = row.line
      match field {
        "name" => <a class="row-link" href="/runs/{line.id}">{line.name}</a>
        "day" => "{locale.date(line.day)}"
        "driver" => <DriverName line={line} available={drivers}/>
        "length" => "{in_meters(line.length)}"
        "verdict" => <VerdictBadge verdict={line.verdict}/>
        else => <ApprovalStatus status={line.status}/>
      }
    }
  </data_table.Table>
  if @table.page_count > 1 { <data_table.Footer table={@table}/> }
}
