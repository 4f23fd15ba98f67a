// Where the fleet shows up on other screens.
import fields
import extra/data_table
import ../../share/fit { Length, Light, Trip, Verdict, in_meters }
import ../../share/limits { Outlook }
import ../../src/fleet { Tanker }
import ./badges { VerdictBadge, light_label, verdict_label }

pub view TankerChips(tankers: [Tanker], chosen: Length?, on.pick: Length) {
  <div class="chips">
    for tanker in tankers {
      <button
        type="button"
        aria-pressed={chosen == tanker.length}
        on.click={on.pick(tanker.length)}
      >
        "{tanker.name} "<small>{in_meters(tanker.length)}</small>
      </button>
    }
  </div>
}

data Row { id: Text, name: Text, length: Length }

Row is fields.Fields

// Every tanker's answer at one yard, for a dispatcher who is looking for another way to deliver.
pub view FleetAnswers(tankers: [Tanker], outlook: Outlook, asked: Trip?, on.pick: Trip) {
  live rows = tankers.map(it => Row { id: it.id, name: it.name, length: it.length })
  live columns = [
    data_table.column("name", "Tanker", sortable: false, cell_class: "wrap"),
    data_table.column(Light.daylight.name, light_label(:daylight), has_data: false),
    data_table.column(Light.dark.name, light_label(:dark), has_data: false),
  ]
  live table = data_table.table(@rows, row => row.id, @columns)

  <data_table.Table table={@table} label="The fleet's answers" cards={false} class="fleet-answers">
    view cell(row, field) {
      if Light.from_name(field) is some(light) {
        trip = Trip { length: row.length, light }
        verdict = outlook.verdict(trip)
        <button
          class="plain cell"
          aria-label="{row.name} {light.phrase()}: {verdict_label(verdict)}"
          aria-pressed={asked == trip}
          on.click={on.pick(trip)}
        >
          <VerdictBadge verdict={verdict}/>
        </button>
      } else {
        "{row.name} "<small class="muted">{in_meters(row.length)}</small>
      }
    }
  </data_table.Table>
  if @table.page_count > 1 { <data_table.Footer table={@table}/> }
}
