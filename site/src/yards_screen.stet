// The first screen, which answers for one trip at every yard.
import fields
import icons { Icon }
import router
import extra/data_table
import extra/data_table { FilterOption }
import ../../share/fit { Length, Light, Trip, Verdict }
import ../../share/limits { Limits }
import ../../src/answers { Summary }
import ../../src/fleet
import ./badges { VerdictBadge, verdict_label }
import ./layout { Shell }
import ./length_chart { LimitsBar, Scale }
import ./trip_picker { TripPicker }
import ./yard_forms { NewYardDialog }

view YardsScreen(edit length: Length? = none, edit light: Light = :daylight) at "/" in Shell {
  live tankers = await Server.fleet.list()
  live summaries = await Server.answers.everywhere()
  var is_adding = false

  <title>"Yards"</title>
  <header>
    <hgroup>
      <h1>"Where will it fit?"</h1>
      <p>"Choose a tanker and a time of day. Open a yard to read the reviews behind its answer."</p>
    </hgroup>
    <button on.click={@is_adding = true}><Icon name={icons.plus}/>"Add a yard"</button>
  </header>
  <TripPicker tankers={@tankers} length={edit @length} light={edit @light}/>
  if @summaries.is_empty() {
    <p class="empty">"There are no yards yet. Add the first one."</p>
  } else {
    <YardTable summaries={@summaries} length={@length} light={@light}/>
  }
  if @is_adding {
    <NewYardDialog on.close={@is_adding = false} on.chosen={router.push("/yards/{value.id}")}/>
  }
}

data Row {
  id: Text,
  name: Text,
  address: Text,
  reviewed_as: Text,
  reviews: Int,
  limits: Limits,
  verdict: Verdict?,
}

Row is fields.Fields

fn Row.new(summary: Summary, length: Length?, light: Light) -> Row {
  claim result.id == summary.id
    and result.name == summary.name
    and result.reviews == summary.review_count
  claim every meters: Length {
    result.limits.verdict(meters) == summary.outlook.verdict(Trip { length: meters, light })
  }

  claim result.verdict
    == length.map(meters => summary.outlook.verdict(Trip { length: meters, light }))

  Summary { id, name, address, reviewed_as, review_count, outlook } = summary
  limits = outlook.at(light)
  Row {
    id,
    name,
    address,
    reviewed_as: reviewed_as.join("; "),
    reviews: review_count,
    limits,
    verdict: length.map(it => limits.verdict(it)),
  }
}

fn columns(has_length: Bool, light: Light) -> List<data_table.Column> {
  var all = List<data_table.Column>()
  all.push(data_table.column("name", "Yard", cell_class: "wrap", also_shows: [
    "address", "reviewed_as",
  ]))
  if has_length {
    options = Verdict.all.map(it => FilterOption { value: it.name, label: verdict_label(it) })
    all.push(
      data_table.column(
        "verdict",
        "Answer",
        options: options,
        cell_class: "card-top",
        searchable: false,
      )
    )
  }

  all.push(
    data_table.column(
      "bar",
      "Lengths {light.phrase()}",
      cell_class: "wrap bar-cell",
      has_data: false,
    )
  )
  all.push(data_table.column("reviews", "Reviews", cell_class: "wide-only", searchable: false))
  all
}

view YardTable(summaries: [Summary], length: Length?, light: Light) {
  live rows = summaries.map(summary => Row(summary, length, light))
  live shown_columns = columns(length is not none, light)
  live table = data_table.table(@rows, row => row.id, @shown_columns, default_sort: "name")

  // Every bar has the same scale, so that they can be compared.
  live scale = Scale.to_fit(@rows.flat_map(row => row.limits.lengths()), length)

  <div class="row">
    <data_table.Search table={@table} label="Find a yard"/>
    if length is not none { <Tally table={@table} rows={@rows}/> }
  </div>
  <data_table.Table table={@table} label="Yards">
    view cell(row, field) {
      match field {
        "name" => {
          <a class="row-link" href={router.with_current_query("/yards/{row.id}")}>{row.name}</a>
          <small class="muted">{row.address}</small>
          if not row.reviewed_as.is_empty() {
            <small class="warning">"Reviewed as {row.reviewed_as}"</small>
          }
        }
        "verdict" => if row.verdict is some(verdict) { <VerdictBadge verdict={verdict}/> }
        "bar" => {
          <LimitsBar limits={row.limits} scale={@scale} marked={length}/>
          <small class="muted summary">{row.limits.summary()}</small>
        }
        else => "{row.reviews}"
      }
    }
  </data_table.Table>
  <data_table.Footer table={@table}/>
}

// How many yards have each answer. Pressing one shows just those.
view Tally(table: data_table.table<Row>, rows: [Row]) {
  <div class="tally end" role="group" aria-label="Show only">
    for verdict in Verdict.all {
      is_on = table.shown_query.filter_values("verdict").has(verdict.name)
      <button
        class="small is-{verdict.name}"
        aria-pressed={is_on}
        on.click={table.show(table.shown_query.with_filter("verdict", verdict.name, not is_on))}
      >
        <badges.VerdictIcon verdict={verdict}/>
        "{rows.count(row => row.verdict == verdict)} {verdict.name}"
      </button>
    }
  </div>
}
