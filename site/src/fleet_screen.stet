// The firm's tankers, which dispatchers keep up to date.
import fields
import icons { Icon }
import extra/data_table
import widgets/dialog
import ../../share/fit { Length, in_meters }
import ../../src/account
import ../../src/fleet
import ./layout { Field, Shell }

data Row { id: Text, name: Text, length: Length }

Row is fields.Fields

view FleetScreen() at "/fleet" in Shell {
  live me = await Server.account.me()
  live tankers = await Server.fleet.list()
  live may_manage = @me.may.has(:manage_fleet)
  live rows = @tankers.map(it => Row { id: it.id, name: it.name, length: it.length })
  live columns = [
    data_table.column("name", "Tanker", cell_class: "wrap"),
    data_table.column("length", "Length"),
    data_table.actions_column("Actions"),
  ]
  live table = data_table.table(@rows, row => row.id, @columns, default_sort: "length")

  <title>"Fleet"</title>
  <header>
    <hgroup>
      <h1>"Fleet"</h1>
      <p>
        "Drivers and dispatchers can pick these with one tap. Changing them never changes a review."
      </p>
    </hgroup>
  </header>
  <div class="with-aside">
    <div>
      <data_table.Table
        table={@table}
        label="Tankers"
        empty="There are no tankers yet."
        cards={false}
      >
        view cell(row, field) {
          match field {
            "name" => "{row.name}"
            "length" => "{in_meters(row.length)}"
            else => if @may_manage { <RemoveButton row={row}/> }
          }
        }
      </data_table.Table>
      if @table.page_count > 1 { <data_table.Footer table={@table}/> }
    </div>
    if @may_manage { <NewTankerForm/> }
  </div>
}

view RemoveButton(row: Row) {
  <button
    class="ghost icon small"
    aria-label="Remove {row.name}"
    on.click={
      if await dialog.confirm("Remove {row.name}?", accept: "Remove", is_destructive: true) {
        await Server.fleet.remove(row.id)
      }
    }
  >
    <Icon name={icons.trash}/>
  </button>
}

view NewTankerForm() {
  <form
    class="card"
    on.submit={
      await Server.fleet.add(form)
      form.reset()
    }
  >
    <h2>"Add a kind of tanker"</h2>
    <Field label="Name" name="name" placeholder="Such as Artic" required autocomplete="off"/>
    <Field label="Length in meters" name="length" inputmode="decimal" required autocomplete="off"/>
    <button class="primary">"Add tanker"</button>
  </form>
}
