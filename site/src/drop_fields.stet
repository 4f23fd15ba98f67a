// The drops in a run's form.
import editing { Draft }
import icons { Icon }
import extra/sortable { Sortable }
import widgets/combobox
import ../../share/fit { Light }
import ../../share/plan { Drops, most_drops }
import ../../src/yards { Yard }
import ./badges { light_label }
import ./yard_forms { as_listing, has_every_word }

// Drops have no keys, so that a form never merges two people's changes to them. `id` tells their
// rows apart on the screen, even if a yard comes twice.
data Row { id: Text, position: Size, name: Text }

pub fn yard_name(listed: [Yard], id: Str) -> Text {
  listed.first_where(yard => yard.id == id)?.details.name else "A yard that's been removed"
}

fn as_rows(yard_ids: [Text], listed: [Yard]) -> List<Row> {
  List.filled_by(yard_ids.size, position => {
    id = yard_ids[position]
    Row {
      id: "{id} {yard_ids[..position].count(earlier => earlier == id)}",
      position,
      name: yard_name(listed, id),
    }
  })
}

const most_options = 50

pub view DropFields(edit drops: Draft<Drops>, listed: [Yard]) {
  var typed = ""
  live rows = as_rows(@drops.map(drop => Text(drop.yard_id.text())), listed)
  live matches = listed.map(as_listing).filter(it => has_every_word(it.label(), @typed))

  fn add(yard_id: Str) {
    edit drop = @drops.add()
    drop.yard_id.set(yard_id)
    @typed = ""
  }

  <fieldset form-part={edit @drops}>
    <legend>"Drops, in order"</legend>
    <Sortable
      items={@rows}
      id={row => row.id}
      name={row => row.name}
      label="Drops"
      by_handle_only
      on.move={
        moved = @drops.remove(value.from.index)
        @drops.insert(value.to.index, moved)
      }
    >
      view row(row) {
        number = row.position + 1
        <div class="planned">
          <span class="yard">{row.name}</span>
          <select
            aria-label="Light at drop {number}"
            value={edit @drops[row.position].light}
            required
          >
            <option value="">"Light…"</option>
            for light in Light.all { <option value={light}>{light_label(light)}</option> }
          </select>
          <button
            type="button"
            class="ghost icon small"
            aria-label="Remove drop {number}"
            on.click={_ = @drops.remove(row.position)}
          >
            <Icon name={icons.trash}/>
          </button>
        </div>
      }
    </Sortable>
    if @rows.size < most_drops {
      <combobox.Combobox
        aria-label="Add a drop"
        placeholder="Add a drop: type a yard's name or town"
        text={@typed}
        options={@matches[..min(@matches.size, most_options)]}
        mode={:auto_highlight}
        no_options="No yard is listed by that name."
        on.input={@typed = value}
        on.pick={add(value.id)}
      >
        view row(listing) { <span class="yard">{listing.label()}</span> }
      </combobox.Combobox>
    } else {
      <p class="muted">"A run can't have more than {most_drops} drops."</p>
    }
  </fieldset>
}
