// The drops in a run's form.
import calls
import editing { Draft }
import icons { Icon }
import extra/sortable { Sortable }
import widgets/combobox
import ../../share/fit { Light }
import ../../share/plan { Drops, most_drops }
import ../../src/yards { Yard }
import ./badges { light_label }
import ./yard_search { yards_to_offer }

// Drops have no keys, so that a form never merges two people's changes to them. `id` tells their
// rows apart on the screen, even if a yard comes twice.
data Row { id: Text, position: Size, name: Text }

fn yard_name(listed: [Yard], id: Str) -> Text {
  listed.first_where(yard => yard.id == id)?.details.name else "A yard that's been removed"
}

fn as_rows(yard_ids: [Text], listed: [Yard]) -> List<Row> {
  List.filled_by(yard_ids.size, position => {
    id = yard_ids[position]
    Row {
      id: "{id} {yard_ids[..position].count(earlier => earlier == id)}",
      position,
      name: yard_name(listed, id),
    }
  })
}

// What's typed in "Add a drop". A plan's draft has no place for it, so the tab keeps it under the
// form's name. This uses Storage and not a slot, since every run has a key of its own, and a slot
// couldn't remove that once the field is blank.
pub helper unadded_drop(form_name: Str) {
  pub var typed = Storage.get(:session, "unadded/{form_name}") else ""

  pub fn set(text: Str) {
    @typed = text
    _ = Storage.set(:session, "unadded/{form_name}", if text.is_blank() { none } else { text })
  }

  // Its form calls this before it saves.
  pub fn check_is_blank() {
    if not @typed.is_blank() {
      fail calls.invalid(
        "Choose this yard from the list to add it, or clear the field.",
        field: "unadded",
      )
    }
  }
}

pub view DropFields(edit drops: Draft<Drops>, unadded: unadded_drop, listed: [Yard]) {
  live typed = unadded.typed
  live rows = as_rows(@drops.map(drop => Text(drop.yard_id.text())), listed)
  live matches = yards_to_offer(listed, @typed)

  fn add(yard_id: Str) {
    edit drop = @drops.add()
    drop.yard_id.set(yard_id)
    unadded.set("")
  }

  <fieldset class="drop-fields" form-part={edit @drops}>
    <legend>"Drops, in order"</legend>
    <Sortable
      items={@rows}
      id={row => row.id}
      name={row => row.name}
      label="Drops"
      by_handle_only
      on.move={
        moved = @drops.remove(value.from.index)
        @drops.insert(value.to.index, moved)
      }
    >
      view row(row) {
        number = row.position + 1
        <div class="planned">
          <span class="yard">{row.name}</span>
          <select
            aria-label="Light at drop {number}"
            value={edit @drops[row.position].light}
            required
          >
            <option value="">"Light…"</option>
            for light in Light.all { <option value={light}>{light_label(light)}</option> }
          </select>
          <button
            type="button"
            class="ghost icon small"
            aria-label="Remove drop {number}"
            on.click={_ = @drops.remove(row.position)}
          >
            <Icon name={icons.trash}/>
          </button>
        </div>
      }
    </Sortable>
    // Someone else may fill the run while a drop is being typed.
    if @rows.size < most_drops or not @typed.is_blank() {
      <combobox.Combobox
        name="unadded"
        aria-label="Add a drop"
        placeholder="Add a drop: type a yard's name or town"
        text={@typed}
        options={@matches}
        mode={if @typed.is_blank() { :suggest } else { :auto_highlight }}
        no_options=""
        on.input={unadded.set(value)}
        on.reset={unadded.set("")}
        // The browser would send the form at an Enter that picks nothing, even with Shift held.
        on.keydown={if event.key == "Enter" { event.prevent_default() }}
        on.pick={add(value.id)}
      >
        view row(listing) { <span class="yard">{listing.label()}</span> }
      </combobox.Combobox>
      <div role="status">
        if not @typed.is_blank() and @matches.is_empty() {
          <small class="warning">"No yard is listed by that name."</small>
        }
      </div>
    } else {
      <p class="muted">"A run can't have more than {most_drops} drops."</p>
    }
  </fieldset>
}

// The form asks whose drops to keep, but doesn't show the other person's. Put this after
// DropFields, and drop_fields.css shows it while the form is asking, or sooner if they're news.
pub view TheirDrops(saved: Drops, entered: Drops?, listed: [Yard]) {
  var as_opened = saved
  live is_news = saved != @as_opened and saved != entered
  live in_words = saved.map(drop => "{yard_name(listed, drop.yard_id)} {drop.light.phrase()}")

  <p class="alert warning written theirs" class.is-news={@is_news}>
    "Someone else has saved these drops: {@in_words.join(", ")}."
  </p>
}
