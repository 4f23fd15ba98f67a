// The dialogs that add, edit and remove a yard.
import calls
import editing { Draft }
import router
import widgets/dialog
import widgets/toasts
import ../../share/listing { Listing }
import ../../share/taken_name { held_by }
import ../../src/yards { Details, Yard }
import ./layout { Field }
import ./yard_search { Taken, as_listing, similar_to }

// `on.chosen` is given the new yard, or one that turned out to be listed already.
pub view NewYardDialog(on.close, on.chosen: Listing) {
  var draft = Draft<Details>.blank()
  var taken: Taken? = none

  <dialog.Dialog class="form-dialog" aria-label="New yard" on.close={on.close()}>
    <h2>"New yard"</h2>
    <form
      edits={edit @draft}
      key={1}
      on.submit={
        (name, address) = (Text(@draft.name.text()), Text(@draft.address.text()))
        id = await Server.yards.add(form) catch refusal {
          if (refusal.code else "").strip_prefix(held_by) is some(holder_id) {
            @taken = Taken { name, holder_id }
          }

          fail refusal
        }

        await on.chosen(Listing { id, name, address })
      }
    >
      <YardFields details={edit @draft}/>
      <SimilarYards name={@draft.name.text()} taken={@taken} on.chosen={on.chosen(value)}/>
      <footer>
        <button type="button" on.click={on.close()}>"Cancel"</button>
        <button class="primary">"Add yard"</button>
      </footer>
    </form>
  </dialog.Dialog>
}

const few = 4

// A yard that's listed twice has its reviews split in two, so this tries to head that off.
view SimilarYards(name: Str, taken: Taken?, on.chosen: Listing) {
  var shows_all = false
  live listed = Server.yards.list()
  live similar = similar_to(name, taken, @listed else [])
  live shown = if @shows_all { @similar.size } else { min(@similar.size, few) }

  if not @similar.is_empty() {
    <div class="alert warning similar">
      <div>
        <p>"Is it already listed? Keep each yard's reviews in one place."</p>
        for yard in @similar[..@shown] {
          <p>
            <button type="button" class="link" on.click={on.chosen(as_listing(yard))}>
              {yard.details.name}
            </button>
            " {yard.details.address}"
          </p>
        }
        if @shown < @similar.size {
          <button type="button" class="small" on.click={@shows_all = true}>
            "Show {@similar.size - @shown} more"
          </button>
        }
      </div>
    </div>
  }
}

pub view EditYardDialog(yard: Yard, may_remove: Bool, on.close) {
  var draft = Draft.of(yard.details)
  live decision = calls.deciding_on(yard)

  action remove() {
    skip if running

    question = "Remove {yard.details.name}?"
    if await dialog.confirm(question, accept: "Remove", is_destructive: true) {
      await Server.yards.remove(@decision.seen)
      router.replace("/")
      toasts.show("The yard has been removed.")
    }
  }

  <dialog.Dialog class="form-dialog" aria-label="Edit this yard" on.close={on.close()}>
    <h2>"Edit this yard"</h2>
    <form
      edits={edit @draft}
      key={yard.id}
      on.submit={
        await Server.yards.update(yard.id, form)
        on.close()
      }
    >
      <YardFields details={edit @draft}/>
      <p class="muted">
        "Reviews stay with this entry. If the customer has moved, add a new yard."
      </p>
      <footer>
        if may_remove {
          <button type="button" class="ghost danger aside" on.click={remove()}>
            "Remove yard"
          </button>
        }
        <button type="button" on.click={on.close()}>"Cancel"</button>
        <button class="primary">"Save"</button>
      </footer>
    </form>
  </dialog.Dialog>
}

view YardFields(edit details: Draft<Details>) {
  <Field label="Name" value={edit @details.name} required autocomplete="off" autofocus/>
  <Field label="Address" value={edit @details.address} autocomplete="off"/>
  <label>
    "Notes for drivers"
    <textarea
      value={edit @details.notes}
      placeholder="Which gate to use, where the fill point is…"
    ></textarea>
  </label>
}
