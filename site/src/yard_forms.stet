// The dialogs that add, edit and remove a yard.
import calls
import editing { Draft }
import router
import text_search
import widgets/dialog
import widgets/toasts
import ../../share/listing { Listing }
import ../../src/yards { Details, Yard }
import ./layout { Field }

// `on.chosen` is given the new yard, or one that turned out to be listed already.
pub view NewYardDialog(on.close, on.chosen: Listing) {
  var draft = Draft<Details>.blank()

  <dialog.Dialog class="form-dialog" aria-label="New yard" on.close={on.close()}>
    <h2>"New yard"</h2>
    <form
      edits={edit @draft}
      key={1}
      on.submit={
        (name, address) = (Text(@draft.name.text()), Text(@draft.address.text()))
        id = await Server.yards.add(form)
        await on.chosen(Listing { id, name, address })
      }
    >
      <YardFields details={edit @draft}/>
      <SimilarYards name={@draft.name.text()} on.chosen={on.chosen(value)}/>
      <footer>
        <button type="button" on.click={on.close()}>"Cancel"</button>
        <button class="primary">"Add yard"</button>
      </footer>
    </form>
  </dialog.Dialog>
}

// A yard that's listed twice has its reviews split in two, so this tries to head that off.
view SimilarYards(name: Str, on.chosen: Listing) {
  live listed = Server.yards.list()
  live similar = (@listed else []).filter(yard => has_every_word(yard.details.name, name))

  if name.trim().char_count() >= 3 and not @similar.is_empty() {
    <div class="alert warning similar">
      <div>
        <p>"Is it already listed? Keep each yard's reviews in one place."</p>
        for yard in @similar[..min(@similar.size, 4)] {
          <p>
            <button type="button" class="link" on.click={on.chosen(as_listing(yard))}>
              {yard.details.name}
            </button>
            " {yard.details.address}"
          </p>
        }
      </div>
    </div>
  }
}

pub fn as_listing(yard: Yard) -> Listing {
  Listing { id: yard.id, name: yard.details.name, address: yard.details.address }
}

pub fn has_every_word(text: Str, typed: Str) -> Bool {
  typed.split(' ').list().all(word => text_search.contains(text, word))
}

pub view EditYardDialog(yard: Yard, may_remove: Bool, on.close) {
  var draft = Draft.of(yard.details)
  live decision = calls.deciding_on(yard)

  action remove() {
    skip if running

    question = "Remove {yard.details.name}?"
    if await dialog.confirm(question, accept: "Remove", is_destructive: true) {
      await Server.yards.remove(@decision.seen)
      router.replace("/")
      toasts.show("The yard has been removed.")
    }
  }

  <dialog.Dialog class="form-dialog" aria-label="Edit this yard" on.close={on.close()}>
    <h2>"Edit this yard"</h2>
    <form
      edits={edit @draft}
      key={yard.id}
      on.submit={
        await Server.yards.update(yard.id, form)
        on.close()
      }
    >
      <YardFields details={edit @draft}/>
      <p class="muted">
        "Reviews stay with this entry. If the customer has moved, add a new yard."
      </p>
      <footer>
        if may_remove {
          <button type="button" class="ghost danger aside" on.click={remove()}>
            "Remove yard"
          </button>
        }
        <button type="button" on.click={on.close()}>"Cancel"</button>
        <button class="primary">"Save"</button>
      </footer>
    </form>
  </dialog.Dialog>
}

view YardFields(edit details: Draft<Details>) {
  <Field label="Name" value={edit @details.name} required autocomplete="off" autofocus/>
  <Field label="Address" value={edit @details.address} autocomplete="off"/>
  <label>
    "Notes for drivers"
    <textarea
      value={edit @details.notes}
      placeholder="Which gate to use, where the fill point is…"
    ></textarea>
  </label>
}
