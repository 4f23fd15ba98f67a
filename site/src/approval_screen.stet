// Where the office reads a run's answers and warnings, and approves it.
import calls { Seen }
import drafts
import editing { Draft }
import json
import router
import storage
import ../../share/plan { Drop }
import ../../src/approvals { Briefing, Grounds }
import ../../src/runs
import ../../src/state { Reason }
import ./layout { Field, Shell }
import ./review_row { ReviewRow }
import ./run_screen { RunAnswer }
import ./run_views { ApprovalStatus, DropRow, Particulars }

// What this tab's approver has read of each run, until they approve it or cancel.
live readings = storage.slot("readings", Map<Text, Grounds>(), area: :session)

// After that it takes up no storage, but the history still leads to its screen.
var ended_readings = Map<Text, Grounds>()

// A reason can outlast its tab, so `reading` keeps what its writer had read, as JSON.
data Entry { reason: Reason?, reading: Text? }

view ApprovalScreen(id: Text) at "/runs/{id}/approve" in Shell {
  live briefing = await Server.approvals.briefing(id)
  live drivers = await Server.runs.drivers()
  live line = @briefing.report.line
  var draft = Draft<Entry>.blank()

  // This is what the server compares with the run. `calls.deciding_on` won't do, since it starts
  // again from whatever is shown each time that the screen opens.
  var reading = match router.arrival {
    :pushed | :replaced => @briefing.grounds
    :back_forward | :loaded =>
      @readings.value.get(id) else @ended_readings.get(id) else @briefing.grounds
  }

  task go_on_from_draft {
    restart on @draft.reading.value()

    if @draft.reading.value() is some(kept) {
      @reading = json.try_decode<Grounds>(kept) else panic("a reading is Grounds")
    }
  }

  task keep_in_tab {
    restart on @reading

    latest = @reading
    @readings.change(all => all[latest.id] = latest)
  }

  fn keep_with_reason() {
    @draft.reading.set(if @draft.reason.text().is_blank() { none } else { json.encode(@reading) })
  }

  fn approve(entry: Entry) {
    // allow(unchecked-edit): a refresh never changes `@reading`.
    await Server.approvals.approve(Seen.of(@reading), entry.reason) catch refusal {
      // This tells them of the change, which is on the screen by now.
      if refusal.code == "changed_elsewhere" {
        @reading = @briefing.grounds
        keep_with_reason()
      }

      fail refusal
    }
  }

  fn leave() {
    run_id = id
    @ended_readings[id] = @reading
    @readings.change(all => _ = all.swap_remove(run_id))
    router.return_to("/runs/{id}")
  }

  <title>"Approve {@line.name}"</title>
  <div class="stack feed">
    <hgroup>
      <h1>"Approve {@line.name}?"</h1>
      <Particulars line={@line} drivers={@drivers}/>
    </hgroup>
    <RunAnswer line={@line} tankers={@briefing.report.tankers}/>
    <div class="card"><ApprovalStatus status={@line.status}/></div>
    <h2>"Drops and their warnings"</h2>
    <DropsWithWarnings briefing={@briefing}/>
    <form
      edits={edit @draft}
      key={id}
      on.submit={
        await approve(form)
        form.reset()
        leave()
      }
    >
      <div class="unsent"><drafts.Autosave name="approval"/></div>
      // The server asks for the reason. If the browser did, someone whose run had just stopped
      // being easy would be told that, and not that it had changed.
      <Field
        label="Reason"
        value={edit @draft.reason}
        on.input={keep_with_reason()}
        autocomplete="off"
        placeholder={
          if @line.verdict is :easy { "Optional" } else { "Why it can go, though it isn't easy" }
        }
      />
      <footer>
        <button
          type="button"
          on.click={
            form.reset()
            leave()
          }
        >
          "Cancel"
        </button>
        <button class="primary">"Approve"</button>
      </footer>
    </form>
  </div>
}

// No warning is folded away, since an approval stands for having been shown them all.
view DropsWithWarnings(briefing: Briefing) {
  <ol class="drops">
    for position, drop in briefing.report.drops key position {
      planned = Drop { yard_id: drop.yard_id, light: drop.light }
      warnings = briefing.warnings.first_where(it => it.drop == planned)
        else panic("every drop is in its briefing")
      <DropRow drop={drop} length={briefing.report.line.length}>
        if warnings.reviews.is_empty() {
          <small class="muted">"No warnings"</small>
        } else {
          <ul class="reviews">
            for review in warnings.reviews.sorted_by(it => not warnings.new_ids.has(it.id)) {
              <ReviewRow review={review} is_new={warnings.new_ids.has(review.id)}/>
            }
          </ul>
        }
      </DropRow>
    }
  </ol>
}
