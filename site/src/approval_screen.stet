// Where the office reads a run's answers and warnings, and approves it.
import calls { Seen }
import drafts
import editing { Draft }
import router
import ../../share/plan { Drop }
import ../../src/approvals { Briefing }
import ../../src/runs
import ../../src/state { Reason }
import ./layout { Field, Shell }
import ./reading { reading }
import ./review_row { ReviewRow }
import ./run_screen { RunAnswer }
import ./run_views { ApprovalStatus, DropRow, Particulars }

// A reason can outlast its tab, so what its writer had read is kept with it.
data Entry { reason: Reason?, reading: Text? }

view ApprovalScreen(id: Text) at "/runs/{id}/approve" in Shell {
  live briefing = await Server.approvals.briefing(id)
  live drivers = await Server.runs.drivers()
  live line = @briefing.report.line
  var draft = Draft<Entry>.blank()
  live has_read = reading(@briefing.grounds, @draft.reading.value())

  fn keep_with_reason() {
    @draft.reading.set(@has_read.to_keep_with(@draft.reason.text()))
  }

  fn approve(entry: Entry) {
    // allow(unchecked-edit): a refresh never changes what they've read.
    await Server.approvals.approve(Seen.of(@has_read.grounds), entry.reason) catch refusal {
      // This tells them of the change, which is on the screen by now.
      if refusal.code == "changed_elsewhere" {
        @has_read.catch_up(@briefing.grounds)
        keep_with_reason()
      }

      fail refusal
    }
  }

  fn leave() {
    @has_read.finish()
    router.return_to("/runs/{id}")
  }

  <title>"Approve {@line.name}"</title>
  <div class="stack feed">
    <hgroup>
      <h1>"Approve {@line.name}?"</h1>
      <Particulars line={@line} drivers={@drivers}/>
    </hgroup>
    <RunAnswer line={@line} tankers={@briefing.report.tankers}/>
    <div class="card"><ApprovalStatus status={@line.status}/></div>
    <h2>"Drops and their warnings"</h2>
    <DropsWithWarnings briefing={@briefing}/>
    <form
      edits={edit @draft}
      key={id}
      on.submit={
        await approve(form)
        form.reset()
        leave()
      }
    >
      <div class="unsent"><drafts.Autosave name="approval"/></div>
      // The server asks for the reason. If the browser did, someone whose run had just stopped
      // being easy would be told that, and not that it had changed.
      <Field
        label="Reason"
        value={edit @draft.reason}
        on.input={keep_with_reason()}
        autocomplete="off"
        placeholder={
          if @line.verdict is :easy { "Optional" } else { "Why it can go, though it isn't easy" }
        }
      />
      <footer>
        <button
          type="button"
          on.click={
            form.reset()
            leave()
          }
        >
          "Cancel"
        </button>
        <button class="primary">"Approve"</button>
      </footer>
    </form>
  </div>
}

// No warning is folded away, since an approval stands for having been shown them all.
view DropsWithWarnings(briefing: Briefing) {
  <ol class="drops">
    for position, drop in briefing.report.drops key position {
      planned = Drop { yard_id: drop.yard_id, light: drop.light }
      warnings = briefing.warnings.first_where(it => it.drop == planned)
        else panic("every drop is in its briefing")
      <DropRow drop={drop} length={briefing.report.line.length}>
        if warnings.reviews.is_empty() {
          <small class="muted">"No warnings"</small>
        } else {
          <ul class="reviews">
            for review in warnings.reviews.sorted_by(it => not warnings.new_ids.has(it.id)) {
              <ReviewRow review={review} is_new={warnings.new_ids.has(review.id)}/>
            }
          </ul>
        }
      </DropRow>
    }
  </ol>
}
