// What an approver has read of a run. The server refuses their approval if the run is no longer so.
import json
import router
import storage
import ../../src/approvals { Grounds }

// This tab's reading of each run, by its id, until they approve it or cancel.
live unfinished = storage.slot("readings", Map<Text, Grounds>(), area: :session)

// After that it takes up no storage, but the history still leads to its screen.
var finished = Map<Text, Grounds>()

// `grounds` is the reading. The tab and the form's reason only have copies, to take it up again
// from. It starts as the first of these that there is:
// 1. `with_reason`, which is what `to_keep_with` gave for a reason that's still waiting;
// 2. the tab's, unless they've opened the screen afresh;
// 3. `shown`, which is what the screen has as it opens.
// `calls.deciding_on` won't do, since it always starts from the last.
pub helper reading(shown: Grounds, with_reason: Text?) {
  pub var grounds = match router.arrival {
    :back_forward | :loaded =>
      @unfinished.value.get(shown.id) else @finished.get(shown.id) else shown
    :pushed | :replaced => shown
  }

  // A reason only comes back from the device after the screen has opened.
  task take_up_from_reason {
    restart on with_reason

    if with_reason is some(kept) {
      @grounds = json.try_decode<Grounds>(kept) else panic("a reading is Grounds")
    }
  }

  task copy_to_tab {
    restart on @grounds

    latest = @grounds
    @unfinished.change(all => all[latest.id] = latest)
  }

  pub fn to_keep_with(reason: Str) -> Text? {
    if reason.is_blank() { none } else { json.encode(@grounds) }
  }

  // Call this once they've been told of a change, and have it on the screen.
  pub fn catch_up(present: Grounds) { @grounds = present }

  // Call this once they've approved or canceled.
  pub fn finish() {
    id = @grounds.id
    @finished[id] = @grounds
    @unfinished.change(all => _ = all.swap_remove(id))
  }
}
