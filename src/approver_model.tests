// Plays generated visits to the approval screen, with changes to the run in between, and compares
// each press of "Approve" with a model of what the approver has read. It's written from NOTES.md.
import test_tabs { BrowserTab, css }
import server/scenarios { wait }
import ../share/fit { visit }
import ./firm { Firm, set_up_firm }
import ./main { play }
import ./reviews { write_review }

with scenarios, test_tabs

type Change = nothing | harmless_review | warning | length | name

// How she spends the time in which a change comes, and how she gets back to the screen.
type Way =
  | stay
  | reload
  | back
  | reload_and_back
  | forward
  | link
  | new_tab
  | cancel
  | cancel_and_forward

type Reason = left_alone | typed | cleared

data Round { reason: Reason, way: Way, change: Change, is_pressed: Bool }

type Rounds = List<Round> where 1 <= it.size <= 4

fn make(firm: Firm, change: Change) {
  match change {
    :nothing => {}
    :harmless_review => _ = write_review(firm.ann, firm.mill, visit(:difficult, 17, :daylight))
    :warning => _ = write_review(firm.ann, firm.mill, visit(:difficult, 12, :daylight))
    :length => firm.edit_north(plan => plan.length -= 0.5)
    :name => firm.edit_north(plan => plan.name = "{plan.name}!")
  }

  wait(1s)
}

// Returns the tab that has the approval screen afterward.
fn go(firm: Firm, tab: BrowserTab, way: Way, change: Change) -> BrowserTab {
  match way {
    :stay | :reload => {}
    :back | :reload_and_back | :link => tab.click("Mill Lane")
    :forward => tab.back()
    :new_tab => tab.close()
    :cancel | :cancel_and_forward => tab.click("Cancel")
  }

  make(firm, change)
  if way is :reload | :reload_and_back { tab.reload() }
  match way {
    :stay | :reload => {}
    :back | :reload_and_back => tab.back()
    :forward | :cancel_and_forward => tab.forward()
    :link => {
      for target in ["Runs", css(".row-link"), "Approve…"] { tab.click(target) }
    }
    :new_tab => return open_screen(firm)
    :cancel => tab.click("Approve…")
  }

  tab
}

fn open_screen(firm: Firm) -> BrowserTab {
  tab = firm.dee.open_tab("/runs/{firm.north}")
  tab.click("Approve…")
  tab
}

fn compare(rounds: [Round]) {
  play(() => {
    firm = set_up_firm()
    var tab = open_screen(firm), reason = "", has_changed = false
    for number, round in rounds {
      if round.reason is not :left_alone {
        reason = if round.reason is :typed { "Reason {number}" } else { "" }
        tab.type("Reason", reason)
      }

      tab = go(firm, tab, round.way, round.change)
      wait(1s)
      if round.change is :warning | :length | :name { has_changed = true }
      if round.way is :cancel | :cancel_and_forward { reason = "" }
      if round.way is :link | :new_tab | :cancel and reason.is_empty() { has_changed = false }
      expect tab.value("Reason") == reason

      if round.is_pressed and has_changed {
        expect_stopped(firm, tab)
        has_changed = false
      }
    }

    tab.type("Reason", "Fine")
    if has_changed { expect_stopped(firm, tab) }
    tab.click("Approve")
    expect tab.texts(css(".approval")) == ["Approved by Dee: Fine"]
  })
}

fn expect_stopped(firm: Firm, tab: BrowserTab) {
  reason = tab.value("Reason")
  tab.click("Approve")
  expect firm.north_report().line.status is :not_approved
  expect tab.has_text(css(".form-error"), "has changed since") and tab.value("Reason") == reason
}

test "an approver is stopped once just if the run has changed since she read it" (rounds: Rounds) {
  set_time_limit(5m)
  compare(rounds)
}

test "that holds for each way back to the screen, with a reason and without" {
  set_time_limit(5m)
  (reason, way) = (each(Reason.left_alone, Reason.typed), each(Way.all))
  compare([Round { reason, way, change: :warning, is_pressed: false }])
}

test "being told lasts through leaving the screen, and clearing a reason isn't being told" {
  set_time_limit(5m)
  (reason, is_pressed) = each((Reason.left_alone, true), (Reason.cleared, false))
  compare([
    Round { reason: :typed, way: :new_tab, change: :warning, is_pressed },
    Round { reason, way: each(Way.back, Way.link), change: :nothing, is_pressed: false },
  ])
}
