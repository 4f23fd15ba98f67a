// Plays generated edits of one run's drops, by Dee on the page and by someone else, and checks that
// she never chooses whose to keep, or saves over theirs, without having been shown them.
import test_tabs { BrowserTab, css }
import server/scenarios { wait }
import ../share/plan { Drops }
import ./firm { Firm, drop, set_up_firm }
import ./main { play }

with scenarios, test_tabs

type Mine = nothing | switch_light | add_drop

// With so few lists, they often put back an earlier one.
type Theirs = nothing | as_at_first | add_quarry | only_mill

// Where she is as they save.
type Way = stay | reload | back | new_tab

// She may press "Save run", and answer if she's asked.
type Press = nothing | save | keep_mine | use_theirs

data Round { mine: Mine, theirs: Theirs, way: Way, press: Press }

type Rounds = List<Round> where it.size <= 4

fn edit_mine(tab: BrowserTab, mine: Mine) {
  match mine {
    :nothing => {}
    :switch_light => {
      is_dark = tab.value("Light at drop 1") == "dark"
      tab.type("Light at drop 1", if is_dark { "Daylight" } else { "Dark" })
    }
    :add_drop => {
      tab.type("Add a drop", "farm")
      tab.press("enter")
      tab.type("Light at drop {tab.count(css(".planned"))}", "Dark")
    }
  }
}

fn save_theirs(firm: Firm, theirs: Theirs) {
  (mill, harbor) = (drop(firm.mill, :dark), drop(firm.harbor, :daylight))
  drops: Drops = match theirs {
    :nothing => return
    :as_at_first => [mill, harbor]
    :add_quarry => [mill, harbor, drop(firm.quarry, :daylight)]
    :only_mill => [mill]
  }

  firm.edit_north(plan => plan.drops = drops)
}

// Each list of drops is compared in words, as in "Mill Lane in the dark, Quarry in daylight".
fn saved_drops(firm: Firm) -> Text {
  firm.north_report().drops.map(it => "{it.yard_name} {it.light.phrase()}").join(", ")
}

fn form_drops(tab: BrowserTab) -> Text {
  yards = tab.texts(css(".planned .yard"))
  List
    .filled_by(yards.size, at => {
      is_dark = tab.value("Light at drop {at + 1}") == "dark"
      "{yards[at]} {if is_dark { "in the dark" } else { "in daylight" }}"
    })
    .join(", ")
}

// Adds the saved drops to `seen` if they're on the screen.
fn look(firm: Firm, tab: BrowserTab, edit seen: Set<Text>) {
  wait(1s)
  saved = saved_drops(firm)
  is_told = tab.is_visible("Someone else has saved these drops: {saved}.")
  expect is_told or (not tab.is_visible("Keep mine") and tab.texts(css(".theirs")).is_empty())
  if is_told or form_drops(tab) == saved { seen.add(saved) }
}

test "nobody chooses whose drops to keep, or saves over theirs, unseen" (rounds: Rounds) {
  set_time_limit(5m)
  play(() => {
    firm = set_up_firm()
    address = "/runs/{firm.north}/edit"
    var tab = firm.dee.open_tab(address), seen = Set<Text>(), is_alone = true
    look(firm, tab, edit seen)
    for round in rounds {
      edit_mine(tab, round.mine)
      if round.way is :back { tab.click("Yards") }
      if round.way is :new_tab { tab.close() }
      save_theirs(firm, round.theirs)
      if round.theirs is not :nothing { is_alone = false }
      match round.way {
        :stay => {}
        :reload => tab.reload()
        :back => tab.back()
        :new_tab => tab = firm.dee.open_tab(address)
      }

      look(firm, tab, edit seen)
      if is_alone { expect tab.texts(css(".theirs")).is_empty() }
      if round.press is :nothing { continue }
      (replaced, entered) = (saved_drops(firm), form_drops(tab))
      tab.click("Save run")
      if tab.address() != address {
        expect seen.has(replaced) and saved_drops(firm) == entered
        return
      }

      look(firm, tab, edit seen)
      if tab.is_visible("Keep mine") and round.press is not :save {
        tab.click(if round.press is :keep_mine { "Keep mine" } else { "Use theirs" })
        expect form_drops(tab) == if round.press is :keep_mine { entered } else { replaced }
      }
    }
  })
}
