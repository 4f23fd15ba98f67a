// The server starts on rows that an earlier release saved, some of which today's rules would
// refuse.
import test_tabs { css }
import time
import server/members
import server/private_rows { Private }
import server/rules
import server/saved_state
import server/scenarios { TestClient, main_host, start }
import server/store
import ../share/fit { Rating, Visit, visit }
import ./account { signed_in }
import ./main { play_with }
import ./moderation { restoring, setting_aside }
import ./reviews { posting, removal, rerating, reviews_seen_by }
import ./roles { Role }
import ./state { Tanker, UserName, Yard, store_options }
import ./yards { add_yard, relist }

with scenarios, test_tabs

data OldReview {
  yard_id: Text,
  yard_name: Text,
  yard_address: Text,
  visit: Visit,
  is_edited: Bool = false,
}

// The State from before there were daily limits or reviews that are set aside, with no rules.
type OldState {
  names: store.Table<Text, UserName> = store.Table(),
  yards: store.Table<Text, Yard> = store.Table(),
  tankers: store.Table<Text, Tanker> = store.Table(),
  reviews: store.Table<Text, Private<OldReview>> = store.Table(),
}

OldState is store.Tables

OldState is saved_state.Stored {
  keeps_members = true
  keeps_jobs = true

  fn rules(_before: OldState, _after: OldState, edit _tx: saved_state.Tx) {}
}

const old_database = saved_state.Database<OldState>.new()

// Starts the server, and returns Ann, who has already reviewed the yard "mill" this many times
// today.
fn ann_with_old_reviews(count: Int, made: Visit) -> TestClient {
  main_host().run_function(() => {
    with saved_state.Store = old_database.open_in("data", store_options) {
      password = members.hash_password("a-password", old_database)
      old_database.change(rules.no_caller(), (db, tx) => {
        ann = members.add_account(edit tx, "ann@example.com", password, old_database)
        members.set_role(
          edit tx,
          ann.id,
          Role.driver.rank(),
          members.allowed_by_app(),
          old_database,
        )
        db.names.insert(ann.id, "Ann")
        db.yards.insert("mill", Yard { name: "Mill Lane", address: "", notes: "" })
        review = OldReview {
          yard_id: "mill",
          yard_name: "Mill Lane",
          yard_address: "",
          visit: made,
        }

        for _ in 0..count { db.reviews.insert(tx.new_id(), Private(ann.id, review)) }
      })

      old_database.close()
    }
  })

  start([])
  signed_in("ann")
}

fn in_the_year_27(rating: Rating) -> Visit {
  Visit { ..visit(rating, 12, :daylight), day: time.Date { year: 27, month: 1, day: 5 } }
}

test "a warning from the year 27 still shows and counts, and a correction has to mend its date" {
  play_with(false, () => {
    ann = ann_with_old_reviews(1, in_the_year_27(:difficult))
    tab = ann.open_tab("/yards/mill?length=12")
    expect tab.texts(css(".answer h2, .byline")) == ["Difficult", "Ann, Jan 5, 27"]
    expect ann.send(rerating(reviews_seen_by(ann)[0], :easy)) fails e and e.field == "day"

    tab.click("Edit Mill Lane, 12 m in daylight")
    tab.type("Date of visit", "2027-01-05")
    tab.click("Save")
    expect tab.texts(css(".answer h2, .byline")) == ["Difficult", "Ann, Jan 5, 2027 (edited)"]
  })
}

test "a review from the year 27 can be set aside, restored and removed" {
  play_with(false, () => {
    (ann, admin) = (ann_with_old_reviews(1, in_the_year_27(:easy)), signed_in("admin"))
    admin.send(setting_aside(reviews_seen_by(admin)[0], "Wrong year"))
    admin.send(restoring(reviews_seen_by(admin)[0]))
    ann.send(removal(reviews_seen_by(ann)[0]))
    expect reviews_seen_by(ann).is_empty()
  })
}

test "what was saved before there were daily limits doesn't count toward them" {
  play_with(false, () => {
    ann = ann_with_old_reviews(100, visit(:easy, 12, :dark))
    expect ann.send(posting(ann, "mill", visit(:easy, 12, :dark))) succeeds
  })
}

test "a review from before former names were recorded keeps its yard's later ones" {
  play_with(false, () => {
    (ann, admin) = (ann_with_old_reviews(1, visit(:difficult, 12, :dark)), signed_in("admin"))
    relist(admin, "mill", "Mill Road")
    relist(admin, "mill", "Closed")
    expect add_yard(ann, each("Mill Lane", "Mill Road")) fails e and e.field == "name"
  })
}
