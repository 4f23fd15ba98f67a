// Which yard holds a name. A yard holds the name that it has, any that its reviews were written
// under, and any that it gave up while it had a review that's still saved.
part of state

// ## Lookups

// The reviews that were written while their yard had this name, with their ids.
pub fn State.reviews_under(self, name: Str) -> List<(Text, Private<Review>)> {
  claim every (id, stored) in result {
    @reviews.row(id) == stored and is_written_under(stored, name)
  }

  claim every id: Text {
    if @reviews.row(id) is some(stored) and is_written_under(stored, name) {
      result.has((id, stored))
    }
  }

  @reviews.all_with_key(it => it.yard_name, name_key(name)).to_list()
}

pub spec fn is_written_under(stored: Private<Review>, name: Str) -> Bool {
  contents(stored) is some(review) and name_key(review.yard_name) == name_key(name)
}

// The ids of the yards that gave up this name, and still have a review from before they did.
pub fn State.former_holders(self, name: Str) -> List<Text> {
  claim every yard_id in result { @keeps_former_name(yard_id, name) }
  claim every yard_id: Text {
    if @keeps_former_name(yard_id, name) { result.has(yard_id) }
  }

  @given_up(name).filter_map((((yard_id, _), newest)) => {
    if @has_review_up_to(yard_id, newest) { yard_id } else { none }
  })
}

pub spec fn State.keeps_former_name(self, yard_id: Text, name: Str) -> Bool {
  any spelling: Text {
    name_key(spelling) == name_key(name)
      and @former_names.row((yard_id, spelling)) is some(newest)
      and @has_earlier_review(yard_id, newest)
  }
}

// The rows of `former_names` for this name, however it was spelled.
fn State.given_up(self, name: Str) -> List<((Text, Text), Text)> {
  claim every ((yard_id, spelling), newest) in result {
    @former_names.row((yard_id, spelling)) == newest and name_key(spelling) == name_key(name)
  }

  claim every yard_id: Text {
    every spelling: Text {
      if @former_names.row((yard_id, spelling)) is some(newest)
          and name_key(spelling) == name_key(name) {
        result.has(((yard_id, spelling), newest))
      }
    }
  }

  @former_names.all_with_key(it => it.name, name_key(name)).to_list()
}

fn State.has_review_up_to(self, yard_id: Str, newest: Str) -> Bool {
  claim result == @has_earlier_review(yard_id, newest)

  @review_ids(yard_id).any(id => id <= newest)
}

spec fn State.has_earlier_review(self, yard_id: Str, newest: Str) -> Bool {
  any id: Text { @is_review_of(id, yard_id) and id <= newest }
}

pub fn State.review_ids(self, yard_id: Str) -> List<Text> {
  claim every id: Text { result.has(id) == @is_review_of(id, yard_id) }

  @reviews.all_with_key(it => it.yard, yard_id).keys()
}

pub spec fn State.is_review_of(self, id: Text, yard_id: Str) -> Bool {
  @reviews.row(id) is some(stored) and contents(stored)?.yard_id == yard_id
}

// ## Rules

// Whether `rule` is true of each name that a change gives to a yard, by adding or by renaming.
fn all_given(before: State, after: State, rule: fn(Text, YardName) -> Bool) -> Bool {
  after.yards.all_changes(before.yards, (id, old_yard, new_yard) => {
    yard = new_yard else return true
    old_yard?.name == yard.name or rule(id, yard.name)
  })
}

// No yard is given a name that another holds, in any of the three ways.
fn rules_for_giving_names(before: State, after: State, edit tx: saved_state.Tx) {
  // If a yard were listed twice, an answer about one entry would miss the other's reviews.
  is_listed_once = all_given(before, after, (id, name) => {
    after.yards.all_with_key(it => it.name, name_key(name)).keys().all(holder => holder == id)
  })

  kept_once = tx.keeps_rule("a yard isn't given another's name", is_listed_once)
  proved require kept_once

  // People know a yard by its name, so handing that on would take the yard's warnings off it.
  has_its_reviews = all_given(before, after, (id, name) => {
    after.reviews_under(name).all(((_, row)) => opened(row).yard_id == id)
  })

  kept_reviews =
    tx.keeps_rule("a name stays with the yard that was reviewed under it", has_its_reviews)
  proved require kept_reviews

  is_not_kept = all_given(before, after, (id, name) => {
    after.former_holders(name).all(holder => holder == id)
  })

  kept_from_others =
    tx.keeps_rule("a yard isn't given a former name that another keeps", is_not_kept)
  proved require kept_from_others
}

// The last of those relies on `former_names`, so these see that it misses nothing.
fn rules_for_former_names(before: State, after: State, edit tx: saved_state.Tx) {
  State { yards, former_names, .. } = after
  is_recorded = yards.all_changes(before.yards, (id, old_yard, new_yard) => {
    (some(was), some(yard)) = (old_yard, new_yard) else return true
    was.name == yard.name
      or after.review_ids(id)
        .all(review_id => former_names.get((id, was.name)) is some(newest) and review_id <= newest)
  })

  kept_record = tx.keeps_rule("a reviewed yard's name is recorded as it's given up", is_recorded)
  proved require kept_record

  is_remembered = former_names.all_changes(before.former_names, (key, old_newest, new_newest) => {
    (yard_id, _) = key
    was = old_newest else return true
    after.review_ids(yard_id).all(id => id > was or (new_newest is some(newest) and id <= newest))
  })

  kept_former =
    tx.keeps_rule("a former name lasts as long as any review from before it", is_remembered)
  proved require kept_former
}
