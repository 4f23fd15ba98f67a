// How much one account may add in a day, so that it can't flood the server.
import calls
import time
import ./state { DailyCounts }

pub table Addition | limit: Int {
  reviews          | 100
  yards            | 500
  runs             | 500
}

// Call this in the change that adds them, so that they're only counted if they're saved.
pub fn count(edit counts: DailyCounts, addition: Addition, added: Size, user_id: Str, now: Moment) {
  today = (Text(user_id), time.date(now))
  used = counts.get(today) else 0
  if used >= addition.limit {
    fail calls.invalid(
      "You've reached the limit of {addition.limit} {addition.name} a day. You can add more after midnight UTC."
    )
  }

  if used + added > addition.limit {
    fail calls.invalid(
      "That would go over the limit of {addition.limit} {addition.name} a day. You can add {addition.limit - used} now, and more after midnight UTC."
    )
  }

  counts.put(today, used + added)
}

// How many this account has added on the day that `now` falls in.
pub spec fn so_far(counts: DailyCounts, user_id: Str, now: Moment) -> Int {
  counts.row((Text(user_id), time.date(now))) else 0
}
