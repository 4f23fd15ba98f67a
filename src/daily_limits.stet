// How much one account may add in a day, so that it can't flood the server.
import calls
import time
import ./state { DailyCounts }

pub table Addition | limit: Int {
  reviews          | 100
  yards            | 500
  runs             | 500
}

// Call this in the change that adds it, so that it's only counted if it's saved.
pub fn count_one(edit counts: DailyCounts, addition: Addition, user_id: Str, now: Moment) {
  today = (Text(user_id), time.date(now))
  count = counts.get(today) else 0
  if count >= addition.limit {
    fail calls.invalid(
      "You've reached the limit of {addition.limit} {addition.name} a day. You can add more after midnight UTC."
    )
  }

  counts.put(today, count + 1)
}

// How many this account has added on the day that `now` falls in.
pub spec fn so_far(counts: DailyCounts, user_id: Str, now: Moment) -> Int {
  counts.row((Text(user_id), time.date(now))) else 0
}
