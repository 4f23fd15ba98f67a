// How much one account may add in a day, so that it can't flood the server.
import time
import ./state { DailyCounts }

pub fn count_one(edit counts: DailyCounts, user_id: Str, now: Moment) {
  today = (Text(user_id), time.date(now))
  counts.put(today, (counts.get(today) else 0) + 1)
}

// How many this account has added on the day that `now` falls in.
pub spec fn so_far(counts: DailyCounts, user_id: Str, now: Moment) -> Int {
  counts.row((Text(user_id), time.date(now))) else 0
}
