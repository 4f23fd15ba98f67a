// What a dispatcher plans: one tanker's run to several yards.
import time
import ./fit { Length, Light, Trip, Verdict }

pub type RunName = Text
  where not it.is_blank() and it.char_count() <= 80, "Enter a name of up to 80 characters."

pub type RunDay = time.Date where 2000 <= it.year <= 2099, "Enter a date in 2000 to 2099."

pub data Drop { yard_id: Text, light: Light }

pub const most_drops = 20

pub type Drops = List<Drop> where 1 <= it.size <= most_drops, "A run has 1 to 20 drops."

pub data Plan { name: RunName, day: RunDay, length: Length, driver_id: Text?, drops: Drops }

pub fn Drop.trip(self, length: Length) -> Trip { Trip { length, light: @light } }

// Whether an approval of one plan is as good for the other.
pub fn Plan.has_same_trips(self, other: Plan) -> Bool {
  @length == other.length and @drops == other.drops
}

table badness(verdict: Verdict) -> Int {
  :easy      => 0
  :unknown   => 1
  :disputed  => 2
  :difficult => 3
}

pub fn is_worse(verdict: Verdict, than: Verdict) -> Bool {
  claim result == match than {
    :easy => verdict is not :easy
    :unknown => verdict is :disputed | :difficult
    :disputed => verdict is :difficult
    :difficult => false
  }

  badness(verdict) > badness(than)
}

// A run's answer, given its drops'.
pub fn worst(verdicts: [Verdict]) -> Verdict {
  require not verdicts.is_empty()
  claim verdicts.has(result) and every verdict in verdicts { not is_worse(verdict, result) }

  verdicts.max_by(badness) else panic("there's at least one")
}
