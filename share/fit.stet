// What one driver's visit says about another trip to the same yard, and what several say together.
import time

pub type Meters = Decimal(2)

// That's from a small rigid tanker to a road train. It also catches 165 typed for 16.5.
pub const shortest: Meters = 4
pub const longest: Meters = 60

pub type Length = Meters where shortest <= it <= longest, "Enter a length from 4 to 60 meters."

// This catches 27 typed for 2027.
pub const earliest_day = time.Date { year: 2000, month: 1, day: 1 }

pub type Note = Text where it.char_count() <= 1_000, "Keep this to 1,000 characters."

pub type Light = daylight | dark
pub type Rating = easy | difficult
pub type Verdict = easy | disputed | difficult | unknown

// What a dispatcher asks about.
pub data Trip { length: Length, light: Light }

// What a driver reports.
pub data Visit { length: Length, light: Light, rating: Rating, day: time.Date, note: Note = "" }

pub fn Visit.trip(self) -> Trip { Trip { length: @length, light: @light } }

// Whether two visits differ in no more than their date and note.
pub fn Visit.finds_the_same(self, other: Visit) -> Bool {
  @trip() == other.trip() and @rating == other.rating
}

pub fn Light.is_as_bad_as(self, other: Light) -> Bool { self is :dark or other is :daylight }

// A long tanker by day and a short one by night can't be compared, so neither is as hard as the
// other.
fn Trip.is_as_hard_as(self, other: Trip) -> Bool {
  @length >= other.length and @light.is_as_bad_as(other.light)
}

pub fn Visit.speaks_for(self, trip: Trip) -> Bool {
  claim if @rating is :easy {
    result == (trip.length <= @length and (trip.light == @light or trip.light is :daylight))
  } else {
    result == (trip.length >= @length and (trip.light == @light or trip.light is :dark))
  }

  match @rating {
    :easy => @trip().is_as_hard_as(trip)
    :difficult => trip.is_as_hard_as(@trip())
  }
}

// A review's visit, unless an admin has given a reason to set it aside. Answers and charts are made
// from just these.
pub fn counted(visit: Visit, set_aside: Str?) -> Visit? {
  if set_aside is none { visit } else { none }
}

pub table weigh(is_vouched_for: Bool, is_warned_of: Bool) -> Verdict {
  true  | false => :easy
  true  | true  => :disputed
  false | true  => :difficult
  false | false => :unknown
}

// Reviews aren't votes, so their number and their order make no difference.
pub fn verdict(visits: [Visit], trip: Trip) -> Verdict {
  spec is_vouched_for = any visit in visits { visit.rating is :easy and visit.speaks_for(trip) }
  spec is_warned_of = any visit in visits { visit.rating is :difficult and visit.speaks_for(trip) }
  claim (result is :easy) == (is_vouched_for and not is_warned_of)
  claim (result is :difficult) == (is_warned_of and not is_vouched_for)
  claim (result is :disputed) == (is_vouched_for and is_warned_of)

  // The harm would be to send a driver somewhere "easy" that nobody has managed in a tanker as long
  // and in light as poor, or where someone has struggled with no more against them.
  claim if result is :easy {
    any visit in visits {
      visit.rating is :easy
        and visit.length >= trip.length
        and not (trip.light is :dark and visit.light is :daylight)
    }
  }

  claim if result is :easy {
    every visit in visits {
      visit.rating is :easy
        or visit.length > trip.length
        or (visit.light is :dark and trip.light is :daylight)
    }
  }

  weigh(
    visits.any(visit => visit.rating is :easy and visit.speaks_for(trip)),
    visits.any(visit => visit.rating is :difficult and visit.speaks_for(trip)),
  )
}

// A dispatcher can't get a better answer by asking about a longer tanker, or about the night.
pub proof fn harder_is_never_better(visits: [Visit], mild: Trip, hard: Trip) {
  require mild.length <= hard.length and (mild.light is :daylight or hard.light is :dark)
  claim if verdict(visits, hard) is :easy { verdict(visits, mild) is :easy }
  claim if verdict(visits, mild) is :difficult { verdict(visits, hard) is :difficult }
}

// "16.5 m", with no zeros at the end.
pub fn in_meters(length: Meters) -> Text {
  digits = "{length}"
  "{digits.strip_suffix(".00") else digits.strip_suffix("0") else digits} m"
}

pub table Light.phrase(self) -> Str {
  :daylight => "in daylight"
  :dark     => "in the dark"
}

pub fn Trip.phrase(self) -> Text { "{in_meters(@length)} {@light.phrase()}" }
