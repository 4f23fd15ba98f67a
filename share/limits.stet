// A yard's verdicts for every length at once, which is what its chart shows.
import ./fit { Length, Light, Meters, Trip, Verdict, Visit, in_meters }
import ./summary_spec

// In one light, a yard's reviews come down to the longest tanker that's vouched for, and the
// shortest that's warned.
pub data Limits { easy_up_to: Length?, difficult_from: Length? }

pub fn Limits.verdict(self, length: Length) -> Verdict {
  fit.weigh(
    @easy_up_to is some(longest) and length <= longest,
    @difficult_from is some(shortest) and length >= shortest,
  )
}

pub fn in_light(visits: [Visit], light: Light) -> Limits {
  claim every length: Length {
    result.verdict(length) == fit.verdict(visits, Trip { length, light })
  }

  vouching = visits.filter(visit => visit.rating is :easy and visit.light.is_as_bad_as(light))
  warning = visits.filter(visit => visit.rating is :difficult and light.is_as_bad_as(visit.light))
  Limits {
    easy_up_to: vouching.max_by(visit => visit.length)?.length,
    difficult_from: warning.min_by(visit => visit.length)?.length,
  }
}

pub data Outlook { daylight: Limits, dark: Limits }

pub fn outlook(visits: [Visit]) -> Outlook {
  claim every trip: Trip { result.verdict(trip) == fit.verdict(visits, trip) }

  Outlook { daylight: in_light(visits, :daylight), dark: in_light(visits, :dark) }
}

pub fn Outlook.at(self, light: Light) -> Limits {
  if light is :dark { @dark } else { @daylight }
}

pub fn Outlook.verdict(self, trip: Trip) -> Verdict { @at(trip.light).verdict(trip.length) }

// The lengths that share a verdict, including both ends.
pub data Band { verdict: Verdict, from: Meters, to: Meters }

const centimeter: Meters = 0.01

pub fn Limits.bands(self) -> List<Band> {
  // Every length is in a band, and every band that it's in has its verdict.
  claim every length: Length {
    any band in result { band.from <= length <= band.to }
  }

  claim every length: Length {
    every band in result {
      if band.from <= length <= band.to { band.verdict == @verdict(length) }
    }
  }

  last_easy = if @easy_up_to is some(longest) { Meters(longest) } else { fit.shortest - centimeter }
  first_hard = if @difficult_from is some(shortest) {
    Meters(shortest)
  } else {
    fit.longest + centimeter
  }

  bands = [
    Band { verdict: :easy, from: fit.shortest, to: min(last_easy, first_hard - centimeter) },
    Band { verdict: :disputed, from: first_hard, to: last_easy },
    Band { verdict: :unknown, from: last_easy + centimeter, to: first_hard - centimeter },
    Band { verdict: :difficult, from: max(first_hard, last_easy + centimeter), to: fit.longest },
  ]

  bands.filter(band => band.from <= band.to)
}

// The same bands in words, leaving out what's unknown.
pub fn Limits.summary(self) -> Text {
  claim summary_spec.is_true_of(result, self)

  // Someone who is skimming the list may read no further than the first word.
  claim result.starts_with("Easy") == (any length: Length { @verdict(length) is :easy })

  // If any length is easy, the shortest is.
  prove (@verdict(fit.shortest) is :easy)
    == (@easy_up_to is not none and @difficult_from != fit.shortest)
  match (@easy_up_to, @difficult_from) {
    (none, none) => "Unknown at every length"
    (some(easy), none) => "Easy up to {in_meters(easy)}"
    (none, some(hard)) => "Difficult from {in_meters(hard)}"
    (some(easy), some(hard)) if easy < hard =>
      "Easy up to {in_meters(easy)}, difficult from {in_meters(hard)}"
    (some(easy), some(hard)) if hard == fit.shortest =>
      "Disputed up to {in_meters(easy)}, difficult beyond"
    (some(easy), some(hard)) if easy == hard =>
      "Easy under {in_meters(hard)}, disputed at {in_meters(hard)}, difficult beyond"
    (some(easy), some(hard)) =>
      "Easy under {in_meters(hard)}, disputed up to {in_meters(easy)}, difficult beyond"
  }
}

pub fn Limits.lengths(self) -> List<Length> { [@easy_up_to, @difficult_from].filter_map(it => it) }
