pub fn visit(rating: Rating, length: Length, light: Light, note: Note = "") -> Visit {
  Visit { rating, length, light, note, day: time.Date { year: 2027, month: 2, day: 26 } }
}

// The verdicts for a tanker that's 1 cm shorter than 15 m, just that long, and 1 cm longer.
fn around_15(visits: [Visit], light: Light) -> List<Verdict> {
  lengths: List<Length> = [14.99, 15, 15.01]
  lengths.map(length => verdict(visits, Trip { length, light }))
}

test "a yard with no reviews is unknown" (trip: Trip) { expect verdict([], trip) is :unknown }

test "an easy visit in daylight vouches for no longer tanker, and not for the dark" {
  visits = [visit(:easy, 15, :daylight)]
  expect around_15(visits, :daylight) == [:easy, :easy, :unknown]
  expect around_15(visits, :dark) == [:unknown, :unknown, :unknown]
}

test "an easy visit in the dark vouches for daylight too" {
  expect around_15([visit(:easy, 15, :dark)], each(:daylight, :dark)) == [:easy, :easy, :unknown]
}

test "a difficult visit in daylight warns longer tankers, and in the dark too" {
  visits = [visit(:difficult, 15, :daylight)]
  expect around_15(visits, each(:daylight, :dark)) == [:unknown, :difficult, :difficult]
}

test "a difficult visit in the dark says nothing about daylight" {
  visits = [visit(:difficult, 15, :dark)]
  expect around_15(visits, :dark) == [:unknown, :difficult, :difficult]
  expect around_15(visits, :daylight) == [:unknown, :unknown, :unknown]
}

test "a long tanker's day and a short one's night don't add up to a long one's night" {
  visits = [visit(:easy, 18, :daylight), visit(:easy, 9, :dark)]
  expect verdict(visits, Trip { length: 18, light: :dark }) is :unknown
}

test "one difficult visit isn't outvoted, wherever it comes in the list" {
  var visits = List.filled(100, visit(:easy, 15, :dark))
  visits.insert(each(0, 50, 100), visit(:difficult, 15, :daylight))
  expect around_15(visits, each(:daylight, :dark)) == [:easy, :disputed, :difficult]
}

expect [in_meters(10), in_meters(16.5), in_meters(18.75), in_meters(9.05)]
  == ["10 m", "16.5 m", "18.75 m", "9.05 m"]

// The proof of a summary's words takes this for granted.
test "every length is written as the number that it is" {
  for centimeters in 400..=6_000 {
    length = Meters.units(centimeters)
    expect Meters.read(in_meters(length).strip_suffix(" m") else "") == length
  }
}
