import ./fit { visit }

expect Limits { easy_up_to: none, difficult_from: none }.summary() == "Unknown at every length"
expect Limits { easy_up_to: 12, difficult_from: none }.summary() == "Easy up to 12 m"
expect Limits { easy_up_to: none, difficult_from: 9.5 }.summary() == "Difficult from 9.5 m"

expect Limits { easy_up_to: 12, difficult_from: 12 }.summary()
  == "Easy under 12 m, disputed at 12 m, difficult beyond"

// No tanker is under 4 m, so none would find this yard easy.
expect Limits { easy_up_to: 4, difficult_from: 4 }.summary()
  == "Disputed up to 4 m, difficult beyond"

expect Limits { easy_up_to: 12, difficult_from: 4 }.summary()
  == "Disputed up to 12 m, difficult beyond"

test "each light has its own limits" {
  found =
    outlook([visit(:easy, 16.5, :daylight), visit(:easy, 12, :dark), visit(:difficult, 11, :dark)])
  expect found.daylight == Limits { easy_up_to: 16.5, difficult_from: none }
  expect found.dark == Limits { easy_up_to: 12, difficult_from: 11 }
}

test "the bands run from the shortest length to the longest, with no gap" (limits: Limits) {
  var next: Meters = 4
  for band in limits.bands() {
    expect band.from == next
    next = band.to + 0.01
  }

  expect next == 60.01
}
