import ../share/fit { visit }

// The claims about approvals all call `fingerprint`, so only this would notice a mistake in it.
test "a fingerprint changes with the review's id, and with each thing that it says" (
  made: Visit,
  other: Visit,
) {
  one = Visit { ..made, rating: :difficult }
  expect fingerprint("1", one) != fingerprint("2", one)
  changed = each(
    Visit { ..one, length: other.length },
    Visit { ..one, light: other.light },
    Visit { ..one, rating: other.rating },
    Visit { ..one, day: other.day },
    Visit { ..one, note: other.note },
  )
  expect (fingerprint("1", changed) == fingerprint("1", one)) == (changed == one)
}

// Approvals that are already saved depend on this.
expect fingerprint("1", visit(:difficult, 15, :dark, note: "Tight"))
  == "7fhjpOMsvHEGWxCo8yK3uw5E/T03H7hc4p/xTjw3O/g="
