// A name is drawn as a list of these. Each has every spelling that a reader would take for it.
pub table Glyph | spellings: List<Text> {
  e             | ["e", "E", "ｅ"]
  e_acute       | ["é", "É", "e\u{301}", "e\u{200d}\u{301}"]
  one           | ["1", "１"]
  apostrophe    | ["'", "’", "‘", "ʼ"]
  quote         | ["\"", "“", "”"]
  dash          | ["-", "‐", "‑", "–", "—"]
}

const gaps: List<Text> = [
  "",
  " ",
  "\t",
  "\u{1}",
  "\u{a0}",
  "\u{ad}",
  "\u{200b}",
  "\u{200e}",
  "\u{202a}",
  "\u{3164}",
  "\u{feff}",
]

pub data Typed { glyph: Glyph, spelling: u8, gap: u8 }

pub fn spell(name: [Typed]) -> Text {
  name
    .map(it => gaps[it.gap % gaps.size] + it.glyph.spellings[it.spelling % it.glyph.spellings.size])
    .join("")
}

// The claims about names all call `name_key`, so only this would notice a mistake in it.
test "two names have the same key just if they read the same" (
  one: List<Typed>,
  other: List<Typed>,
) {
  plain = one.map(it => Typed { ..it, spelling: 0, gap: 0 })
  expect name_key(spell(one)) == name_key(spell(plain))
  reads_the_same = one.map(it => it.glyph) == other.map(it => it.glyph)
  expect (name_key(spell(one)) == name_key(spell(other))) == reads_the_same
}
