// What a reader takes each of a summary's sentences to mean. `Limits.summary` is proved against
// this, so keep the two apart. None of it runs.
import ./fit { Length, Verdict, in_meters }
import ./limits { Limits }

// Whether the words give the right verdict at every length. One that they leave out is unknown.
pub spec fn is_true_of(words: Str, limits: Limits) -> Bool {
  (words == "Unknown at every length"
      and every length: Length { limits.verdict(length) is :unknown })
    or (any at: Length { is_true_with_one(words, limits, at) })
    or (any low: Length {
      any high: Length { low < high and is_true_with_two(words, limits, low, high) }
    })
}

spec fn is_true_with_one(words: Str, limits: Limits, at: Length) -> Bool {
  said = in_meters(at)

  // Each sentence comes with its verdicts under that length, at it, and over it.
  readings: List<(Text, [Verdict; 3])> = [
    ("Easy up to {said}", [:easy, :easy, :unknown]),
    ("Difficult from {said}", [:unknown, :difficult, :difficult]),
    ("Disputed up to {said}, difficult beyond", [:disputed, :disputed, :difficult]),
    ("Easy under {said}, disputed at {said}, difficult beyond", [:easy, :disputed, :difficult]),
  ]

  any (sentence, meant) in readings {
    words == sentence and every length: Length { limits.verdict(length) == meant[side(length, at)] }
  }
}

spec fn is_true_with_two(words: Str, limits: Limits, low: Length, high: Length) -> Bool {
  (first, second) = (in_meters(low), in_meters(high))

  // The verdicts are under the first length, at it, between the two, at the second, and over it.
  readings: List<(Text, [Verdict; 5])> = [
    (
      "Easy up to {first}, difficult from {second}",
      [:easy, :easy, :unknown, :difficult, :difficult],
    ),
    (
      "Easy under {first}, disputed up to {second}, difficult beyond",
      [:easy, :disputed, :disputed, :disputed, :difficult],
    ),
  ]

  any (sentence, meant) in readings {
    words == sentence and every length: Length {
      limits.verdict(length) == meant[side(length, low) + side(length, high)]
    }
  }
}

// This is 0 under the mark, 1 at it, and 2 over it.
spec fn side(length: Length, mark: Length) -> Int { Int(length >= mark) + Int(length > mark) }
