// An approval keeps a fingerprint of each warning that was shown. A copy would keep a driver's
// words after they'd removed them, and a busy yard's would be saved again for each run.
import codec
import sha256
import ../share/fit { Visit }

pub type Fingerprint = Text

// It stands for one difficult review as it reads, and an easy one has none. These are saved, so
// writing them differently would have every run that was approved over a warning checked again.
pub fn fingerprint(review_id: Str, visit: Visit) -> Fingerprint? {
  claim (result is none) == (visit.rating is :easy)

  Visit { length, light, rating, day, note } = visit
  if rating is :easy { return none }
  codec.base64(sha256.sha256("{review_id} {length} {light.name} {rating.name} {day} {note}"))
}
