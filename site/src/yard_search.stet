// Finding a listed yard by its name, for the pickers and for the form that adds one.
import text_search
import ../../share/listing { Listing }
import ../../share/names { name_key }
import ../../src/yards { Yard }

pub fn as_listing(yard: Yard) -> Listing {
  Listing { id: yard.id, name: yard.details.name, address: yard.details.address }
}

const most_options = 50

// What a picker offers for what's been typed. A yard whose name counts as the same comes first.
pub fn yards_to_offer(listed: [Yard], typed: Str) -> List<Listing> {
  typed_key = name_key(typed)
  var same = List<Listing>(), others = List<Listing>()
  for yard in listed.map(as_listing) {
    if name_key(yard.name) == typed_key {
      same.push(yard)
    } else if has_every_word(yard.label(), typed) {
      others.push(yard)
    }
  }

  same.append(others)
  same.truncate(most_options)
  same
}

// A name that was refused as taken, and the yard that holds it, perhaps from before a rename.
pub data Taken { name: Text, holder_id: Text }

// The yard that holds the name comes first, and then those whose names are nearest to it in length.
pub fn similar_to(name: Str, taken: Taken?, listed: [Yard]) -> List<Yard> {
  typed_key = name_key(name)

  // The holder stays in view while they add a town to the name that was refused.
  holder_id = if taken is some(it) and typed_key.contains(name_key(it.name)) {
    taken?.holder_id
  } else {
    none
  }

  has_words = name.trim().char_count() >= 3
  listed
    .filter(yard => {
      yard.id == holder_id
        or overlap(name_key(yard.details.name), typed_key)
        or (has_words and has_every_word(yard.details.name, name))
    })
    .sorted_by(yard => {
      yard_key = name_key(yard.details.name)
      (yard.id != holder_id, yard_key != typed_key, (Int(yard_key.size) - typed_key.size).abs())
    })
}

// Whether one of these keys has the other in it, as "Mill Lane Depot" has "Mill Lane".
fn overlap(one: Str, other: Str) -> Bool {
  not one.is_empty() and not other.is_empty() and (one.contains(other) or other.contains(one))
}

fn has_every_word(text: Str, typed: Str) -> Bool {
  typed.split(' ').list().all(word => text_search.contains(text, word))
}
