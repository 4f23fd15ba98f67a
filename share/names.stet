// Which names count as the same.
import unicode

// Names that read the same have the same key, whichever keyboard they came from.
pub fn name_key(name: Str) -> Text {
  var letters = ""
  for letter in unicode.nfkc(name).chars {
    if leaves_a_mark(letter) { letters.push_char(plain_form(letter)) }
  }

  unicode.name_key(letters)
}

fn leaves_a_mark(letter: Char) -> Bool {
  not (letter.is_space()
    or unicode.is_default_ignorable(letter)
    or unicode.category(letter) is :control)
}

// A phone curls quotes and lengthens dashes as they're typed.
fn plain_form(letter: Char) -> Char {
  match letter {
    '‘' | '’' | 'ʼ' => '\''
    '“' | '”' => '"'
    else => if unicode.category(letter) is :dash_punctuation { '-' } else { letter }
  }
}

// Whether one of these keys has the other in it, as "Mill Lane Depot" has "Mill Lane".
pub fn overlap(one: Str, other: Str) -> Bool {
  not one.is_empty() and not other.is_empty() and (one.contains(other) or other.contains(one))
}

// When a yard's name is refused as taken, the refusal's code is this, and then its holder's id.
pub const held_by = "name_held_by:"
