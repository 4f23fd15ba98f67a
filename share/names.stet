// Which names count as the same.
import unicode

// Names that read the same have the same key, whichever keyboard they came from.
pub fn name_key(name: Str) -> Text {
  var letters = ""
  for letter in unicode.nfkc(name).chars {
    if leaves_a_mark(letter) { letters.push_char(plain_form(letter)) }
  }

  unicode.name_key(letters)
}

fn leaves_a_mark(letter: Char) -> Bool {
  not (letter.is_space()
    or unicode.is_default_ignorable(letter)
    or unicode.category(letter) is :control)
}

// A phone curls quotes and lengthens dashes as they're typed.
fn plain_form(letter: Char) -> Char {
  match letter {
    '‘' | '’' | 'ʼ' => '\''
    '“' | '”' => '"'
    else => if unicode.category(letter) is :dash_punctuation { '-' } else { letter }
  }
}
