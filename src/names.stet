import unicode

// A name that the whole club is shown.
pub type Name = Text where is_name(it), "must be 1 to 100 printable characters"

fn is_name(text: Str) -> Bool {
  text.char_count() <= 100
    and not visible_words(text).is_empty()
    and not text.chars.any(letter => letter.is_unsafe_to_print())
}

// Two names have the same key if they differ only in case, spaces, invisible characters or the kind
// of an i. The invisible ones go first, since one can part two spaces, or an accent from its
// letter.
pub fn key(name: Str) -> Text {
  with_plain_i(unicode.name_key(visible_words(name).join(" ")))
}

const blank_braille_cell: Char = '\u{2800}'

fn visible_words(text: Str) -> List<Text> {
  var visible = ""
  for letter in text.chars {
    if letter == blank_braille_cell {
      visible.push(' ')
    } else if not unicode.is_default_ignorable(letter) {
      visible.push_char(letter)
    }
  }

  unicode.words(visible).map(word => "{word}")
}

const dotless_i: Char = '\u{131}'
const dot_above: Char = '\u{307}'

// Turkish pairs I with ı, and İ with i. In small letters, İ has become an i and a dot above.
fn with_plain_i(small: Str) -> Text {
  var plain = "", is_on_i = false
  for letter in unicode.nfd(small).chars {
    if is_on_i and letter == dot_above { continue }
    plain.push_char(if letter == dotless_i { 'i' } else { letter })
    is_on_i = letter == 'i' or letter == dotless_i or (is_on_i and goes_before_dot(letter))
  }

  unicode.nfc(plain)
}

// Unicode puts a letter's marks in order, so one below it comes between it and its dot.
fn goes_before_dot(mark: Char) -> Bool { unicode.nfd("{dot_above}{mark}") == "{mark}{dot_above}" }

expect is_name("Zoë O'Neill") and is_name("é".repeat(100))
expect not is_name(each("", " ", "\u{a0}", "ann\nbo", "x".repeat(101)))
