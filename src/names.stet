import unicode

// A name that the whole club is shown.
pub type Name = Text where is_name(it), "must be 1 to 100 printable characters"

fn is_name(text: Str) -> Bool {
  text.char_count() <= 100
    and not unicode.trim(without_invisible(text)).is_empty()
    and not text.chars.any(letter => letter.is_unsafe_to_print())
}

// Two names have the same key if they differ only in case, padding or invisible characters. Those
// go first, since one can shield a space from being trimmed, or part an accent from its letter.
pub fn key(name: Str) -> Text { unicode.name_key(without_invisible(name)) }

fn without_invisible(text: Str) -> Text {
  var visible = ""
  for letter in text.chars {
    if not unicode.is_default_ignorable(letter) { visible.push_char(letter) }
  }

  visible
}

expect is_name("Zoë O'Neill") and is_name("é".repeat(100))
expect not is_name(each("", " ", "\u{a0}", "ann\nbo", "x".repeat(101)))
