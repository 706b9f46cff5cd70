import unicode

// A name that the whole club is shown.
pub type Name = Text where is_name(it), "must be 1 to 100 printable characters"

fn is_name(text: Str) -> Bool {
  text.char_count() <= 100
    and not unicode.trim(text).is_empty()
    and not text.chars.any(letter => letter.is_unsafe_to_print())
}

expect is_name("Zoë O'Neill") and is_name("é".repeat(100))
expect not is_name(each("", " ", "\u{a0}", "ann\nbo", "x".repeat(101)))
