// An installer tells floors and cars apart by these, so they have to show up when they're printed.
import unicode

pub type Label = Text where is_legible(it, 16), "must have 1 to 16 printable characters"
pub type Name = Text where is_legible(it, 100), "must have 1 to 100 printable characters"

fn is_legible(text: Str, max_chars: Int) -> Bool {
  text.char_count() <= max_chars
    and not text.chars.any(char => char.is_unsafe_to_print())
    and text.chars.any(char => not char.is_space() and not unicode.is_default_ignorable(char))
}

// Names that read the same have the same key, whatever their case, their kinds of space and dash,
// and their invisible characters.
pub fn key(name: Str) -> Text {
  var visible = ""
  for char in name.chars {
    if unicode.is_default_ignorable(char) { continue }
    visible.push_char(if char is '\u{2010}'..='\u{2015}' | '\u{2212}' { '-' } else { char })
  }

  unicode.name_key(unicode.words(visible).join(" "))
}
