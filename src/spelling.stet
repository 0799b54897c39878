// What counts as the same name. Text that's pasted from a web page often has odd spaces, and
// characters that show nothing.
import unicode

// Unicode calls this a symbol, but it's the space of Braille and looks like any other.
const braille_blank: Char = '\u{2800}'

// Drops the characters that show nothing, such as a zero-width space or a soft hyphen.
pub fn visible(text: Str) -> Text {
  var shown = ""
  for char in text.chars {
    if unicode.is_default_ignorable(char) or unicode.category(char) is :format { continue }
    shown.push_char(if char == braille_blank { ' ' } else { char })
  }

  shown
}

// The words that show, with one ordinary space between them.
pub fn tidy(text: Str) -> Text { unicode.words(visible(text)).join(" ") }

// Two names are the same if they have the same key, whatever their case and spacing.
pub fn key(name: Str) -> Text { unicode.name_key(tidy(name)) }
