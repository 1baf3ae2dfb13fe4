// The designer's own words: how typed text is cleaned, and what a respondent can see of it.
import unicode

// A title, a heading, a question or a label.
pub type Wording = Text where is_wording(it), "must be one line, and not blank"

fn is_wording(text: Str) -> Bool {
  not unicode.trim(text).is_empty() and not text.chars.any(char => char.is_unsafe_to_print())
}

// What a respondent can see of some wording. She can't count spaces, see invisible characters, or
// tell how an accent was typed.
pub fn appearance_of(wording: Str) -> Text {
  var visible = ""
  for char in wording.chars {
    if not unicode.is_default_ignorable(char) { visible.push_char(char) }
  }

  unicode.nfc(unicode.words(visible).join(" "))
}

// Tidies what was typed or pasted into one line with single spaces. Returns none if none of it
// would show.
pub fn wording_of(typed: Str) -> Wording? {
  var printable = ""
  for char in typed.chars {
    if not char.is_unsafe_to_print() {
      printable.push_char(char)
    } else if not unicode.is_default_ignorable(char) {
      printable.push(' ')  // A line break parts two words, but a direction mark doesn't.
    }
  }

  if appearance_of(printable).is_empty() { return none }
  Wording.of(printable.words().list().join(" "))
}
