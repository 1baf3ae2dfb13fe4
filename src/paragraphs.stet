// Wraps text to the width of the printed page.
import unicode
import unicode/wrapping
import ./wording { appearance_of }

pub const page_width = 76

// This much of a label stays with its arrow. It's enough for "(tick this by itself)".
const closing_width = 24

// The spaces at which a line mustn't end. Each is a no-break space while the text is wrapped, if
// it's `followed_by` this. The line may still end inside what follows.
table Joint     | loose: Str  | glued: Str       | followed_by: Str {
  // A line that began with the "2." of "question 2." would look like the start of that question.
  before_number | "question " | "question\u{a0}" | ""
  // One that began with a typed "[ ]" would look like a choice.
  before_box    | " ["        | "\u{a0}["        | " ]"
}

// Wraps the text after `lead`, which is ASCII, and indents the later lines to match.
pub fn paragraph(lead: Str, text: Str) -> Text {
  room = page_width - lead.size
  spaced = wrapping.at_spaces(glued(text), F64(room), word => F64(unicode.display_width(word)))
  lines = spaced.flat_map(line => cut_to_fit(line, room))
  lead + unglued(lines.join("\n{" ".repeat(lead.size)}"))
}

// Wraps a label like `paragraph`, but with its last words together on a line that ends by this
// column, so that an arrow can follow them.
pub fn paragraph_ending_by(column: Int, lead: Str, label: Str) -> Text {
  text = glued(without_unseen_end(label))
  closing = last_words(text, column - lead.size)
  wrapped = paragraph(lead, text)
  last_width = unicode.display_width(wrapped.cut_last('\n').1 else wrapped)
  if lead.size + unicode.display_width(closing) <= last_width <= column { return wrapped }
  "{paragraph(lead, text.trim_suffix(closing))}\n{paragraph(" ".repeat(lead.size), closing)}"
}

fn glued(take text: Text) -> Text {
  for joint in Joint.all {
    text = text.replace(joint.loose + joint.followed_by, joint.glued + joint.followed_by)
  }

  text
}

fn unglued(take text: Text) -> Text {
  for joint in Joint.all { text = text.replace(joint.glued, joint.loose) }
  text
}

// Breaks a word that's wider than the page, or a sentence in a language that has no spaces.
fn cut_to_fit(line: Str, room: Int) -> List<Text> {
  if unicode.display_width(line) <= room { return [line] }
  var pieces = List<Text>(), piece = ""
  for character in unicode.graphemes(line) {
    if unicode.display_width(piece) + unicode.display_width(character) > room {
      pieces.push(replace(edit piece, ""))
    }

    piece.add(character)
  }

  pieces + [piece]
}

fn without_unseen_end(label: Str) -> Text {
  characters = unicode.graphemes(label).list()
  last =
    characters.find_last_where(character => not appearance_of(character).is_empty()) else return ""
  characters[..=last].join("").words().list().join(" ")
}

// Only a word that's wider than `room` is broken.
fn last_words(text: Str, room: Int) -> Text {
  words = last_pieces(text.words().list(), " ")
  if unicode.display_width(words) <= room { return words }
  last_pieces(unicode.graphemes(words).list(), "")
}

// Joins the last piece, and as many before it as fit in `closing_width`.
fn last_pieces(pieces: [Str], gap: Str) -> Text {
  var first = max(pieces.size - 1, 0)
  while first > 0 and unicode.display_width(pieces[first - 1..].join(gap)) <= closing_width {
    first -= 1
  }

  pieces[first..].join(gap)
}
