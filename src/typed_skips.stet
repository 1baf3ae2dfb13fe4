// Recognizes a skip that's typed into the wording. A respondent would obey it, but no move would
// rewrite it.
import unicode
import ./survey { Item, Survey }
import ./wording { appearance_of }

// What has to be true of a survey for its form to be saved. It covers all of the designer's words.
pub spec fn is_free_of_typed_skips(survey: Survey) -> Bool {
  is_plain(survey.title) and every item in survey.items { is_plain_item(item) }
}

pub spec fn is_plain_item(item: Item) -> Bool {
  match item {
    :heading(title) => is_plain(title)
    :question(question) => is_plain(question.wording)
      and every choice in question.choices { is_plain(choice.label) }
  }
}

// With `returns`, the proofs don't have to assume that the text functions end.
pub spec fn is_plain(wording: Str) -> Bool {
  has_typed_skip(wording) returns _ and not has_typed_skip(wording)
}

pub fn has_typed_skip(wording: Str) -> Bool {
  seen = appearance_of(wording).lower_ascii()
  has_skip_with_arrow(seen) or has_skip_in_words(seen)
}

fn has_skip_with_arrow(seen: Str) -> Bool {
  pieces = seen.split_text("go to").map(piece => "{piece}")
  any at in 1..pieces.size {
    ends_in_arrow(pieces[at - 1].trim_end())
      and not (pieces[at].get(0) is some(next) and next.is_letter())
  }
}

fn ends_in_arrow(text: Str) -> Bool {
  ["->", "–>", "—>", "=>", ">>"].any(arrow => text.ends_with(arrow))
    or (text.char_list().last() is some(last) and is_arrow(last))
}

// Unicode's blocks of arrows, and its triangles that point right.
fn is_arrow(char: Char) -> Bool {
  char is '←'..='⇿' | '▶'..='▻' | '➔'..='➾' | '⟰'..='⟿' | '⤀'..='⥿' | '⬀'..='⬑' | '⭠'..='⮹'
    | '🠀'..='🢭'
}

fn has_skip_in_words(seen: Str) -> Bool {
  tokens = tokens_of(seen)
  any at in 0..tokens.size {
    match tokens[at..] {
      ["go" | "skip", "to", "question" | "questions", ..] => true
      ["go" | "skip", "to", "q", next, ..] => next.chars.all(char => unicode.is_digit(char))
      else => false
    }
  }
}

// Splits text into words and single characters, and leaves out the spaces. A word has only Latin
// letters, so that one is found in the middle of a language that has no spaces.
fn tokens_of(text: Str) -> List<Text> {
  var tokens = List<Text>(), is_in_word = false
  for char in text.chars {
    is_latin = unicode.is_letter(char) and unicode.script(char) is :latin
    if is_latin and is_in_word {
      tokens[tokens.size - 1].push_char(char)
    } else if char != ' ' {
      tokens.push("{char}")
    }

    is_in_word = is_latin
  }

  tokens
}
