// Recognizes a skip that's typed into the wording. A respondent would obey it, but no move would
// rewrite it.
import unicode
import ./survey { Item, Survey, appearance_of, has_go_to }

// What has to be true of a survey for its form to be saved. It covers all of the designer's words.
pub spec fn is_free_of_typed_skips(survey: Survey) -> Bool { are_plain(survey.title, survey.items) }

pub spec fn are_plain(title: Str, items: [Item]) -> Bool {
  is_plain(title) and every item in items {
    match item {
      :heading(heading) => is_plain(heading)
      :question(question) => is_plain(question.wording)
        and every choice in question.choices { is_plain(choice.label) }
    }
  }
}

// With `returns`, the proofs don't have to assume that the text functions end.
spec fn is_plain(wording: Str) -> Bool {
  has_typed_skip(wording) returns _ and not has_typed_skip(wording)
}

pub fn has_typed_skip(wording: Str) -> Bool { has_go_to(wording) or has_skip_in_words(wording) }

fn has_skip_in_words(wording: Str) -> Bool {
  seen = appearance_of(wording).lower_ascii()
  tokens = tokens_of(seen)
  any at in 0..tokens.size {
    match tokens[at..] {
      ["go" | "skip", "to", "question" | "questions", ..] => true
      ["go" | "skip", "to", "q", next, ..] => next.chars.all(char => unicode.is_digit(char))
      else => false
    }
  }
}

// Splits text into words and single characters, and leaves out the spaces. A word has only Latin
// letters, so that one is found in the middle of a language that has no spaces.
fn tokens_of(text: Str) -> List<Text> {
  var tokens = List<Text>(), is_in_word = false
  for char in text.chars {
    is_latin = unicode.is_letter(char) and unicode.script(char) is :latin
    if is_latin and is_in_word {
      tokens[tokens.size - 1].push_char(char)
    } else if char != ' ' {
      tokens.push("{char}")
    }

    is_in_word = is_latin
  }

  tokens
}
