// Each digest pins the forms of several hundred sample surveys, so that no change alters them by
// accident. Take a new one only when the forms are meant to change.
import codec
import sha256
import unicode
import ./form { Form }
import ./paper { text_of }
import ./paragraphs { page_width }
import ./printing { without_spaces }
import ./samples {
  awkward_survey, mixed_survey, product_survey, product_survey_with_boxes, random_survey,
  varied_survey,
}
import ./survey { Group, Survey }

const alone_note_width = " (tick this by itself)".size
const room_after_box = page_width - "     [ ] ".size

// Whether one of the question's arrows has no room after its widest label.
fn has_crowded_arrow(form: Form, at: Size) -> Bool {
  widths = form.questions[at].choices.map(choice => {
    unicode.display_width(choice.label) + if choice.stands_alone { alone_note_width } else { 0 }
  })

  any position in 0..widths.size {
    form.go_to(at, :beside(position)) is some(target)
      and widths.any(
        width => width + unicode.display_width("  → Go to {form.name_of(target)}") > room_after_box
      )
  }
}

fn rules_out_among_others(group: Group) -> Bool {
  group.conditions.size > 1 and group.conditions.any(condition => condition.ruled_out.size > 0)
}

// The part of a form that the digests cover. That's all of it, but for the spacing at a question
// whose arrows can't line up, and what a check-back asks about a group that rules a box out and has
// other conditions. paragraphs.tests and audience_words.tests check those.
fn pinned_text(sample: Survey) -> Text {
  form = Form(sample)
  blocks = text_of(form).split_text("\n\n").map(block => {
    for at, question in form.questions {
      if block.starts_with("{at + 1}. ".pad_start(5)) and has_crowded_arrow(form, at) {
        return without_spaces(block)
      }

      if block.starts_with("CHECK")
          and block.contains("[ ] Yes  → Go to question {at + 1}\n")
          and question.audience.any(group => rules_out_among_others(group)) {
        lines = block.lines()
        return "{lines[0]}\n{lines.last_items(2).join("\n")}"
      }
    }

    "{block}"
  })

  blocks.join("\n\n")
}

test "surveys with one tick at each question keep their forms" {
  var samples = List.filled_by(20, seed => product_survey(u64(seed)))
  for seed in 0..300 {
    samples.append([random_survey(u64(seed)), awkward_survey(u64(seed))])
  }

  forms = samples.map(sample => pinned_text(sample)).join("")
  expect codec.hex(sha256.sha256(forms))
    == "130367f9b3dff7e8b8fc3b965985eac6d76687fc85411e0f5c8f8c1c75943754"
}

test "surveys with no optional question keep their forms" {
  var samples = List.filled_by(20, seed => product_survey_with_boxes(u64(seed)))
  for seed in 0..300 {
    samples.append([
      mixed_survey(u64(seed)),
      varied_survey(u64(seed), is_awkward: true, has_tick_alls: true),
    ])
  }

  forms = samples.map(sample => pinned_text(sample)).join("")
  expect codec.hex(sha256.sha256(forms))
    == "0dc77dbcd993aaf651505e9741aa0645e80c0b326414e832ff13844ee43628f7"
}
