// Walks through the form as an invented respondent.
import extra/term_ui as ui
import /src/app { App, Walking }
import /src/form { Form }
import /src/walk { Answered, Checked, Walk }
import ./look

const keys = [
  ("↑↓", "choose"),
  ("Enter", "answer"),
  ("Backspace", "go back"),
  ("n", "new respondent"),
  ("Esc", "outline"),
]

pub fn show(edit app: App) {
  form = app.outline.form
  if edit app.mode is :walk(walking) {
    show_trail(form, walking.walk)
    match walking.walk.current {
      some(at) => ask(form, at, edit walking)
      none => show_summary(form, walking.walk)
    }

    if ui.is_pressed(:backspace) and walking.walk.go_back(form) is some(ticked) {
      walking.selected = ticked.first() else 0
    }

    if ui.is_pressed(:char('n')) { walking = Walking { walk: Walk(form) } }
  }

  if ui.is_pressed(:escape) { app.mode = :outline }
  look.key_help(keys)
}

fn show_trail(form: Form, walk: Walk) {
  ui.panel("Walk-through", height: :fill, () => {
    ui.scroll_list("trail", walk.trail.size, follows_end: true, takes_focus: false, index => {
      match walk.trail[index] {
        :answered(answered) => show_answered(form, answered)
        :checked(checked) => show_checked(form, checked)
      }
    })
  })
}

fn show_answered(form: Form, answered: Answered) {
  question = form.questions[answered.at]
  answer = if question.choices.is_empty() {
    "(written)"
  } else {
    answered.ticked.map(box => question.choices[box].quoted()).join(", ")
  }

  look.hanging("{answered.at + 1}.", "{question.wording} {answer}")
  if form.go_to(answered.at, answered.exit) is some(target) {
    look.hanging("", "→ Go to {form.name_of(target)}.", look.go_to)
  }
}

fn show_checked(form: Form, checked: Checked) {
  groups = form.questions[checked.at].audience.map(group => form.describe(group))
  asking = "Check {form.check_letter(checked.at)}: did you tick {groups.join("; or ")}?"
  look.hanging("◆", "{asking} {if checked.applies { "Yes" } else { "No" }}.", look.check_back)
  look.hanging("", "→ Go to {form.name_of(checked.target)}.", look.go_to)
}

fn ask(form: Form, at: Size, edit walking: Walking) {
  question = form.questions[at]
  ui.panel("Question {at + 1}", () => {
    ui.text(question.wording, style: look.strong)
    walking.selected = ui.list(
      "choices",
      max(question.choices.size, 1),
      walking.selected,
      height: :at_most(8),
      exit => {
        ui.text(
          if question.choices.is_empty() {
            "(a written answer)"
          } else {
            "[ ] {question.choices[exit].label}"
          }
        )
      },
    )
  })

  if ui.is_pressed(:enter) {
    walking.walk.answer(form, if question.choices.is_empty() { [] } else { [walking.selected] })
    walking.selected = 0
  }
}

fn show_summary(form: Form, walk: Walk) {
  asked = Set.of(walk.asked())
  var skipped = List<Text>()
  for at in 0..form.questions.size {
    if not asked.has(at) { skipped.push("{at + 1}") }
  }

  ui.panel("The end", () => {
    ui.text(
      "Asked {asked.size} of {form.questions.size.with_noun("question", "questions")}.",
      style: look.strong,
    )
    if skipped.is_empty() { return }
    ui.scroll("skipped", height: :at_most(5), () => ui.text("Skipped: {skipped.join(", ")}"))
  })
}
