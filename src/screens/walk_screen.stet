// Walks through the form as an invented respondent.
import extra/term_ui as ui
import /src/app { App, Walking }
import /src/form { Form, needs_clauses }
import /src/walk { Answered, Checked, Walk }
import ./look

const one_tick_keys: List<(Str, Str)> = [("↑↓", "choose"), ("Enter", "answer")]

const tick_all_keys: List<(Str, Str)> = [
  ("↑↓", "choose"),
  ("Space", "tick, untick"),
  ("Enter", "go on"),
]

const other_keys: List<(Str, Str)> = [
  ("b", "leave blank"),
  ("Backspace", "go back"),
  ("n", "new respondent"),
  ("Esc", "outline"),
]

pub fn show(edit app: App) {
  form = app.outline.form
  var is_tick_all = false
  if edit app.mode is :walk(walking) {
    show_trail(form, walking.walk)
    match walking.walk.current {
      some(at) => {
        is_tick_all = form.questions[at].is_tick_all()
        ask(form, at, edit walking) catch refusal { app.notice = :refused(refusal.message) }
      }
      none => show_summary(form, walking.walk)
    }

    if ui.is_pressed(:backspace) { walking.go_back(form) }
    if ui.is_pressed(:char('n')) { walking = Walking { walk: Walk(form) } }
  }

  if ui.is_pressed(:escape) { app.mode = :outline }
  if is_tick_all or app.notice is not none { look.notice(app.notice) }
  look.key_help((if is_tick_all { tick_all_keys } else { one_tick_keys }) + other_keys)
}

fn show_trail(form: Form, walk: Walk) {
  ui.panel("Walk-through", height: :fill, () => {
    ui.scroll_list("trail", walk.trail.size, follows_end: true, takes_focus: false, index => {
      match walk.trail[index] {
        :answered(answered) => show_answered(form, answered)
        :checked(checked) => show_checked(form, checked)
      }
    })
  })
}

fn show_answered(form: Form, answered: Answered) {
  question = form.questions[answered.at]
  answer = if answered.is_blank {
    "(left blank)"
  } else if question.choices.is_empty() {
    "(written)"
  } else {
    answered.ticked.map(box => question.choices[box].quoted()).join(", ")
  }

  look.hanging("{answered.at + 1}.", "{question.wording} {answer}")
  if form.go_to(answered.at, answered.exit) is some(target) {
    look.hanging("", "→ Go to {form.name_of(target)}.", look.go_to)
  }
}

fn show_checked(form: Form, checked: Checked) {
  asking = "Check {form.check_letter(checked.at)}: {check_words(form, checked.at)}"
  look.hanging("◆", "{asking}{if checked.applies { "Yes" } else { "No" }}.", look.check_back)
  look.hanging("", "→ Go to {form.name_of(checked.target)}.", look.go_to)
}

// A check-back is put in one sentence, unless that would run on from a box that's ruled out. Then
// it's listed as it is on paper.
fn check_words(form: Form, at: Size) -> Text {
  audience = form.questions[at].audience
  for index, group in audience {
    if needs_clauses(group) or (group.rules_out() and index < audience.size - 1) {
      return form.check_lines(at).map(line => "{line.bullet}{line.words}\n").join("")
    }
  }

  "did you tick {audience.map(group => form.describe(group)).join("; or ")}? "
}

fn ask(form: Form, at: Size, edit walking: Walking) {
  question = form.questions[at]
  ui.panel("Question {at + 1}", () => {
    ui.text(question.wording, style: look.strong)
    if question.is_tick_all() { ui.text("Tick all that apply.") }
    if question.is_optional() { ui.text("You may leave this blank.") }
    ticked = copy walking.ticked
    walking.selected = ui.list(
      "choices",
      max(question.choices.size, 1),
      walking.selected,
      height: :at_most(8),
      box => {
        choice = question.choices.get(box) else return ui.text("(a written answer)")
        is_ticked = question.is_tick_all() and ticked.has(box)
        ui.text("[{if is_ticked { "x" } else { " " }}] {look.marked_label(choice)}")
      },
    )
  })

  if question.is_tick_all() and ui.is_pressed(:char(' ')) { walking.toggle_selected(question) }
  if ui.is_pressed(:enter) { walking.go_on(form, question) }
  if ui.is_pressed(:char('b')) { walking.leave_blank(form, question) }
}

fn show_summary(form: Form, walk: Walk) {
  asked = Set.of(walk.asked())
  var skipped = List<Text>()
  for at in 0..form.questions.size {
    if not asked.has(at) { skipped.push("{at + 1}") }
  }

  ui.panel("The end", () => {
    ui.text(
      "Asked {asked.size} of {form.questions.size.with_noun("question", "questions")}.",
      style: look.strong,
    )
    if skipped.is_empty() { return }
    ui.scroll("skipped", height: :at_most(5), () => ui.text("Skipped: {skipped.join(", ")}"))
  })
}
