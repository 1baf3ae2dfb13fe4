// The main screen: every section and question, with the skips that follow from their order.
import extra/term_ui as ui
import /src/app { App }
import /src/audience_words { describe }
import /src/exits { has_exit }
import /src/form { Form }
import /src/outline { Outline }
import /src/question_words { quoted, tick_all_note }
import /src/skips { Target }
import /src/survey { Question }
import ./look

const first_steps = "Press e to name the survey, and a to add its first question."

const typed_skip_flag = "Typed skip: take it out, and use w to say who answers."

const keys = [
  ("↑↓", "select"),
  ("[ ]", "move up, down"),
  ("a", "add question"),
  ("n", "new section"),
  ("e", "edit"),
  ("d", "delete"),
  ("w", "who answers"),
  ("v", "view"),
  ("u", "undo"),
  ("r", "redo"),
  ("t", "try it"),
  ("p", "preview"),
  ("s", "save form"),
  ("q", "quit"),
]

pub fn show(edit app: App, save_form: fn(edit App)) {
  form = app.outline.form
  counts = "{form.questions.size.with_noun("question", "questions")}, "
    + form.check_count().with_noun("check-back", "check-backs")
  ui.panel("Outline: {counts}", height: :fill, () => {
    selected = ui.list("outline", app.outline.row_count(), app.outline.selected, row => {
      show_row(app.outline, row)
    })

    app.outline.select(selected)
  })

  // A dialog shows its own notice and keys.
  if app.mode is not :outline { return }
  handle_keys(edit app, save_form)
  look.notice(app.notice)
  look.key_help(keys)
}

fn handle_keys(edit app: App, save_form: fn(edit App)) {
  if ui.is_pressed(:char('a')) { app.start_question() }
  if ui.is_pressed(:char('n')) { app.start_section() }
  if ui.is_pressed(:char('e')) or ui.is_pressed(:enter) { app.start_editing() }
  if ui.is_pressed(:char('w')) { app.start_audience() }
  if ui.is_pressed(:char('v')) { app.mode = :whole_row }
  if ui.is_pressed(:char('[')) { app.move(:up) }
  if ui.is_pressed(:char(']')) { app.move(:down) }
  if ui.is_pressed(:up, mods: :shift) { app.move(:up) }
  if ui.is_pressed(:down, mods: :shift) { app.move(:down) }
  if ui.is_pressed(:char('d')) { app.delete() }
  if ui.is_pressed(:char('u')) { app.undo() }
  if ui.is_pressed(:char('r')) { app.redo() }
  if ui.is_pressed(:char('t')) { app.start_walk() }
  if ui.is_pressed(:char('p')) { app.start_preview() }
  if ui.is_pressed(:char('s')) { save_form(edit app) }
  if ui.is_pressed(:char('q')) { ui.quit() }
}

// The outline moves by whole rows, so it can't show all of one that's taller than the screen.
pub fn show_whole_row(edit app: App) {
  ui.panel("View", height: :fill, () => {
    ui.scroll("row", () => show_row(app.outline, app.outline.selected))
  })

  if ui.is_pressed(:escape) { app.mode = :outline }
  look.key_help([("↑↓", "scroll"), ("Esc", "outline")])
}

fn show_row(outline: Outline, row: Size) {
  has_typed_skip = outline.has_typed_skip_at(row)
  match outline.item_at(row) {
    none => {
      ui.text(outline.form.survey.title, style: look.strong, align: :center)
      if has_typed_skip { flag(typed_skip_flag) }
      if outline.row_count() == 1 { ui.text(first_steps, align: :center) }
    }
    some(:heading(title)) => {
      ui.text(title, style: look.heading)
      if has_typed_skip { flag(typed_skip_flag) }
    }
    some(:question(question)) => show_question(outline.form, question, has_typed_skip)
  }
}

fn flag(problem: Str) { look.hanging("!", problem, look.problem) }

fn show_question(form: Form, question: Question, has_typed_skip: Bool) {
  at = form.position_of(question.id)
  skips = form.skips[at]
  if skips.check_exit is some(exit) {
    check = "Check {form.check_letter(at)}: look back, and if question {at + 1} doesn't apply, "
    look.hanging("◆", "{check}go to {form.name_of(exit)}.", look.check_back)
  }

  // The flag comes before the choices, since a long list of them can run off the screen.
  look.hanging("{at + 1}.", question.wording, look.strong)
  if has_typed_skip { flag(typed_skip_flag) }
  if question.is_tick_all() { look.hanging("", tick_all_note) }
  if question.is_optional() { look.hanging("", look.optional_mark) }
  if not question.choices.is_empty() {
    look.hanging("", question.choices.map(choice => look.marked_label(choice)).join(" / "))
  }

  for index, group in question.audience {
    look.hanging("", "{look.group_lead(index)} ticked {describe(form, group)}", look.audience)
  }

  if skips.is_never_asked { flag("Nobody can give those answers.") }

  for instruction in instructions(form, at) { look.hanging("", "→ {instruction}", look.go_to) }
}

// Choices that lead to the same place share an instruction, as in "If “No”, go to question 12."
fn instructions(form: Form, at: Size) -> List<Text> {
  choices = form.questions[at].choices
  for_any_answer = if has_exit(form.questions[at], :blank) { "If answered," } else { "Then" }
  var labels_by_target = Map<Target, List<Text>>()
  for box, choice in choices {
    target = form.go_to(at, :beside(box)) else continue
    labels_by_target.get_or_insert(target, []).push(quoted(choice))
  }

  var lines = labels_by_target.map((target, labels) => {
    if labels.size == choices.size { return "{for_any_answer} go to {form.name_of(target)}." }
    "If {labels.join(" or ")}, go to {form.name_of(target)}."
  })

  if form.go_to(at, :below) is some(target) {
    lead = if lines.is_empty() { for_any_answer } else { "If any of the other boxes," }
    lines.push("{lead} go to {form.name_of(target)}.")
  }

  if form.go_to(at, :blank) is some(target) {
    lines.push("If left blank, go to {form.name_of(target)}.")
  }

  lines
}
