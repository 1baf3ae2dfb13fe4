// Walks through the form as an invented respondent.
import extra/term_ui as ui
import extra/tui { Run }
import /src/app { App, Walking }
import /src/audience_words { brief_check }
import /src/form { Form }
import /src/question_words { notes_of, quoted }
import /src/survey { Question }
import /src/walk { Answered, Checked, Walk }
import ./look
import ./walk_layout { Layout, box_count, go_to_first_page, show_pages }

const one_tick_keys: List<(Str, Str)> = [("↑↓", "choose"), ("Enter", "answer")]

const tick_all_keys: List<(Str, Str)> = [
  ("↑↓", "choose"),
  ("Space", "tick, untick"),
  ("Enter", "go on"),
]

const other_keys: List<(Str, Str)> = [
  ("b", "leave blank"),
  ("Backspace", "go back"),
  ("n", "new respondent"),
  ("Esc", "outline"),
]

const paging_keys: List<(Str, Str)> = [("PgUp PgDn", "scroll question")]

pub fn show(edit app: App) {
  form = app.outline.form
  :walk(walking) = edit app.mode else return
  layout = show_panels(form, edit walking)
  is_tick_all = walking.walk.current is some(at) and form.questions[at].is_tick_all()

  take_answer(form, edit walking) catch refusal { app.notice = :refused(refusal.message) }
  if ui.is_pressed(:backspace) { walking.go_back(form) }
  if ui.is_pressed(:char('n')) {
    walking = Walking { walk: Walk(form) }
    go_to_first_page()
  }

  if ui.is_pressed(:escape) { app.mode = :outline }

  if is_tick_all or app.notice is not none { look.notice(app.notice) }
  var keys = if is_tick_all { tick_all_keys } else { one_tick_keys }
  if layout?.page_rows is not none { keys += paging_keys }
  look.key_help(keys + other_keys)
}

// Shows the trail, and below it the question or the summary. Returns the question's layout.
fn show_panels(form: Form, edit walking: Walking) -> Layout? {
  var shown: Layout? = none
  ui.with_size((columns, rows) => {
    show_trail(form, walking.walk)
    at = walking.walk.current else return show_summary(form, walking.walk)
    question = form.questions[at]

    // The question may take all of the room, but for the borders of both panels.
    layout = Layout(question, walking.selected, columns - 2, rows - 4, box => {
      box_text(question, box, walking.ticked)
    })

    ui.panel("Question {at + 1}", () => {
      show_wording(question, walking.selected, layout)
      walking.selected = show_boxes(question, walking, layout)
    })

    shown = layout
  })

  shown
}

fn show_trail(form: Form, walk: Walk) {
  ui.panel("Walk-through", height: :fill, () => {
    ui.scroll_list("trail", walk.trail.size, follows_end: true, takes_focus: false, index => {
      match walk.trail[index] {
        :answered(answered) => show_answered(form, answered)
        :checked(checked) => show_checked(form, checked)
      }
    })
  })
}

fn show_answered(form: Form, answered: Answered) {
  question = form.questions[answered.at]
  answer = if answered.is_blank {
    "(left blank)"
  } else if question.choices.is_empty() {
    "(written)"
  } else {
    answered.ticked.map(box => quoted(question.choices[box])).join(", ")
  }

  look.hanging("{answered.at + 1}.", "{question.wording} {answer}")
  if form.go_to(answered.at, answered.exit) is some(target) {
    look.hanging("", "→ Go to {form.name_of(target)}.", look.go_to)
  }
}

fn show_checked(form: Form, checked: Checked) {
  reply = if checked.applies { "Yes." } else { "No." }
  exchange: Text = match brief_check(form, checked.at) {
    :sentence(asking) => "{asking} {reply}"
    :list(lines) => "{lines.map(line => line.bullet + line.words).join("\n")}\n{reply}"
  }

  look.hanging("◆", "Check {form.check_letter(checked.at)}: {exchange}", look.check_back)
  look.hanging("", "→ Go to {form.name_of(checked.target)}.", look.go_to)
}

fn show_wording(question: Question, selected: Size, layout: Layout) {
  if layout.page_rows is some(rows) {
    var paragraphs: List<Run> = [Run { text: question.wording, style: look.strong }]
    if layout.repeats_label {
      paragraphs.push(Run { text: look.marked_label(question.choices[selected]) })
    }

    show_pages(question, paragraphs, rows)
  } else {
    ui.text(question.wording, style: look.strong)
  }

  for note in notes_of(question) { ui.text(note) }
}

// Returns the box that's selected now.
fn show_boxes(question: Question, walking: Walking, layout: Layout) -> Size {
  ui.list(
    "choices",
    box_count(question),
    walking.selected,
    height: :at_most(layout.box_rows),
    box => ui.text(box_text(question, box, walking.ticked)),
  )
}

fn box_text(question: Question, box: Size, ticked: [Size]) -> Text {
  choice = question.choices.get(box) else return "(a written answer)"
  is_ticked = question.is_tick_all() and ticked.has(box)
  "[{if is_ticked { "x" } else { " " }}] {look.marked_label(choice)}"
}

fn take_answer(form: Form, edit walking: Walking) {
  at = walking.walk.current else return
  question = form.questions[at]
  if question.is_tick_all() and ui.is_pressed(:char(' ')) { walking.toggle_selected(question) }
  if ui.is_pressed(:enter) { walking.go_on(form, question) }
  if ui.is_pressed(:char('b')) { walking.leave_blank(form, question) }
}

fn show_summary(form: Form, walk: Walk) {
  asked = Set.of(walk.asked())
  var skipped = List<Text>()
  for at in 0..form.questions.size {
    if not asked.has(at) { skipped.push("{at + 1}") }
  }

  ui.panel("The end", () => {
    ui.text(
      "Asked {asked.size} of {form.questions.size.with_noun("question", "questions")}.",
      style: look.strong,
    )
    if skipped.is_empty() { return }
    ui.scroll("skipped", height: :at_most(5), () => ui.text("Skipped: {skipped.join(", ")}"))
  })
}
