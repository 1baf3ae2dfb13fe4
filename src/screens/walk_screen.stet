// Walks through the form as an invented respondent.
import extra/term_ui as ui
import extra/tui { Style }
import /src/app { App, Walking }
import /src/audience_words { brief_check }
import /src/form { Form }
import /src/question_words { notes_of, quoted }
import /src/survey { Question }
import /src/walk { Answered, Checked, Walk }
import ./look

const one_tick_keys: List<(Str, Str)> = [("↑↓", "choose"), ("Enter", "answer")]

const tick_all_keys: List<(Str, Str)> = [
  ("↑↓", "choose"),
  ("Space", "tick, untick"),
  ("Enter", "go on"),
]

const other_keys: List<(Str, Str)> = [
  ("b", "leave blank"),
  ("Backspace", "go back"),
  ("n", "new respondent"),
  ("Esc", "outline"),
]

const paging_keys: List<(Str, Str)> = [("PgUp PgDn", "scroll question")]

const boxes_in_sight = 8

pub fn show(edit app: App) {
  form = app.outline.form
  var is_tick_all = false, is_paged = false
  if edit app.mode is :walk(walking) {
    ui.with_size((columns, rows) => {
      show_trail(form, walking.walk)
      at = walking.walk.current else return show_summary(form, walking.walk)
      ui.panel("Question {at + 1}", () => {
        // The question may take all of the room, but for the borders of both panels.
        is_paged = show_question(form.questions[at], edit walking, columns - 2, rows - 4)
      })
    })

    if walking.walk.current is some(at) {
      is_tick_all = form.questions[at].is_tick_all()
      take_answer(form, at, edit walking) catch refusal { app.notice = :refused(refusal.message) }
    }

    if ui.is_pressed(:backspace) { walking.go_back(form) }
    if ui.is_pressed(:char('n')) {
      walking = Walking { walk: Walk(form) }
      ui.scroll_to("wording", 0)
    }
  }

  if ui.is_pressed(:escape) { app.mode = :outline }
  if is_tick_all or app.notice is not none { look.notice(app.notice) }
  answer_keys = if is_tick_all { tick_all_keys } else { one_tick_keys }
  look.key_help(answer_keys + (if is_paged { paging_keys } else { [] }) + other_keys)
}

fn show_trail(form: Form, walk: Walk) {
  ui.panel("Walk-through", height: :fill, () => {
    ui.scroll_list("trail", walk.trail.size, follows_end: true, takes_focus: false, index => {
      match walk.trail[index] {
        :answered(answered) => show_answered(form, answered)
        :checked(checked) => show_checked(form, checked)
      }
    })
  })
}

fn show_answered(form: Form, answered: Answered) {
  question = form.questions[answered.at]
  answer = if answered.is_blank {
    "(left blank)"
  } else if question.choices.is_empty() {
    "(written)"
  } else {
    answered.ticked.map(box => quoted(question.choices[box])).join(", ")
  }

  look.hanging("{answered.at + 1}.", "{question.wording} {answer}")
  if form.go_to(answered.at, answered.exit) is some(target) {
    look.hanging("", "→ Go to {form.name_of(target)}.", look.go_to)
  }
}

fn show_checked(form: Form, checked: Checked) {
  reply = if checked.applies { "Yes." } else { "No." }
  exchange: Text = match brief_check(form, checked.at) {
    :sentence(asking) => "{asking} {reply}"
    :list(lines) => "{lines.map(line => line.bullet + line.words).join("\n")}\n{reply}"
  }

  look.hanging("◆", "Check {form.check_letter(checked.at)}: {exchange}", look.check_back)
  look.hanging("", "→ Go to {form.name_of(checked.target)}.", look.go_to)
}

// The boxes always keep some of the room. Returns whether the wording has to be read page by page.
fn show_question(question: Question, edit walking: Walking, columns: Int, room: Int) -> Bool {
  notes = notes_of(question)
  rows = room - notes.sum(note => look.height_of(note, columns))

  ticked = copy walking.ticked
  box_count = max(question.choices.size, 1)
  heights = List.filled_by(min(box_count, boxes_in_sight), box => {
    look.height_of(box_text(question, box, ticked), columns)
  })

  wording_rows = look.height_of(question.wording, columns)
  box_rows = min(min(heights.sum(), boxes_in_sight), max(max(rows - wording_rows, rows / 2), 1))

  // A label that's too tall for the list can be read in full below the wording.
  var reading: List<Text> = [question.wording]
  if look.height_of(box_text(question, walking.selected, ticked), columns) > box_rows
      and question.choices.get(walking.selected) is some(choice) {
    reading.push(look.marked_label(choice))
  }

  page_rows = max(rows - box_rows, 1)
  is_paged = reading.size > 1 or wording_rows > page_rows
  if is_paged {
    ui.component("{Int(question.id)}", () => show_pages(reading, page_rows))
  } else {
    ui.text(question.wording, style: look.strong)
  }

  for note in notes { ui.text(note) }
  walking.selected = ui.list(
    "choices",
    box_count,
    walking.selected,
    height: :at_most(box_rows),
    box => ui.text(box_text(question, box, ticked)),
  )

  is_paged
}

fn box_text(question: Question, box: Size, ticked: [Size]) -> Text {
  choice = question.choices.get(box) else return "(a written answer)"
  is_ticked = question.is_tick_all() and ticked.has(box)
  "[{if is_ticked { "x" } else { " " }}] {look.marked_label(choice)}"
}

// The list of boxes has the focus, and would otherwise take these keys.
fn show_pages(paragraphs: [Text], rows: Size) {
  ui.scroll_list("wording", paragraphs.size, takes_focus: false, height: :fixed(rows), at => {
    ui.text(paragraphs[at], style: if at == 0 { look.strong } else { Style {} })
  })

  step = max(rows - 1, 1)
  ui.intercept_keys(event => {
    match event {
      :key(:page_up, :plain) => ui.scroll_by("wording", -step)
      :key(:page_down, :plain) => ui.scroll_by("wording", step)
      else => return false
    }

    true
  })
}

fn take_answer(form: Form, at: Size, edit walking: Walking) {
  question = form.questions[at]
  if question.is_tick_all() and ui.is_pressed(:char(' ')) { walking.toggle_selected(question) }
  if ui.is_pressed(:enter) { walking.go_on(form, question) }
  if ui.is_pressed(:char('b')) { walking.leave_blank(form, question) }
}

fn show_summary(form: Form, walk: Walk) {
  asked = Set.of(walk.asked())
  var skipped = List<Text>()
  for at in 0..form.questions.size {
    if not asked.has(at) { skipped.push("{at + 1}") }
  }

  ui.panel("The end", () => {
    ui.text(
      "Asked {asked.size} of {form.questions.size.with_noun("question", "questions")}.",
      style: look.strong,
    )
    if skipped.is_empty() { return }
    ui.scroll("skipped", height: :at_most(5), () => ui.text("Skipped: {skipped.join(", ")}"))
  })
}
