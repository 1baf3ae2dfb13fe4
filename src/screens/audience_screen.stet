// Chooses who should answer a question, by ticking the choices of earlier ones.
import extra/term_ui as ui
import extra/tui { Style }
import /src/app { App }
import /src/audience_draft { AudienceDraft, Row }
import /src/audience_words { describe }
import /src/form { Form }
import /src/question_words { tick_all_note }
import /src/survey { Group }
import ./look

const groups_in_sight = 4

const keys = [
  ("Space", "tick"),
  ("r", "rule out"),
  ("m", "match any or all"),
  ("a", "add another group"),
  ("g", "next group"),
  ("c", "copy from the question above"),
  ("e", "everyone"),
  ("Enter", "finish"),
  ("Esc", "cancel"),
]

pub fn show(edit app: App) {
  form = app.outline.form
  if edit app.mode is :audience(draft) {
    ui.with_size((_, rows) => {
      show_summary(form, draft, rows / 2)
      ui.panel("Tick the answers that lead to it", height: :fill, () => {
        ui.with_size((columns, room) => {
          draft.selected = ui.list("answers", draft.rows.size, draft.selected, at => {
            show_row(form, draft, at, columns, room)
          })
        })
      })
    })

    if ui.is_pressed(:char(' ')) { draft.toggle_picked() }
    {
      if ui.is_pressed(:char('r')) { draft.toggle_ruled_out() }
      if ui.is_pressed(:char('m')) { draft.toggle_needs_all() }
    } catch refusal {
      app.notice = :refused(refusal.message)
    }

    if ui.is_pressed(:char('a')) { draft.add_group() }
    if ui.is_pressed(:char('g')) { draft.next_group() }

    if ui.is_pressed(:char('c')) { draft.copy_from_above() }
    if ui.is_pressed(:char('e')) { draft.ask_everyone() }
    if ui.is_pressed(:enter) { app.accept_audience(copy draft) }
  }

  if ui.is_pressed(:escape) { app.mode = :outline }
  if app.notice is not none { look.notice(app.notice) }
  look.key_help(keys)
}

// The question and its groups share `room` rows, and are cut short if they need more.
fn show_summary(form: Form, draft: AudienceDraft, room: Size) {
  rows_each = max(room / (1 + min(draft.groups.size, groups_in_sight)), 1)
  count = if draft.groups.size > 1 {
    " Group {draft.current + 1} of {draft.groups.size}"
  } else {
    ""
  }

  ui.panel("Who answers this?{count}", () => {
    number = "{form.position_of(draft.question.id) + 1}."
    ui.column(
      height: :at_most(rows_each),
      () => look.hanging(number, draft.question.wording, look.strong),
    )
    if draft.groups.all(group => group.conditions.is_empty()) {
      return look.hanging("", "For everyone", look.audience)
    }

    first = max(draft.current + 1 - groups_in_sight, 0)
    for index in first..min(first + groups_in_sight, draft.groups.size) {
      conditions = draft.groups[index].conditions
      answers = if conditions.is_empty() { "…" } else { describe(form, Group { conditions }) }
      mark = if index == draft.current { "▸" } else { "" }
      ui.column(height: :at_most(rows_each), () => {
        look.hanging(mark, "{look.group_lead(index)} ticked {answers}", look.audience)
      })
    }
  })
}

// A question is shown with its first choice, so that only choices can be selected. It's cut short
// if it would push that choice out of a list of this size.
fn show_row(form: Form, draft: AudienceDraft, at: Size, columns: Size, rows: Size) {
  row = draft.rows[at]
  label = look.marked_label(row.choice)
  (box, style) = match draft.mark_of(row) {
    some(:picked) => ("[x] {label}", look.audience)
    some(:ruled_out) => ("[-] {label} (ruled out)", look.audience)
    none => ("[ ] {label}", Style {})
  }

  if at == 0 or draft.rows[at - 1].position != row.position {
    box_rows = min(look.hanging_height(box, columns), max(rows / 2, 1))
    show_decider(form, draft, row, columns, max(rows - box_rows, 0))
  }

  look.hanging("", box, style)
}

fn show_decider(form: Form, draft: AudienceDraft, row: Row, columns: Size, room: Size) {
  how_many = if draft.needs_all(row) { "all" } else { "any" }
  note = "{tick_all_note} This group needs {how_many} of the boxes you pick."
  note_rows = if row.is_tick_all { look.hanging_height(note, columns) } else { 0 }
  ui.column(height: :at_most(room), () => {
    ui.column(height: :at_most(max(room - note_rows, 1)), () => {
      look.hanging("{row.position + 1}.", form.questions[row.position].wording, look.strong)
    })

    if row.is_tick_all { look.hanging("", note, look.quiet) }
  })
}
