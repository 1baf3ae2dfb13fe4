// Chooses who should answer a question, by ticking the choices of earlier ones.
import extra/term_ui as ui
import extra/tui { Style }
import /src/app { App }
import /src/audience_draft { AudienceDraft }
import /src/form { Form }
import /src/survey { Group }
import ./look

const groups_in_sight = 4

const keys = [
  ("Space", "tick"),
  ("a", "add another group"),
  ("g", "next group"),
  ("c", "copy from the question above"),
  ("e", "everyone"),
  ("Enter", "finish"),
  ("Esc", "cancel"),
]

pub fn show(edit app: App) {
  form = app.outline.form
  if edit app.mode is :audience(draft) {
    ui.with_size((_, rows) => {
      show_summary(form, draft, rows / 2)
      ui.panel("Tick the answers that lead to it", height: :fill, () => {
        draft.selected =
          ui.list("answers", draft.rows.size, draft.selected, at => show_row(form, draft, at))
      })
    })

    if ui.is_pressed(:char(' ')) { draft.toggle_selected() }
    if ui.is_pressed(:char('a')) { draft.add_group() }
    if ui.is_pressed(:char('g')) { draft.next_group() }

    if ui.is_pressed(:char('c')) { draft.copy_from_above() }
    if ui.is_pressed(:char('e')) { draft.ask_everyone() }
    if ui.is_pressed(:enter) { app.accept_audience(copy draft) }
  }

  if ui.is_pressed(:escape) { app.mode = :outline }
  look.key_help(keys)
}

// The question and its groups share `room` rows, and are cut short if they need more.
fn show_summary(form: Form, draft: AudienceDraft, room: Size) {
  rows_each = max(room / (1 + min(draft.groups.size, groups_in_sight)), 1)
  count = if draft.groups.size > 1 {
    " Group {draft.current + 1} of {draft.groups.size}"
  } else {
    ""
  }

  ui.panel("Who answers this?{count}", () => {
    number = "{form.position_of(draft.question.id) + 1}."
    ui.column(
      height: :at_most(rows_each),
      () => look.hanging(number, draft.question.wording, look.strong),
    )
    if draft.groups.all(conditions => conditions.is_empty()) {
      return look.hanging("", "For everyone", look.audience)
    }

    first = max(draft.current + 1 - groups_in_sight, 0)
    for index in first..min(first + groups_in_sight, draft.groups.size) {
      conditions = draft.groups[index]
      answers = if conditions.is_empty() { "…" } else { form.describe(Group { conditions }) }
      mark = if index == draft.current { "▸" } else { "" }
      ui.column(height: :at_most(rows_each), () => {
        look.hanging(mark, "{look.group_lead(index)} ticked {answers}", look.audience)
      })
    }
  })
}

// A question is shown with its first choice, so that only choices can be selected.
fn show_row(form: Form, draft: AudienceDraft, at: Size) {
  row = draft.rows[at]
  if at == 0 or draft.rows[at - 1].position != row.position {
    look.hanging("{row.position + 1}.", form.questions[row.position].wording, look.strong)
  }

  is_ticked = draft.is_ticked(row)
  style = if is_ticked { look.audience } else { Style {} }
  look.hanging("", "[{if is_ticked { "x" } else { " " }}] {row.label}", style)
}
