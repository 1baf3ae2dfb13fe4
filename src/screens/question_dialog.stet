// Edits a question's wording and its choices.
import extra/term_ui as ui
import /src/app { App }
import /src/question_draft { ChoiceField, QuestionDraft }
import /src/question_words { tick_all_note }
import /src/survey { Direction }
import ./look

const keys = [
  ("Enter", "next"),
  ("Shift-↑↓", "move choice"),
  ("Ctrl-T", "tick one, or all that apply"),
  ("Ctrl-O", "choice stands alone"),
  ("Ctrl-P", "optional"),
  ("Ctrl-S", "finish"),
  ("Esc", "cancel"),
]

pub fn show(edit app: App) {
  :question(shown) = app.mode else return
  title = if shown.is_new { "New question" } else { "Edit the question" }
  ui.dialog("question", title, width: :fixed(72), () => {
    if edit app.mode is :question(draft) and show_fields(edit draft) {
      app.accept_question(copy draft)
    }

    if edit app.mode is :question(draft) and ui.is_pressed(:char('o'), mods: :ctrl) {
      draft.toggle_mark(focused_field(draft)) catch refusal {
        app.notice = :refused(refusal.message)
      }
    }

    look.notice(app.notice)
    if ui.is_pressed(:escape) { app.mode = :outline }
    look.key_help(keys)
  })
}

// Returns true when the designer has finished.
fn show_fields(edit draft: QuestionDraft) -> Bool {
  if ui.text_input("wording", edit draft.typed, placeholder: "The question") {
    ui.focus(name_of(draft.fields[0]))
  }

  ui.label(if draft.is_tick_all { tick_all_note } else { "" })
  if draft.is_optional { ui.label(look.optional_mark) }
  ui.text("Choices, or none for a written answer. Empty one to remove it.", style: look.quiet)
  var is_finished = false
  ui.scroll("choices", takes_focus: false, height: :at_most(10), () => {
    for at in 0..draft.fields.size {
      if show_choice(edit draft.fields, at, draft.is_tick_all) { is_finished = true }
    }
  })

  draft.keep_a_spare_field()
  if ui.is_pressed(:char('s'), mods: :ctrl) { is_finished = true }
  if ui.is_pressed(:char('t'), mods: :ctrl) { draft.is_tick_all = not draft.is_tick_all }
  if ui.is_pressed(:char('p'), mods: :ctrl) { draft.is_optional = not draft.is_optional }
  if ui.is_pressed(:up, mods: :shift) { move_focused(edit draft, :up) }
  if ui.is_pressed(:down, mods: :shift) { move_focused(edit draft, :down) }
  is_finished
}

// Enter goes on to the next field. Returns true if it's pressed in the last one, which is spare.
fn show_choice(edit fields: List<ChoiceField>, at: Size, shows_mark: Bool) -> Bool {
  is_spare = at == fields.size - 1
  hint = if is_spare { "Type a choice, or press Enter to finish" } else { "Removed" }
  var is_entered = false
  ui.row(gap: 1, () => {
    ui.label("[ ]")
    is_entered = ui.text_input(name_of(fields[at]), edit fields[at].typed, placeholder: hint)
    if shows_mark and fields[at].stands_alone { ui.label(look.alone_mark) }
  })

  if is_entered and not is_spare { ui.focus(name_of(fields[at + 1])) }
  is_entered and is_spare
}

fn focused_field(draft: QuestionDraft) -> Size? {
  draft.fields.find_where(field => ui.has_focus(name_of(field)))
}

fn move_focused(edit draft: QuestionDraft, direction: Direction) {
  at = focused_field(draft) else return
  moved = name_of(draft.fields[at])
  draft.move_field(at, direction)
  ui.focus(moved)  // It has the focus already, but this scrolls to it.
}

fn name_of(field: ChoiceField) -> Text { "choice {Int(field.id)}" }
