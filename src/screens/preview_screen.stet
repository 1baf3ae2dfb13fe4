// Shows the numbered form just as it would be saved.
import extra/term_ui as ui
import /src/app { App }
import ./look

pub fn show(edit app: App, save_form: fn(edit App)) {
  :preview(lines) = app.mode else return
  ui.panel("The numbered form", height: :fill, () => {
    ui.scroll_list("form", lines.size, index => ui.text(lines[index]))
  })

  if ui.is_pressed(:char('s')) { save_form(edit app) }
  if ui.is_pressed(:escape) { app.mode = :outline }
  look.notice(app.notice)
  look.key_help([("↑↓", "scroll"), ("s", "save form"), ("Esc", "outline")])
}
