// Asks for the title of the survey or of a section.
import extra/term_ui as ui
import /src/app { App }
import ./look

pub fn show(edit app: App) {
  :naming(shown) = app.mode else return
  ui.dialog("naming", shown.named.title, width: :fixed(60), () => {
    if edit app.mode is :naming(naming) and ui.text_input("title", edit naming.typed) {
      app.accept_name(copy naming)
    }

    look.notice(app.notice)
    if ui.is_pressed(:escape) { app.mode = :outline }
    look.key_help([("Enter", "finish"), ("Esc", "cancel")])
  })
}
