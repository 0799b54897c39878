// What the screen shows, and what each key does.
import extra/term_ui as ui

pub data App {}

pub fn show(edit _app: App) {
  ui.label("Courses your results open")
  if ui.is_pressed(:char('q'), help: "quit") { ui.quit() }
  ui.key_help()
}
