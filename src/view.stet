// What the screen shows, and what each key does.
import extra/term_ui as ui
import ./university { University }

pub data App { university: University }

pub fn show(edit app: App) {
  ui.label(app.university.name)
  if ui.is_pressed(:char('q'), help: "quit") { ui.quit() }
  ui.key_help()
}
