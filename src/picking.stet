// The key that picks a course, on its page or on its row in any list.
import extra/term_ui as ui
import ./app { App }
import ./choices { max_picks }
import ./styles

pub fn handle_key(edit app: App, course: Size) {
  help = if app.choices.picked.has(course) { "unpick" } else { "pick" }
  if ui.is_pressed(:char('p'), help: help) { app.toggle_pick(course) }
}

// The message stays until the next key, which still does what it usually does.
pub fn show_refusal(edit app: App) {
  if not app.is_pick_refused { return }

  message = "Only {max_picks} courses can be picked. Unpick one first."
  ui.text(message, style: styles.standing_style(:one_short))
  ui.intercept_keys(_ => {
    app.is_pick_refused = false
    false
  })
}
