// The keys that Courses, Retakes and Plan share, for the row that has the cursor.
import extra/term_ui as ui
import ./app { App }
import ./picking

// Enter or Right opens the course's page, and `p` picks it.
pub fn on_course(edit app: App, course: Size) {
  if ui.is_pressed(:enter, help: "open") or ui.is_pressed(:right) { app.opened_course = course }
  picking.handle_key(edit app, course)
}

// This is for a list whose headings open into courses, and `course` is none on a heading's own row.
// Returns whether the row's heading should now be open, or none if the key wasn't about that.
pub fn in_outline(edit app: App, course: Size?, is_open: Bool) -> Bool? {
  var should_open: Bool? = none
  if course is some(at) {
    on_course(edit app, at)
  } else {
    if ui.is_pressed(:enter, help: if is_open { "close" } else { "open" }) {
      should_open = not is_open
    }

    if ui.is_pressed(:right) { should_open = true }
  }

  if ui.is_pressed(:left) { should_open = false }
  should_open
}
