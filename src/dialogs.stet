// The boxes that name a sitting, and that ask before grades are thrown away.
import extra/term_ui as ui
import ./app { App, Dialog }
import ./editing

pub fn show(edit app: App, dialog: Dialog) {
  match dialog {
    :name_sitting(so_far) => name_sitting(edit app, so_far)
    :remove_sitting => {
      question = "Remove {app.sittings.heading(app.results_table.sitting)} and its grades?"
      if confirm(edit app, question) { editing.remove_sitting(edit app) }
    }
    :new_applicant => {
      if confirm(edit app, "Clear these results for a new applicant?") { app.start_again() }
    }
    :quit => if confirm(edit app, "Quit? The results aren't saved.") { ui.quit() }
  }
}

fn name_sitting(edit app: App, so_far: Str) {
  sitting = app.results_table.sitting
  ui.dialog("name", "Name sitting {sitting + 1}", gap: 1, () => {
    var typed: Text = so_far
    if ui.text_input("name", edit typed, placeholder: "such as WAEC 2026") {
      app.sittings.rename(sitting, typed)
      app.dialog = none
    } else {
      app.dialog = :name_sitting(typed)
    }

    if ui.is_pressed(:escape, help: "cancel") { app.dialog = none }
    ui.key_help()
  })
}

// Returns true when the adviser says yes.
fn confirm(edit app: App, question: Str) -> Bool {
  var is_confirmed = false
  ui.dialog("confirm", "Are you sure?", gap: 1, () => {
    ui.text(question)
    if ui.is_pressed(:char('y'), help: "yes") { is_confirmed = true }
    if ui.is_pressed(:char('n'), help: "no") or ui.is_pressed(:escape) { app.dialog = none }
    ui.key_help()
  })

  if is_confirmed { app.dialog = none }
  is_confirmed
}
