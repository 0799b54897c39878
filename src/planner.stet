// Works out the plans that the app awaits.
import ./app { App }
import ./plan { Answer }

// Call this before each pass of the view.
pub fn keep_up(edit app: App) {
  if app.awaited() is some(request) { app.receive(Frozen.of(Answer.new(request))) }
}
