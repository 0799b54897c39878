// What's around every screen: the heading, the totals and the help.
import extra/term_ui as ui
import ./app { App }
import ./results_screen
import ./standing { Standing }
import ./styles

// This runs again after every key, so change the state only inside a handler.
pub fn show(edit app: App) {
  ui.column(height: :fill, padding: (1, 0), () => {
    ui.label(app.advice.university.name, style: styles.bold)
    totals(app)
    ui.separator()
    results_screen.show(edit app)
    if ui.is_pressed(:char('q'), help: "quit") { ui.quit() }
    ui.separator()
    ui.key_help()
  })
}

fn totals(app: App) {
  runs = Standing.all.map(standing => {
    styles.marked(standing, "{app.advice.count(standing)} {standing.label}   ")
  })

  ui.styled_text(runs, wraps: false)
}
