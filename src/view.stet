// What's around every screen: the heading, the totals and the help.
import extra/term_ui as ui
import extra/tui { Run, Style }
import ./app { App, Screen }
import ./course_page
import ./courses_screen
import ./dialogs
import ./picking
import ./plan_screen
import ./results_screen
import ./retakes_screen
import ./standing { Standing }
import ./styles

// This runs again after every key, so change the state only inside a handler.
pub fn show(edit app: App) {
  ui.column(height: :fill, padding: (1, 0), () => {
    heading(app)
    totals(app)
    ui.separator()
    body(edit app)
    picking.show_refusal(edit app)
    if ui.is_pressed(:tab, help: "next") { app.switch_screen(1) }
    if ui.is_pressed(:tab, mods: :shift) { app.switch_screen(-1) }
    if ui.is_pressed(:char('q'), help: "quit") {
      if app.advice.results.is_empty() { ui.quit() } else { app.dialog = :quit }
    }

    ui.separator()
    if app.dialog is none { ui.key_help() } else { ui.label("") }
  })

  if app.dialog is some(dialog) { dialogs.show(edit app, dialog) }
}

fn body(edit app: App) {
  if app.opened_course is some(course) { return course_page.show(edit app, course) }

  match app.screen {
    :results => results_screen.show(edit app)
    :courses => courses_screen.show(edit app)
    :retakes => retakes_screen.show(edit app)
    :plan => plan_screen.show(edit app)
  }
}

fn heading(app: App) {
  ui.row(gap: 1, () => {
    ui.label(app.advice.university.name, style: styles.bold, width: :fill)
    ui.styled_text(Screen.all.map(screen => tab(screen, screen == app.screen)), wraps: false)
  })
}

fn tab(screen: Screen, is_current: Bool) -> Run {
  if is_current {
    Run { text: "[{screen.title}]", style: Style { color: :cyan, bold: true } }
  } else {
    Run { text: " {screen.title} ", style: styles.muted }
  }
}

fn totals(app: App) {
  runs = Standing.all.map(standing => {
    styles.marked(standing, "{app.advice.count(standing)} {standing.label}   ")
  })

  ui.styled_text(runs, wraps: false)
}
