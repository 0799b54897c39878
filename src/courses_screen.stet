// The faculties, which open into their courses.
import extra/term_ui as ui
import extra/tui { Run }
import ./app { App }
import ./course_list { CourseRow }
import ./list_keys
import ./outline
import ./standing { Standing }
import ./styles

const summary_width = 20

table showing(worst_shown: Standing) -> Str {
  :out_of_reach => "Showing every course."
  :one_short    => "Showing only the courses that are eligible or one subject short."
  :eligible     => "Showing only the eligible courses."
}

pub fn show(edit app: App) {
  ui.label(showing(app.course_list.worst_shown), style: styles.muted)
  rows = app.course_list.rows(app.advice)
  if rows.is_empty() {
    ui.label("There are none.")
    ui.spacer()
  } else {
    app.course_list.cursor = ui.list("courses", rows.size, app.course_list.cursor, at => {
      row = rows[at]
      if row.course is some(course) {
        course_row(app, course)
      } else {
        faculty_row(app, row.faculty)
      }
    })

    handle_keys(edit app, rows[app.course_list.cursor])
  }

  if ui.is_pressed(:char('o'), help: "open all") { app.course_list.toggle_all(app.advice) }
  if ui.is_pressed(:char('f'), help: "filter") { app.course_list.narrow() }
}

fn handle_keys(edit app: App, row: CourseRow) {
  is_open = app.course_list.open_faculties.has(row.faculty)
  if list_keys.in_outline(edit app, row.course, is_open) is some(should_open) {
    app.course_list.set_open(app.advice, row.faculty, should_open)
  }
}

fn faculty_row(app: App, at: Size) {
  faculty = app.advice.university.faculties[at]
  counts = Standing.all.map(standing => {
    count = faculty.courses.count(course => app.advice.standing(course) == standing)
    run = styles.marked(standing, "{count}".pad_end(4))
    if count == 0 { Run { ..run, style: styles.muted } } else { run }
  })

  ui.row(gap: 1, () => {
    outline.heading(faculty.name, app.course_list.open_faculties.has(at))
    ui.styled_text(counts, wraps: false, width: :fixed(summary_width))
  })
}

fn course_row(app: App, course: Size) {
  standing = app.advice.standing(course)
  ui.row(gap: 1, () => {
    outline.course(app.advice.university.courses[course].name, app.choices.picked.has(course))
    ui.styled_text(
      [styles.marked(standing, standing.label)],
      wraps: false,
      width: :fixed(summary_width),
    )
  })
}
