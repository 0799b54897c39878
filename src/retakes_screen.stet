// The subjects worth retaking, which open into the courses that each would open.
import extra/term_ui as ui
import ./app { App }
import ./fitting { best_result }
import ./list_keys
import ./outline
import ./retake_list { RetakeRow }
import ./retakes { Opening, Retake }
import ./styles

const opens_width: ui.Length = :percent(45)

pub fn show(edit app: App) {
  ui.label("A retake counts as another sitting.", style: styles.muted)
  rows = app.retake_list.rows(app.advice)
  if rows.is_empty() {
    ui.label("No single retake would open a course.")
    ui.spacer()
  } else {
    app.retake_list.cursor = ui.list("retakes", rows.size, app.retake_list.cursor, at => {
      row = rows[at]
      retake = app.advice.retakes[row.rank]
      if row.opening is some(opening) {
        course_row(app, opening)
      } else {
        subject_row(app, row.rank, retake)
      }
    })

    handle_keys(edit app, rows[app.retake_list.cursor])
  }

  blocked = app.advice.blocked_count()
  if blocked > 0 {
    courses = blocked.with_noun("course that's", "courses that are")
    note = "For {courses} one subject short, a retake is a sitting too many."
    ui.text(note, style: styles.standing_style(:one_short))
  }
}

fn handle_keys(edit app: App, row: RetakeRow) {
  is_open = app.retake_list.is_open(app.advice, row.rank)
  if list_keys.in_outline(edit app, row.opening?.course, is_open) is some(should_open) {
    app.retake_list.set_open(app.advice, row.rank, should_open)
  }
}

fn subject_row(app: App, rank: Size, retake: Retake) {
  name = app.advice.university.subjects[retake.subject]
  ui.row(gap: 1, () => {
    outline.heading(name, app.retake_list.is_open(app.advice, rank))
    outline.best_grade(best_result(app.advice.results, retake.subject)?.grade)
    ui.text(ladder(retake), width: opens_width)
  })
}

// As in "opens 6 with B3, 4 with C6".
fn ladder(retake: Retake) -> Text {
  var steps = List<Text>(), total = 0
  for same_grade in retake.openings.chunks_by(opening => opening.needed) {
    total += same_grade.size
    steps.push("{total} with {same_grade[0].needed.label}")
  }

  "opens {steps.reversed().join(", ")}"
}

fn course_row(app: App, opening: Opening) {
  ui.row(gap: 1, () => {
    outline.course(
      app.advice.university.course_title(opening.course),
      app.choices.picked.has(opening.course),
    )
    ui.label("needs {opening.needed.label}", width: opens_width)
  })
}
