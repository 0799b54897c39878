// The table in which the adviser types the applicant's grades, with a column for each sitting.
import extra/term_ui as ui
import ./app { App }
import ./editing
import ./grade { Grade }
import ./results_table { ResultsTable, SubjectRow }
import ./sittings
import ./styles

const max_subject_width = 30
const min_sitting_width = 13

pub fn show(edit app: App) {
  ui.label("Press 1 to 9 for {Grade.all.map(grade => grade.label).join(" ")}.", style: styles.muted)
  ui.with_size((columns, _) => grade_table(edit app, columns))
  ui.label(tally(app))
  handle_grade_keys(edit app)
  handle_sitting_keys(edit app)
  if ui.is_pressed(:char('n'), help: "new applicant") { app.dialog = :new_applicant }
}

fn handle_grade_keys(edit app: App) {
  // The letters A to F do nothing here, so typing B3 in full works too.
  for grade in Grade.all {
    if ui.is_pressed(:char(Char(grade.label[1]))) { editing.enter_grade(edit app, grade) }
  }

  // Some terminals send Backspace as Ctrl-H.
  if ui.is_pressed(:backspace) or ui.is_pressed(:char('h'), mods: :ctrl) {
    editing.take_back_grade(edit app)
  }

  if ui.is_pressed(:char('0'), help: "clear") or ui.is_pressed(:delete) {
    editing.clear_grade(edit app)
  }
}

fn handle_sitting_keys(edit app: App) {
  sitting = app.results_table.sitting
  if ui.is_pressed(:left) { move_sideways(edit app, -1) }
  if ui.is_pressed(:right) { move_sideways(edit app, 1) }
  if ui.is_pressed(:char('+'), help: "add sitting") { editing.add_sitting(edit app) }
  if ui.is_pressed(:char('-'), help: "remove") {
    has_grades = app.advice.results.any(held => held.sitting == sitting)
    if has_grades { app.dialog = :remove_sitting } else { editing.remove_sitting(edit app) }
  }

  if ui.is_pressed(:char('r'), help: "rename") {
    app.dialog = :name_sitting(app.sittings.typed_names[sitting])
  }
}

fn move_sideways(edit app: App, step: Int) {
  sitting = app.results_table.sitting + step
  if 0 <= sitting < app.sittings.count() {
    app.results_table.move_to(sitting, app.results_table.row)
  }
}

// Shows as many sittings as fit, always including the one with the cursor.
fn grade_table(edit app: App, width: Size) {
  subject_width = min(max_subject_width, width / 2)
  room = width - subject_width - 2
  headings = List.filled_by(app.sittings.count(), at => app.sittings.heading(at))
  sitting_width = max(min(sittings.widest(headings), room - 2), min_sitting_width)
  shown = min(max(room / (sitting_width + 2), 1), app.sittings.count())

  // The columns move only when they have to, so a sitting that's clicked stays under the mouse.
  current = app.results_table.sitting
  first = app.results_table.first_shown.clamp(
    max(current + 1 - shown, 0),
    min(current, app.sittings.count() - shown),
  )
  app.results_table.first_shown = first

  var columns: List<ui.TableColumn> = [
    ui.TableColumn { title: "Subject", width: :fixed(subject_width) },
  ]
  for title in headings[first..first + shown] {
    columns.push(ui.TableColumn { title, width: :fixed(sitting_width) })
  }

  rows = results_table.rows(app.advice.university)
  var clicked: (Size, Size)? = none
  selected = ui.table_list("grades", columns, rows.size, app.results_table.row, (row, column) => {
    SubjectRow { subject, name_number } = rows[row]
    if column == 0 {
      ui.text(app.advice.university.subject_name(subject, name_number))
    } else {
      sitting = first + column - 1
      ui.row(height: :fill, () => {
        grade_cell(app.results_table, sitting, row, app.advice.grade(sitting, subject, name_number))
        if ui.is_clicked() { clicked = (sitting, row) }
      })
    }
  })

  (sitting, row) = clicked else (current, selected)
  app.results_table.move_to(sitting, row)
}

fn grade_cell(cursor: ResultsTable, sitting: Size, row: Size, grade: Grade?) {
  label = grade?.label else "··"
  if row == cursor.row {
    ui.label(if sitting == cursor.sitting { "[{label}]" } else { " {label}" })
  } else {
    ui.label(
      " {label}",
      style: if grade is some(given) { styles.grade_style(given) } else { styles.muted },
    )
  }
}

// Lets the adviser check the column against the certificate, though part of it is out of sight.
fn tally(app: App) -> Text {
  sitting = app.results_table.sitting
  results = app.advice.results.filter(held => held.sitting == sitting)
  subjects = results.size.with_noun("subject", "subjects")
  credits = results.count(held => held.grade.meets(:c6)).with_noun("credit", "credits")
  "Sitting {sitting + 1} of {app.sittings.count()}: {subjects}, {credits}"
}
