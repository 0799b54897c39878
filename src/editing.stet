// The changes that the adviser makes on Results. Each is at the cursor, and keeps the grades, the
// sittings and the table in line with one another.
part proofs/editing

import ./advice { Advice }
import ./app { App }
import ./grade { Grade }
import ./results_table

pub fn enter_grade(edit app: App, grade: Grade) {
  changed = with_grade_at_cursor(app, grade)
  row_count = results_table.rows(app.advice.university).size
  app.results_table.extend_run(app.advice.results, row_count)
  app.set_advice(changed)
}

// Takes back the run's latest grade. If there's none, it clears the cell with the cursor.
pub fn take_back_grade(edit app: App) {
  before = app.results_table.shorten_run() else return clear_grade(edit app)
  app.set_advice(Advice.new(app.advice.university, before))
}

pub fn clear_grade(edit app: App) {
  app.results_table.end_run()
  app.set_advice(with_grade_at_cursor(app, none))
}

fn with_grade_at_cursor(app: App, grade: Grade?) -> Advice {
  row = results_table.rows(app.advice.university)[app.results_table.row]
  app.advice.with_grade(app.results_table.sitting, row.subject, grade, row.name_number)
}

pub fn add_sitting(edit app: App) {
  app.results_table.move_to(app.sittings.count(), 0)
  app.sittings.add()
}

pub fn remove_sitting(edit app: App) {
  // The same sitting goes from the grades and from the names, so the rest stay in line.
  claim app.advice.results
    == (old app).advice.without_sitting((old app).results_table.sitting).results
  claim if (old app).sittings.count() > 1 {
    app.sittings.typed_names
      == (old app).sittings.typed_names.without((old app).results_table.sitting)
  }

  removed = app.results_table.sitting
  app.set_advice(app.advice.without_sitting(removed))
  app.sittings.remove(removed)
  app.results_table.end_run()
  app.results_table.move_to(min(removed, app.sittings.count() - 1), app.results_table.row)
}
