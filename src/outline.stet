// The parts of a row that the lists of courses and subjects share. A long name wraps, since it's
// often the end that tells it from the next.
import extra/term_ui as ui
import extra/tui { Style }
import ./grade { Grade }
import ./styles

const best_grade_width = 8

// A faculty or a subject that opens into courses.
pub fn heading(name: Str, is_open: Bool) {
  entry(if is_open { "▾" } else { "▸" }, 2, name, styles.bold)
}

pub fn course(name: Str, is_picked: Bool) {
  entry(if is_picked { "  {styles.picked_mark}" } else { "" }, 4, name, Style {})
}

pub fn subject(name: Str) { entry("", 4, name, Style {}) }

// The applicant's best grade in a subject, which is none if it was never sat.
pub fn best_grade(best: Grade?) {
  ui.label(best.map(grade => "now {grade.label}") else "new", width: :fixed(best_grade_width))
}

fn entry(mark: Str, indent: Size, name: Str, style: Style) {
  ui.row(width: :fill, () => {
    ui.label(mark, style: style, width: :fixed(indent))
    ui.text(name, style: style, width: :fill)
  })
}
