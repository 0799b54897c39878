// The names in the two lists whose rows open into courses. A long name wraps, since it's often the
// end that tells it from the next.
import extra/term_ui as ui
import extra/tui { Style }
import ./styles

// A faculty or a subject.
pub fn heading(name: Str, is_open: Bool) {
  entry(if is_open { "▾" } else { "▸" }, 2, name, styles.bold)
}

pub fn course(name: Str, is_picked: Bool) {
  entry(if is_picked { "  {styles.picked_mark}" } else { "" }, 4, name, Style {})
}

fn entry(mark: Str, indent: Size, name: Str, style: Style) {
  ui.row(width: :fill, () => {
    ui.label(mark, style: style, width: :fixed(indent))
    ui.text(name, style: style, width: :fill)
  })
}
