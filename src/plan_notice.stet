// What stands in for a plan that isn't ready, on Plan and on a page that was opened from it.
import extra/term_ui as ui

pub const awaited = "Working out the plan…"
pub const stopped = "The plan couldn't be worked out."

pub fn show(notice: Str) {
  ui.text(notice)
  ui.spacer()
}
