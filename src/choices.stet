// What the applicant asks of a plan. None of it counts toward a mark, a total or a retake.
import ./university { Subject }

pub const max_picks = 3

// Both lists are in the university's order, and outlast a change of grades or of screen.
pub type Choices {
  pub readonly picked: List<Size> = [],        // the courses that the applicant wants
  pub readonly ruled_out: List<Subject> = [],  // the subjects that the applicant won't sit
}

pub fn Choices.new() -> Choices { Choices {} }

// Picks a course or unpicks it. Returns false, and changes nothing, if it's a pick too many.
pub fn Choices.toggle_pick(edit self, course: Size) -> Bool {
  if @picked.size == max_picks and not @picked.has(course) { return false }
  toggle(edit @picked, course)
  true
}

// Rules a subject out of the plan, or allows it again.
pub fn Choices.toggle_ruled_out(edit self, subject: Subject) { toggle(edit @ruled_out, subject) }

fn toggle(edit sorted: List<Size>, item: Size) {
  if sorted.find(item) is some(at) {
    _ = sorted.remove(at)
  } else {
    sorted.push(item)
    sorted.sort()
  }
}
