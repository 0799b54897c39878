// What the Retakes screen remembers, and the rows that follow from it.
import ./advice { Advice }
import ./retakes { Opening }
import ./university { Subject }

// A subject, by its position in the ranking, or one of the courses that it would open.
pub data RetakeRow { rank: Size, opening: Opening? = none }

pub type RetakeList {
  // These aren't ranks, so a subject stays open when a change of grades moves it.
  open_subjects: Set<Subject> = Set(),
  // A change of grades puts this back at the top, since the ranking is new.
  pub cursor: Size = 0,
}

pub fn RetakeList.new() -> RetakeList { RetakeList {} }

pub fn RetakeList.is_open(self, advice: Advice, rank: Size) -> Bool {
  @open_subjects.has(advice.retakes[rank].subject)
}

// Each subject that's worth retaking, and below an open one its courses.
pub fn RetakeList.rows(self, advice: Advice) -> List<RetakeRow> {
  claim every row: RetakeRow {
    result.has(row)
      == (row.rank < advice.retakes.size
        and if row.opening is some(opening) {
          @is_open(advice, row.rank) and advice.retakes[row.rank].openings.has(opening)
        } else {
          true
        })
  }

  var rows = List<RetakeRow>()
  for rank, retake in advice.retakes {
    rows.push(RetakeRow { rank })
    if not @is_open(advice, rank) { continue }
    for opening in retake.openings { rows.push(RetakeRow { rank, opening }) }
  }

  rows
}

// Opens or closes a subject's list of courses, and leaves the cursor on the subject.
pub fn RetakeList.set_open(edit self, advice: Advice, rank: Size, is_open: Bool) {
  subject = advice.retakes[rank].subject
  if is_open { _ = @open_subjects.add(subject) } else { _ = @open_subjects.swap_remove(subject) }
  @cursor = @rows(advice).find(RetakeRow { rank }) else panic("every retake has a row")
}
