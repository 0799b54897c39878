// What the Results screen remembers, and its rows. src/editing.stet has the changes to the results.
import ./fitting { ExamResult }
import ./university { NameNumber, Subject, University }

// A subject, under one of the names that a grade can be typed under.
pub data SubjectRow { subject: Subject, name_number: NameNumber }

// The results and the cursor's row, as they were before a grade was typed.
pub data Checkpoint { results: Frozen<List<ExamResult>>, row: Size }

pub type ResultsTable {
  // The cursor's column and row.
  pub readonly sitting: Size = 0,
  pub readonly row: Size = 0,
  // The run of grades that Backspace can take back, with the latest last. Moving the cursor ends
  // it, and any other change to the results or the screen has to call `end_run`.
  pub readonly run: List<Checkpoint> = [],
  // The sitting in the first column, if they don't all fit.
  pub first_shown: Size = 0,
}

pub fn ResultsTable.new() -> ResultsTable { ResultsTable {} }

// The subjects in the university's order, with each one's other names just after its own.
pub fn rows(university: University) -> List<SubjectRow> {
  var listed = List<SubjectRow>()
  for subject in 0..university.subjects.size {
    for number in 0..=(university.other_names.get(subject)?.size else 0) {
      listed.push(SubjectRow { subject, name_number: NameNumber(number) })
    }
  }

  listed
}

// The screen calls this each time that it's drawn, so staying in place mustn't end the run.
pub fn ResultsTable.move_to(edit self, sitting: Size, row: Size) {
  if (sitting, row) != (@sitting, @row) { @end_run() }
  (@sitting, @row) = (sitting, row)
}

// Notes the results as they were before a grade, and moves on to the next row, so that a
// certificate can be typed straight down.
pub fn ResultsTable.extend_run(edit self, before: List<ExamResult>, row_count: Size) {
  @run.push(Checkpoint { results: Frozen.of(before), row: @row })
  if @row + 1 < row_count { @row += 1 }
}

// Goes back to the row of the run's latest grade, and returns the results as they were before it.
pub fn ResultsTable.shorten_run(edit self) -> Frozen<List<ExamResult>>? {
  before = try @run.pop()
  @row = before.row
  before.results
}

pub fn ResultsTable.end_run(edit self) { @run.clear() }
