// The state of the interface, and what the adviser can do to it.
import ./advice { Advice }
import ./grade { Grade }
import ./university { Subject, University }

pub data App {
  // The state is copied at every key, and this part can be large.
  advice: Frozen<Advice>,
  // There's always at least one sitting.
  sitting_names: List<Text> = [""],
  // The cursor on the table of results.
  sitting: Size = 0,
  subject: Subject = 0,
}

pub fn App.new(university: Frozen<University>) -> App {
  App { advice: Frozen.of(Advice.new(university, [])) }
}

pub fn App.sitting_name(self, sitting: Size) -> Text {
  name = @sitting_names[sitting]
  if name.is_empty() { "Sitting {sitting + 1}" } else { name }
}

// Moves on to the next subject, so that a certificate can be typed straight down.
pub fn App.enter_grade(edit self, grade: Grade) {
  @advice = Frozen.of(@advice.with_grade(@sitting, @subject, grade))
  if @subject + 1 < @advice.university.subjects.size { @subject += 1 }
}

pub fn App.clear_grade(edit self) {
  @advice = Frozen.of(@advice.with_grade(@sitting, @subject, none))
}

pub fn App.move_to_sitting(edit self, sitting: Int) {
  if 0 <= sitting < @sitting_names.size { @sitting = sitting }
}

pub fn App.add_sitting(edit self) {
  @sitting = @sitting_names.size
  @subject = 0
  @sitting_names.push("")
}
