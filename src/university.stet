// A university's courses, and what each one requires.
import ./grade { Grade }

// A position in the university's list of subjects.
pub type Subject = Size
pub type SittingLimit = Int where it >= 1

// Which of a subject's names is meant. The university's own is 0, and the others count from 1.
// It's 32 bits so that it makes a result no larger, since the searches copy many of them.
pub type NameNumber = u32
pub const own_name: NameNumber = 0

// One subject out of `subjects`, at `minimum` or better. "Two of these" is two requirements.
pub data Requirement { subjects: List<Subject>, minimum: Grade, wording: Text = "" }

pub data Course { name: Text, max_sittings: SittingLimit, requirements: List<Requirement> }

pub spec fn accepts(course: Course, subject: Subject) -> Bool {
  any requirement in course.requirements { requirement.subjects.has(subject) }
}

// Every subject that any of its requirements accepts, once each and in the university's order.
pub fn Course.subjects(self) -> List<Subject> {
  claim every subject: Subject { result.has(subject) == accepts(self, subject) }

  Set.of(@requirements.flat_map(requirement => requirement.subjects)).keys().sorted()
}

// `courses` holds positions in the university's list of courses.
pub data Faculty { name: Text, courses: List<Size> = [] }

pub data University {
  name: Text = "",
  subjects: List<Text> = [],
  // What else certificates call a subject, in the file's order.
  other_names: Map<Subject, List<Text>> = Map(),
  faculties: List<Faculty> = [],
  courses: List<Course> = [],
}

pub fn University.subject_name(self, subject: Subject, name_number: NameNumber) -> Text {
  if name_number == own_name { @subjects[subject] } else { @other_names[subject][name_number - 1] }
}

// A course's name with its faculty's, since two faculties may each have a course of that name.
pub fn University.course_title(self, course: Size) -> Text {
  faculty = @faculties.first_where(faculty => faculty.courses.has(course))
    else panic("every course is in a faculty")
  "{@courses[course].name} ({faculty.name})"
}
