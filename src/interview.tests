// An invented university's file is loaded, and an invented applicant's grades are typed in. Tests
// then compare what's drawn with what the slow model says, so nothing between the two is left out.
import random
import ./desk { Desk, down, home }
import ./fitting { ExamResult }
import ./grade { Grade }
import ./model
import ./prospectus
import ./standing { Standing }
import ./university { Subject, University }

// `university` is what the file was written from, and not what the program made of it.
pub data Interview { desk: Desk, university: University, results: List<ExamResult> }

// Nothing wraps or scrolls on a screen of this size.
const size = (180, 44)

pub fn Interview.new(seed: u64, keys: Str) -> Interview {
  invented = prospectus.invent(seed)
  var rng = random.new(~seed)
  results = under_any_names(invented.university, model.any_results(edit rng), edit rng)
  grades = List.filled_by(model.sitting_count, sitting => {
    typed(invented.university, results.filter(held => held.sitting == sitting)) + "+"
  })

  Interview {
    desk: Desk.with_file(prospectus.text_of(invented.lines), grades.join("") + keys, size),
    university: invented.university,
    results,
  }
}

// The university's name for a subject, and then its others.
pub fn names_of(university: University, subject: Subject) -> List<Text> {
  [university.subjects[subject]] + (university.other_names.get(subject) else [])
}

// Puts each result under one of its subject's names, and sometimes another grade under a second.
fn under_any_names(
  university: University,
  results: [ExamResult],
  edit rng: random.Rng,
) -> List<ExamResult> {
  var named = List<ExamResult>()
  for held in results {
    count = names_of(university, held.subject).size
    (first, second) = (u32(rng.below(count)), u32(rng.below(count)))
    named.push(ExamResult { ..held, name_number: first })
    if second != first and rng.below(2) == 0 {
      named.push(ExamResult { ..held, name_number: second, grade: Grade.all[rng.below(9)] })
    }
  }

  named
}

// The keys that type one certificate, from the top row.
pub fn typed(university: University, certificate: [ExamResult]) -> Text {
  var keys = ""
  for subject in model.all_subjects {
    for number in 0..names_of(university, subject).size {
      held = certificate.first_where(held => held.subject == subject and held.name_number == number)
      keys += if held is some(line) { "{line.grade.number}" } else { down }
    }
  }

  keys
}

pub fn Interview.standings(self) -> List<Standing> {
  @university.courses.map(course => model.standing_for(course, @results))
}

// What the slow model says of a plan. `opened` has the closed courses that it would open.
pub data ModelPlan {
  picked: List<Size>,
  ruled_out: List<Subject> = [],
  grades: List<ExamResult>? = none,
  opened: List<Size> = [],
}

// Picks up to three courses and goes to Plan, where it sometimes rules out a subject or two.
pub fn Interview.plan(edit self, seed: u64) -> ModelPlan {
  var rng = random.new(seed), picked = List<Size>()
  standings = @standings()
  @desk.go_to(:courses)
  @desk.press("o")
  for faculty in @university.faculties {
    for at in faculty.courses.sorted_by(at => Int(standings[at])) {
      @desk.press(down)
      if picked.size == 3 or (not picked.is_empty() and rng.below(2) == 0) { continue }
      @desk.press("p")
      picked.push(at)
    }

    @desk.press(down)
  }

  @desk.go_to(:plan)
  var plan = ModelPlan { picked: picked.sorted() }
  loop {
    allowed = model.all_subjects.filter(subject => not plan.ruled_out.has(subject))
    plan.grades = model.best_plan(picked.map(at => @university.courses[at]), @results, allowed)
    grades = plan.grades else break
    if grades.is_empty() or rng.below(3) > 0 { break }

    row = rng.below(grades.size)
    @desk.press("{down.repeat(row)}x{home}")
    plan.ruled_out.push(grades[row].subject)
    plan.ruled_out.sort()
  }

  after = @results + (plan.grades else [])
  for at, course in @university.courses {
    if standings[at] is not :eligible and model.fewest_gaps(course, after) == 0 {
      plan.opened.push(at)
    }
  }

  plan
}

// What a course has to be called wherever it isn't drawn below its faculty.
pub fn Interview.title(self, course: Size) -> Text {
  for faculty in @university.faculties {
    if faculty.courses.has(course) { return "{@university.courses[course].name} ({faculty.name})" }
  }

  panic("every course is in a faculty")
}

// The lines between the screen's two rules, without the blank ones.
pub fn Interview.body(edit self) -> List<Text> {
  text = @desk.text()
  lines = text.lines().filter(line => not line.is_empty())
  lines[3..lines.size - 2].map(line => "{line}")
}

pub table marked(standing: Standing) -> Str {
  :eligible     => "✓ eligible"
  :one_short    => "! one subject short"
  :out_of_reach => "✗ out of reach"
}
