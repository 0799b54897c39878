import ./desk {
  Desk, backspace, click, ctrl_h, ctrl_u, delete, down, end, home, left, management, page_up, right,
  up, wheel_up,
}
import ./fitting { ExamResult }

test "each digit enters a grade and moves down, and the totals follow" {
  var desk = Desk.new("31467")
  expect desk.app.advice.results.map(held => held.grade) == [:b3, :a1, :c4, :c6, :d7]
  expect desk.selected() == "Economics [··]"
  expect desk.text().contains("Sitting 1 of 1: 5 subjects, 4 credits")
  expect desk.text().contains("✓ 0 eligible")
  desk.press("{up}6")
  expect desk.text().contains("✓ 11 eligible")
}

test "a grade can be typed with its letter" {
  expect Desk.new("A1b2B3c4C5c6D7e8F9").app.advice.results
    == Desk.new("123456789").app.advice.results
}

test "a grade can be cleared" {
  expect Desk.new("3{up}{each("0", backspace, delete)}").app.advice.results.is_empty()
}

test "Backspace takes back a grade that was typed over another, and leaves the next alone" {
  var desk = Desk.new("31466{up.repeat(3)}5{backspace}")
  expect desk.app.advice.results == Desk.new("31466").app.advice.results
  expect desk.selected() == "Physics [C4]"
}

test "after Backspace, the next grades land on the right subjects" {
  var desk = Desk.new("39{backspace}1467")
  expect desk.app.advice.results == Desk.new("31467").app.advice.results
  expect desk.text().contains("✓ 0 eligible ! 17 one subject short ✗ 13 out of reach")
}

test "Backspace goes back through a run of grades, past their letters and on the last subject" {
  var desk = Desk.new("B3A1C4{backspace}{backspace}")
  english = [ExamResult { sitting: 0, subject: 0, grade: :b3 }]
  expect desk.app.advice.results == english and desk.selected() == "Mathematics [··]"
  desk.select("Music")
  desk.press("35{backspace}")
  expect desk.selected() == "Music [B3]"
  desk.press(backspace)
  expect desk.app.advice.results == english and desk.selected() == "Music [··]"
}

test "once a run has ended, Backspace clears the cell with the cursor" {
  var desk = Desk.new("31466{up}{up}{backspace}")
  expect desk.app.advice.results == Desk.new("314{down}6").app.advice.results
  desk.press("6+{backspace}")
  expect desk.app.advice.results == Desk.new("31466").app.advice.results
  expect desk.selected() == "English Language B3 [··]"
}

test "Ctrl-H takes back a grade, and clears a cell, as Backspace does" {
  var desk = Desk.new("31{ctrl_h}4", size: (80, 40))  // This needs no scroll bar.
  expect desk.text().contains("English Language B3\nMathematics C4\nPhysics [··]")
  desk.press("{up}{ctrl_h}")
  expect desk.text().contains("English Language B3\nMathematics [··]\nPhysics ··")
}

test "the wheel, Home and Page Up end a run, as any move does" {
  var desk = Desk.new("31466{each(wheel_up, home, page_up)}")
  row = desk.app.results_table.row
  desk.press(backspace)
  expect row < 5 and desk.app.results_table.row == row
  expect desk.app.advice.results.size == 4 and desk.app.advice.grade(0, row) is none
}

test "the cursor stays on the last subject" {
  var desk = Desk.new("{end}12")
  expect desk.selected() == "Music [B2]"
}

test "each sitting has its own column" {
  var desk = Desk.new("3+5{up}{right}")
  expect desk.selected() == "English Language B3 [C5]"
  desk.press("{left}{left}{down}2{up}")
  expect desk.selected() == "Mathematics [B2] ··"
}

test "the columns scroll to the sitting that has the cursor" {
  var desk = Desk.new("+++++4{up}")
  expect desk.text().contains("Sitting 6") and desk.selected().ends_with("[C4]")
}

test "a click on a grade chooses its sitting as well as its subject" {
  var desk = Desk.new("31467+55")
  desk.press(click(34, 9))
  expect desk.selected() == "Biology [D7] ··"
  desk.press("6")
  expect desk.app.advice.grade(0, 4) == :c6 and desk.app.advice.grade(1, 4) is none
}

// The column is counted among those that are on the screen.
fn click_grade(column: Int, row: Int) -> Text { click(34 + 14 * column, 5 + row) }

test "a click, or two, chooses the sitting that's drawn there when the columns have scrolled" {
  var desk = Desk.new("+++++")
  expect desk.text().contains("Subject Sitting 4 Sitting 5 Sitting 6")
  column = each(0..3)
  desk.press(click_grade(column, 2).repeat(each(1, 2)) + "1")
  expect desk.app.advice.results == [ExamResult { sitting: 3 + column, subject: 2, grade: :a1 }]
}

test "each other name has a row, just below its subject" {
  separator = each(", ", "\nalso: Financial Accounting = ")
  var desk = Desk.with_file(management.replace(", Accounts", "{separator}Accounts"), "")
  expect desk.text().contains("""
    Subject Sitting 1
    English [··]
    Mathematics ··
    General Mathematics ··
    Financial Accounting ··
    Principles of Accounts ··
    Accounts ··
    Commerce ··


    """)
}

test "a grade under another name opens courses, and can be taken back" {
  var desk = Desk.with_file(management, "3{down}6{down}4")
  expect desk.text().contains("✓ 2 eligible")
  expect desk.text().contains("Financial Accounting ··\nPrinciples of Accounts C4\nAccounts [··]")
  desk.press(backspace)
  expect desk.selected() == "Principles of Accounts [··]"
  expect desk.text().contains("✓ 0 eligible ! 2 one subject short")
}

test "one sitting keeps a grade under each of a subject's names, and clears them one at a time" {
  var desk = Desk.with_file(management, "36{down}728")
  expect desk.text().contains("Financial Accounting D7\nPrinciples of Accounts B2\nAccounts E8")
  expect desk.text().contains("✓ 2 eligible") and desk.text().contains("5 subjects, 3 credits")
  desk.press("{up}{up}0")
  expect desk.text().contains("Financial Accounting D7\nPrinciples of Accounts [··]\nAccounts E8")
  expect desk.text().contains("✓ 0 eligible")
}

test "a subject that's held under two names still fills only one requirement" {
  file = management.replace("C4: a business subject", "C4: 2 of a business subject")
  var desk = Desk.with_file(file, "1{down}{down}111")
  expect desk.text().contains("✓ 0 eligible ! 2 one subject short")
  desk.press("1")
  expect desk.text().contains("✓ 1 eligible") and desk.selected() == "Commerce [A1]"
}

test "a grade stays under its name when an earlier sitting is removed" {
  var desk = Desk.with_file(management, "36+{down.repeat(5)}2{left}-y")
  expect desk.text().contains("Financial Accounting ··\nPrinciples of Accounts ··\nAccounts B2")
  desk.press("\to")
  expect desk.text().contains("Marketing ! one subject short\nAccounting ✗ out of reach")
}

type Step =
  | enter(Grade)
  | backspace
  | letter(Grade)
  | clear
  | delete
  | up
  | down
  | left
  | right
  | end
  | click(u8, u8)
  | click_name(u8)
  | add
  | remove
  | decline
  | rename
  | visit_screens
  | new_applicant

data Certificate { name: Text = "", grades: List<Grade?> = [none, none, none] }

// The adviser's table as a plain list of certificates, each of which keeps its own name and grades.
// `run` has the cursor's row and its certificate's grades as they were before each grade of the
// run. If `has_other_name`, the second row is another name for the first row's subject.
data Pile {
  has_other_name: Bool,
  certificates: List<Certificate> = [Certificate {}],
  column: Size = 0,
  row: Size = 0,
  run: List<(Size, List<Grade?>)> = [],
}

const three_subjects = """
  university: U
  subjects: Art, Music, French
  faculty: Arts
  course: Drama
  sittings: 1
  C6: 2 of any subject
  """

test "a click chooses the sitting on any line of a subject whose name wraps" {
  name = "Electrical Installation and Maintenance Work for Homes and Small Workshops"
  var desk = Desk.with_file(three_subjects.replace("Music", name), "++")
  expect desk.text().contains("\nSmall Workshops\nFrench")
  column = each(0..3)
  desk.press(click(34 + 14 * column + each(-2, 0, 10), each(6, 7, 8)) + "1")
  expect desk.app.advice.results == [ExamResult { sitting: column, subject: 1, grade: :a1 }]
}

// Takes the step, and returns the keys that do the same.
fn Pile.apply(edit self, step: Step, new_name: Str) -> Text {
  cursor = (@column, @row)
  keys = @change(step, new_name)
  ends_run = match step {
    :enter(_) | :backspace | :letter(_) | :decline | :rename => false
    :up | :down | :left | :right | :end | :click(_, _) | :click_name(_) => cursor != (@column, @row)
    :clear | :delete | :add | :remove | :visit_screens | :new_applicant => true
  }

  if ends_run { @run.clear() }
  keys
}

fn Pile.change(edit self, step: Step, new_name: Str) -> Text {
  has_grades = @certificates[@column].grades.any(grade => grade is not none)
  match step {
    :enter(grade) => {
      @run.push((@row, @certificates[@column].grades))
      @certificates[@column].grades[@row] = grade
      @row = min(@row + 1, 2)
      grade.label
    }
    :backspace => {
      if @run.pop() is some((row, grades)) {
        @row = row
        @certificates[@column].grades = grades
      } else {
        @certificates[@column].grades[@row] = none
      }

      backspace
    }
    :letter(grade) => grade.label[..1]
    :clear | :delete => {
      @certificates[@column].grades[@row] = none
      if step is :clear { "0" } else { delete }
    }
    :up | :down => {
      @row = (@row + if step is :up { -1 } else { 1 }).clamp(0, 2)
      if step is :up { up } else { down }
    }
    :left | :right => {
      @column = (@column + if step is :left { -1 } else { 1 }).clamp(0, @certificates.size - 1)
      if step is :left { left } else { right }
    }
    :end => {
      @row = 2
      end
    }
    :click(column, row) => {
      @column = Int(column) % @certificates.size
      @row = row % 3
      click_grade(@column, @row)
    }
    :click_name(row) => {
      @row = row % 3
      click(3, 5 + @row)
    }
    :add => {
      @column = @certificates.size
      @row = 0
      @certificates.push(Certificate {})
      "+"
    }
    :remove => {
      _ = @certificates.remove(@column)
      if @certificates.is_empty() { @certificates.push(Certificate {}) }
      @column = min(@column, @certificates.size - 1)
      if has_grades { "-y" } else { "-" }
    }
    // While the question is up, keys and clicks mustn't change a grade or choose another sitting.
    :decline => if has_grades { "-1{backspace}{left}{down}{click_grade(0, 0)}+n" } else { "" }
    :rename => {
      @certificates[@column].name = new_name
      "r{ctrl_u}{new_name}7{backspace}\r"
    }
    :visit_screens => "\t{backspace}\t{backspace}\t{backspace}\t"
    :new_applicant => {
      self = Pile { has_other_name: @has_other_name }
      "ny"
    }
  }
}

fn Pile.results(self) -> List<ExamResult> {
  var results = List<ExamResult>()
  for sitting, certificate in @certificates {
    for row, grade in certificate.grades {
      (subject, number) = if @has_other_name { [(0, 0), (0, 1), (1, 0)][row] } else { (row, 0) }
      if grade is some(given) {
        results.push(ExamResult { sitting, subject, grade: given, name_number: u32(number) })
      }
    }
  }

  results
}

fn Pile.drawn(self) -> Text {
  var lines: List<Text> = ["Subject", "Art", "Music", "French"]
  for column, certificate in @certificates {
    lines[0] += if certificate.name.is_empty() {
      " Sitting {column + 1}"
    } else {
      " {certificate.name}"
    }

    for row, grade in certificate.grades {
      label = grade?.label else "··"
      lines[row + 1] += if (column, row) == (@column, @row) { " [{label}]" } else { " {label}" }
    }
  }

  "\n{lines.join("\n")}\n"
}

// Three sittings with a credit each, so that merging any two would open the course.
const opening_steps: List<Step> = [
  :enter(:a1),
  :rename,
  :add,
  :down,
  :enter(:b2),
  :add,
  :down,
  :down,
  :enter(:c6),
  :rename,
  :left,
]

fn check_against_pile(steps: [Step], has_other_name: Bool) {
  file = if has_other_name {
    three_subjects.replace("Music, French", "French\nalso: Art = Music")
  } else {
    three_subjects
  }

  // This is wide enough for every sitting.
  width = 40 + 15 * (3 + steps.count(step => step is :add))
  var desk = Desk.with_file(file, "", (width, 14)), pile = Pile { has_other_name }
  for number, step in opening_steps + steps {
    desk.press(pile.apply(step, "Exam {number}"))
    expect desk.app.advice.results == pile.results()

    is_open = pile.certificates.any(certificate => {
      credits = certificate.grades.map(grade => grade is some(given) and given.number <= 6)
      if has_other_name {
        (credits[0] or credits[1]) and credits[2]
      } else {
        credits.count(is_credit => is_credit) >= 2
      }
    })

    text = desk.text()
    expect text.contains(pile.drawn()) and text.contains("✓ {Int(is_open)} eligible")
  }
}

type Steps = List<Step> where it.size <= 20

test "the table and its total agree with a plain list of certificates" (steps: Steps) {
  check_against_pile(steps, each(false, true))
}

const each_kind_of_step: List<Step> = [
  :enter(:f9),
  :backspace,
  :letter(:b2),
  :clear,
  :delete,
  :up,
  :down,
  :left,
  :right,
  :end,
  :click(0, 2),
  :click(1, 2),
  :click_name(0),
  :add,
  :remove,
  :decline,
  :rename,
  :visit_screens,
  :new_applicant,
]

// Generated steps seldom make a long run, so this starts with one, over a gap and a grade.
test "Backspace takes back just the grades of the run, whatever comes between" {
  run: List<Step> = [:up, :up, :enter(:c4), :enter(:d7)]
  between: List<Step> = [each(each_kind_of_step), each(each_kind_of_step)]
  check_against_pile(run + between + List.filled(4, Step.backspace), each(false, true))
}
