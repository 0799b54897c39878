import random
import ./desk { Desk, down, management }
import ./prospectus { Line, text_of }
import ./results_table

const heading = "university: U\nsubjects: English, Physics, History of Art\n"

// A file that stops just where its one course's requirements would begin.
const bare_course = "{heading}faculty: Law\ncourse: Law\nsittings: 1\n"

fn mistake_in(text: Str) -> Text {
  _ = parse(text) catch e { return "{e.line}: {e.message}" }
  "none"
}

test "it reads faculties, courses, groups and counts" {
  university = parse("""
    # A comment
    university: Ọ̀yọ́ Polytechnic
    subjects: English, Physics
    subjects: Chemistry, History of Art
    group: Sciences = Physics, Chemistry

    faculty: Science
    course: Physics: Applied
      sittings: 2
      C6: English
      B3: 2 of Sciences, Physics, History of Art

    faculty: Arts
    course: Art
      E8: any subject
      C6: History of Art
      sittings: 1
    """)
  science = Requirement {
    subjects: [1, 2, 3],
    minimum: :b3,
    wording: "Sciences or Physics or History of Art",
  }

  expect university == University {
    name: "Ọ̀yọ́ Polytechnic",
    subjects: ["English", "Physics", "Chemistry", "History of Art"],
    faculties: [Faculty { name: "Science", courses: [0] }, Faculty { name: "Arts", courses: [1] }],
    courses: [
      Course {
        name: "Physics: Applied",
        max_sittings: 2,
        requirements: [
          Requirement { subjects: [0], minimum: :c6, wording: "English" },
          science,
          science,
        ],
      },
      Course {
        name: "Art",
        max_sittings: 1,
        requirements: [
          Requirement { subjects: [0, 1, 2, 3], minimum: :e8, wording: "any subject" },
          Requirement { subjects: [3], minimum: :c6, wording: "History of Art" },
        ],
      },
    ],
  }
}

test "case, spaces, a byte-order mark and Windows line ends make no difference" {
  plain = parse("{bare_course}C6: English")
  expect parse("{bare_course}  c6 :\u{a0}ENGLISH \n") == plain
  expect parse("\u{feff}{bare_course}C6: English\n".replace("\n", "\r\n")) == plain
}

test "the `of` in a count can be in any case, and a mistake after it is quoted as it was typed" {
  of = each("OF", "Of", "oF")
  expect parse("{bare_course}C6: 2 {of} English, History {of} Art")
    == parse("{bare_course}C6: 2 of English, History of Art")
  expect mistake_in("{bare_course}C6: 2 {of} English, Fisiks")
    .starts_with("6: `Fisiks` isn't a subject")
}

test "a name can't begin with a count, since a requirement would read it as one" {
  expect mistake_in("{heading}group: 1 of Physics = English")
    == "3: `1 of Physics` would be read as a count, so it can't be a name"
  expect mistake_in("{heading}subjects: 2 OF Us")
    == "3: `2 OF Us` would be read as a count, so it can't be a name"
}

test "a mistake in a requirement is reported with its line" {
  expect mistake_in("{bare_course}C6: Englsh")
    == "6: `Englsh` isn't a subject or a group that's listed above"
  expect mistake_in("{bare_course}C6 English") == "6: expected a line like `course: Law`"
  expect mistake_in("{bare_course}C7: English").starts_with("6: `C7` isn't a grade")
  expect mistake_in("{bare_course}F9: English") == "6: F9 is a fail, so it can't be required"
  expect mistake_in("{bare_course}C6:") == "6: there's nothing after `C6:`"
  expect mistake_in("{bare_course}C6: English,") == "6: a name is missing"
  expect mistake_in("{bare_course}C6: 0 of English") == "6: can't choose 0 of 1 subject"
  expect mistake_in("{bare_course}C6: 2 of English, english") == "6: can't choose 2 of 1 subject"
  expect mistake_in("{bare_course}C6: 9999999999 of any subject")
    == "6: can't choose 9999999999 of 3 subjects"
  expect mistake_in("{bare_course}C6: English\nfaculty: Arts\nC6: Physics")
    == "8: a requirement needs a `course:` line above it"
}

test "a requirement isn't lost behind a line break that only an editor would show" {
  above = each("# A comment", "course: Art", "faculty: Arts")
  line_break = each("\r", "\u{b}", "\u{c}", "\u{85}", "\u{2028}", "\u{2029}")
  expect mistake_in("{bare_course}C6: English\n{above}{line_break}C6: Physics")
    == "7: there's an unusual line break inside this line"
  expect parse("{bare_course}{line_break}C6: English{line_break}\n")
    == parse("{bare_course}C6: English")
  expect parse("{bare_course}\u{200b}{line_break}C6: English") == parse("{bare_course}C6: English")
}

test "a course has to be complete, and possible" {
  expect mistake_in(bare_course) == "4: `Law` has no requirements"
  expect mistake_in("{heading}faculty: Law\ncourse: Law\nC6: English")
    == "4: `Law` has no `sittings:` line"
  expect mistake_in("{bare_course}C6: English\nC6: 2 of English, Physics")
    == "4: nobody could qualify for `Law` without using a subject twice"
  expect mistake_in("{bare_course}C6: English\nsittings: 2")
    == "7: this course already has a `sittings:` line"
  expect mistake_in(bare_course.replace("sittings: 1", "sittings: 0"))
    == "5: a course has to allow at least 1 sitting"
  expect mistake_in(bare_course.replace("sittings: 1", "sittings: two"))
    == "5: the sittings have to be a whole number"
  expect mistake_in("sittings: 1") == "1: `sittings:` needs a `course:` line above it"
  expect mistake_in("course: Law") == "1: a course needs a `faculty:` line above it"
}

test "a name means one thing" {
  expect mistake_in("{heading}subjects: physics") == "3: `physics` is already a subject or a group"
  expect mistake_in("{heading}group: Physics = English")
    == "3: `Physics` is already a subject or a group"
  expect mistake_in("{heading}group: A, B = English") == "3: a name can't have a comma"
  expect mistake_in("{heading}group: = English") == "3: a name is missing"
  expect mistake_in("{heading}group: English").starts_with("3: expected a line like `group:")
  expect mistake_in("{heading}group: All = any subject") == "3: a group can't hold `any subject`"
  expect mistake_in("{heading}university: V") == "3: the university is already named"
  expect mistake_in("{bare_course}subjects: Music") == "6: subjects go before the first faculty"
  expect mistake_in("{bare_course}C6: English\ncourse: LAW")
    == "7: `LAW` is already a course in this faculty"
  expect mistake_in("{bare_course}C6: English\nfaculty: law") == "7: `law` is already a faculty"
}

// Each `~` stands for an odd space.
const statistics = """
  university: U
  subjects: English, Further Mathematics
  faculty: F
  course: Statistics
  sittings: 1
  C6: English
  C6: Further~Mathematics
  """

const odd_spaces: List<Text> = ["\u{a0}", "  ", "\t", " \u{200b}"]

test "a subject that's listed again with other spacing is a mistake" {
  file = statistics.replace("faculty:", "subjects: Further~Mathematics\nfaculty:")
  expect mistake_in(file.replace("~", each(odd_spaces)))
    == "3: `Further Mathematics` is already a subject or a group"
}

test "a requirement finds its subjects, however it's spaced" {
  counted = statistics.replace("English\nC6: Further~Mathematics", "2~of any~subject")
  file = each(statistics, counted).replace("~", each(odd_spaces))
  var desk = Desk.with_file(file, "31\to{down}\r")
  expect desk.text().contains("Statistics (F) ✓ eligible")
  expect desk.text().contains("A1 Further Mathematics")
}

test "a soft hyphen doesn't make a second course of one name" {
  file = "{statistics}\ncourse: Stat\u{ad}istics\nsittings: 1\nC6: English".replace("~", " ")
  expect mistake_in(file) == "8: `Statistics` is already a course in this faculty"
}

test "a subject's other names are kept in order, from one line or several" {
  university = parse(management)
  expect university.subjects == ["English", "Mathematics", "Financial Accounting", "Commerce"]
  expect university.other_names
    == Map.of_pairs([(1, ["General Mathematics"]), (2, ["Principles of Accounts", "Accounts"])])
  expect parse(management.replace(", Accounts", "\nALSO: financial accounting=Accounts"))
    == university
}

test "more subjects may follow an `also:` line" {
  file = management.replace("faculty:", "subjects: Music\nalso: Music = Song\nfaculty:")
  rows = results_table.rows(parse(file)).map(row => (row.subject, row.name_number))
  expect rows.last_items(3) == [(3, 0), (4, 0), (4, 1)]
}

const line_5 = "also: Mathematics = General Mathematics"

fn mistake_for(line: Str) -> Text { mistake_in(management.replace(line_5, line)) }

test "only one subject that's listed above can be given other names" {
  expect mistake_for("also: Maths = General Mathematics")
    == "5: `Maths` isn't a subject or a group that's listed above"
  left = each("a business subject", "any subject", "English, Commerce")
  expect mistake_for("also: {left} = Trade")
    == "5: `{left}` isn't one subject, so it can't have other names"
  expect mistake_for("group: Sums = Mathematics\nalso: Sums = Algebra")
    == "6: `Sums` isn't one subject, so it can't have other names"
  expect mistake_for("also: Accounts = Book Keeping")
    == "5: `Accounts` is another name, so write the university's, which is `Financial Accounting`"
  expect mistake_for("also: = Algebra") == "5: a name is missing"
  expect mistake_for("also: Mathematics").starts_with("5: expected a line like `also:")
}

test "an other name follows the rules for names, and means one thing" {
  expect mistake_for("also: Mathematics ={each("", " Algebra,")}") == "5: a name is missing"
  expect mistake_for("also: Mathematics = 2 of Us")
    == "5: `2 of Us` would be read as a count, so it can't be a name"
  taken = each("commerce", "Mathematics", "A business subject", "any subject")
  expect mistake_for("also: Mathematics = {taken}")
    == "5: `{taken}` is already a subject or a group"
  expect mistake_for("also: Mathematics = Algebra, ALGEBRA")
    == "5: `ALGEBRA` is already another name for `Mathematics`"
  expect mistake_for(
    each("also: Mathematics = Accounts", "subjects: Accounts", "group: Accounts = English")
  ) == "5: `Accounts` is already another name for `Financial Accounting`"
}

test "groups and requirements have to use the university's name" {
  message = "`Accounts` is another name, so write the university's, which is `Financial Accounting`"
  expect mistake_in(management.replace("C6: Financial Accounting", "C6: Accounts"))
    == "11: {message}"
  expect mistake_for("group: Trade = Commerce, Accounts") == "5: {message}"
}

test "an other name isn't one more subject to choose" {
  expect mistake_in("{management}\nC6: 5 of any subject") == "16: can't choose 5 of 4 subjects"
}

test "other names go before the first faculty" {
  expect mistake_in("{management.replace("{line_5}\n", "")}\n{line_5}")
    == "15: other names go before the first faculty"
}

test "a file has to have a university and courses" {
  expect mistake_in("") == "1: there's no `university:` line"
  expect mistake_in(heading) == "2: there are no courses"
  expect mistake_in("{heading}faculty: Law\nfaculty: Arts") == "3: `Law` has no courses"
}

test "no text makes it panic" (before: Text, after: Text) {
  key = each("subjects", "group", "also", "faculty", "course", "sittings", "C6")
  _ = mistake_in("{each(heading, bare_course)}{key}:{before}{each("", "=", " of ")}{after}")
}

test "a group holds the subjects of its groups, however deep, and counts each of them once" {
  groups = "group: A = Physics\ngroup: B = A, English\ngroup: C = B, A, Physics\n"
  expect parse("{bare_course}{groups}C6: C").courses[0].requirements[0].subjects == [1, 0]
  expect mistake_in("{bare_course}{groups}C6: 3 of C, B") == "9: can't choose 3 of 2 subjects"
  expect mistake_in("{bare_course}group: A = A, Physics")
    .starts_with("6: `A` isn't a subject or a group")
}

test "a file is read as the university that it was written from" (seed: u64) {
  invented = prospectus.invent(seed)
  expect parse(text_of(invented.lines)) == invented.university
}

// The tab, the blank of Braille, and all that Unicode calls a space.
const spaces = "\t \u{a0}\u{1680}\u{2000}\u{2001}\u{2002}\u{2003}\u{2004}\u{2005}\u{2006}\u{2007}"
  + "\u{2008}\u{2009}\u{200a}\u{202f}\u{205f}\u{2800}\u{3000}"

// There's one or more of each family: hyphens, joiners, fillers, directions, variants and tags.
const invisibles = "\u{ad}\u{34f}\u{600}\u{61c}\u{180e}\u{200b}\u{200c}\u{200d}\u{200e}\u{202e}"
  + "\u{2060}\u{2063}\u{2066}\u{3164}\u{fe0f}\u{feff}\u{fff9}\u{1d173}\u{e0041}\u{e0100}"

fn run_of(choices: Str, size: Size, edit rng: random.Rng) -> Text {
  chars = choices.char_list()
  List.filled_by(size, _ => "{chars[rng.below(chars.size)]}").join("")
}

// Turns each space into a run of any spaces, and puts invisible characters anywhere.
fn respaced(text: Str, seed: u64) -> Text {
  var rng = random.new(seed), changed = ""
  for char in text.chars {
    for _ in 0..if char == ' ' { rng.between(1, 3) } else { 1 } {
      if rng.below(4) == 0 { changed += run_of(invisibles, rng.between(1, 2), edit rng) }
      changed += if char == ' ' { run_of(spaces, 1, edit rng) } else { "{char}" }
    }
  }

  changed
}

test "spacing and invisible characters make no difference to what a file says" (seed: u64) {
  invented = prospectus.invent(seed)
  expect parse(respaced(text_of(invented.lines), seed)) == invented.university
}

test "spacing and invisible characters never make one name into two" (seed: u64) {
  lines = prospectus.invent(seed).lines
  for at, line in lines {
    if not ["subjects", "group", "also", "faculty", "course"].has(line.key) { continue }

    // A course or a faculty is made whole, so that the repeat is the only mistake.
    rest = match line.key {
      "course" => "\nsittings: 1\nC6: any subject"
      "faculty" => "\ncourse: Law\nsittings: 1\nC6: any subject"
      else => ""
    }

    above = text_of(lines[..at + 1]) + rest
    mistake = mistake_in("{above}\n{respaced(line.text, seed)}{rest}")
    expect mistake.starts_with("{above.count("\n") + 2}: ") and mistake.contains("` is already ")
  }
}

test "names that differ in anything that shows are different" {
  // The second has a Cyrillic А.
  other = each("FineArt", "Fine \u{410}rt", "Fine-Art", "Fine A\u{300}rt")
  university = parse("subjects: Fine Art, {other}\n{bare_course}C6: English")
  expect university.subjects.first_items(2) == ["Fine Art", "{other}"]
}

// Each is this line with one slip in it.
fn slips_in(line: Line) -> List<Text> {
  (key, some(value)) = line.text.cut(':') else panic("a line with a key has a colon")
  var slips: List<Text> = ["{key} {value}", "{key}x:{value}", "{key}:"]
  if line.key == "sittings" or line.key == "also" or Grade.from_name(line.key) is not none {
    slips.push("{key}:x{value}")
  }

  if line.key == "also" {
    slips.push("{line.text.trim()},")
    slips.push(line.text.replace("=", " "))
  }

  if line.key == "group" or Grade.from_name(line.key) is not none {
    slips.push("{line.text.trim()}x")
    slips.push("{line.text.trim()},")
    if value.has(',') { slips.push("{key}:{value.replace(",", " ")}") }
  }

  slips
}

test "a slip in any line is reported at that line" (seed: u64) {
  lines = prospectus.invent(seed).lines
  for at, line in lines {
    if line.key.is_empty() { continue }
    for slip in slips_in(line) {
      text = text_of(lines[..at] + [Line { text: slip }] + lines[at + 1..])
      expect mistake_in(text).starts_with("{at + 1}: ")
    }
  }
}

test "a course's name or limit can't be lost or repeated unnoticed" (seed: u64) {
  lines = prospectus.invent(seed).lines
  for at, line in lines {
    if line.key != "course" and line.key != "sittings" { continue }
    expect parse(text_of(lines[..at] + lines[at + 1..])) fails Mistake { .. }
    expect parse(text_of(lines[..at + 1] + lines[at..])) fails Mistake { .. }
  }
}
