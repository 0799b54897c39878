import ./advice { Advice }
import ./desk { Desk, down, end, escape, law, left, management, science_grades }
import ./interview { Interview, marked, names_of }
import ./model { World }
import ./sittings { Sittings }
import ./university { Faculty, University }

test "it shows the grade and the sitting that fill each requirement" {
  page = Desk.new("{science_grades}+{down.repeat(4)}2\to").open("Nursing")
  expect page.contains("""
    Nursing (Health Sciences) ✓ eligible
    Sittings: 2 allowed, 2 used

    Requirement Filled by Sitting
    ✓ C6 English Language B3 English Language Sitting 1
    ✓ C6 Mathematics A1 Mathematics Sitting 1
    ✓ C6 Physics C4 Physics Sitting 1
    ✓ C6 Chemistry C6 Chemistry Sitting 1
    ✓ C6 Biology B2 Biology Sitting 2
    """)
}

// The rows of Nursing's five requirements, filled with these grades from these sittings.
fn nursing_rows(picks: [(Str, Int)]) -> Text {
  subjects = ["English Language", "Mathematics", "Physics", "Chemistry", "Biology"]
  var rows = ""
  for at, (grade, sitting) in picks {
    rows += "✓ C6 {subjects[at]} {grade} {subjects[at]} Sitting {sitting}\n"
  }

  rows
}

test "it uses one sitting where one is enough" {
  (grades, pick) = each(("66666+3", ("C6", 1)), ("66666+33333", ("B3", 2)))
  page = Desk.new("{grades}\to").open("Nursing")
  expect page.contains("Nursing (Health Sciences) ✓ eligible\nSittings: 2 allowed, 1 used")
  expect page.contains(nursing_rows([pick; 5]))
}

test "of two sittings that would each be enough, it takes the one with the better grades" {
  page = Desk.new(each("66666+61111", "16666+11116", "66666+66665") + "\to").open("Nursing")
  expect page.contains("2 allowed, 1 used") and not page.contains("Sitting 1")
}

test "a course that allows one sitting takes the better certificate" {
  page = Desk.new("66666+61111\to").open("Pharmacy")
  expect page.contains("1 allowed, 1 used")
  expect page.contains(nursing_rows([("C6", 2), ("A1", 2), ("A1", 2), ("A1", 2), ("A1", 2)]))
}

test "a closed course uses no sitting that wouldn't fill another gap" {
  page = Desk.new("66669+3\to").open("Nursing")
  expect page.contains("! one subject short\nSittings: 2 allowed, 1 used")
  expect page.contains(nursing_rows([("C6", 1); 4]) + "✗ C6 Biology nothing")
  expect page.contains("One retake would open it: C6 in Biology.")
}

test "where two sittings are needed, it takes the better grades from each" {
  page = Desk.new("66669+33{down}{down}6\to").open("Nursing")
  expect page.contains("✓ eligible\nSittings: 2 allowed, 2 used")
  expect page.contains(nursing_rows([("B3", 2), ("B3", 2), ("C6", 1), ("C6", 1), ("C6", 2)]))
}

test "the sitting with the best grades is left out if two others are enough" {
  geology = """
    university: U
    subjects: English, Mathematics, Physics, Chemistry
    faculty: Science
    course: Geology
    sittings: 3
    C6: English
    C6: Mathematics
    C6: Physics
    C6: Chemistry
    """
  var desk = Desk.with_file(geology, "66+{down}{down}66+1{down}1\to{down}\r")
  expect desk.text().contains("✓ eligible\nSittings: 3 allowed, 2 used")
  expect not desk.text().contains("Sitting 3")
}

test "sittings whose names differ only at the end can be told apart" {
  grades = "rWAEC May/June 2025\r{science_grades}+rWAEC May/June 2026\r{down.repeat(4)}2"
  var desk = Desk.new("{grades}\to")
  page = desk.open("Nursing")
  expect page.contains("C6 Chemistry WAEC May/June 2025")
  expect page.contains("B2 Biology WAEC May/June 2026")
  desk.go_to(:results)
  expect desk.text().contains("Subject WAEC May/June 2025 WAEC May/June 2026")
}

test "a sitting's long name wraps in its column" {
  keys = "34rWAEC May/June 2026 (private candidate)\r\to{down}\r"
  var desk = Desk.with_file(law, keys)
  expect desk.text().contains("""
    ✓ C6 English B3 English WAEC May/June 2026
    (private candidate)
    ✓ C6 Mathematics C4 Mathematics WAEC May/June 2026
    (private candidate)
    """)
}

test "a control character is shown as ?, and an other name may have an = in it" {
  file = law.replace("faculty:", "also: Mathematics = Maths = Sums\nfaculty:")
  page = Desk.with_file(file.replace("Law", "La\u{7}w"), "3{down}4\to").open("La?w")
  expect page.contains("\nLa?w (F) ✓ eligible\n") and page.contains("C4 Maths = Sums")
}

test "sittings that share a name are numbered on a page, but not on Results" {
  var desk = Desk.with_file(law, "3rWAEC\r+{down}4rWAEC\r\to{down}\r", (100, 24))
  expect desk.text().contains("""
    ✓ C6 English B3 English WAEC (Sitting 1)
    ✗ C6 Mathematics nothing
    C4 in Mathematics is from WAEC (Sitting 2), which is a sitting too many.
    """)
  desk.go_to(:results)
  expect desk.text().contains("\nSubject WAEC WAEC\n")
}

test "a gap says which grades are too low, and which are already used" {
  page = Desk.new("{science_grades}\to").open("Civil Engineering")
  expect page.contains("D7 in Biology is too low.\nAlready used: Physics, Chemistry.")
  expect page.contains("One retake would open it: C6 in Biology, or C6 in ")
}

test "a gap says when a grade is in a sitting too many" {
  page = Desk.new("{science_grades}+{down.repeat(4)}2\to").open("Pharmacy")
  expect page.contains(
    "✗ C6 Biology nothing\nB2 in Biology is from Sitting 2, which is a sitting too many."
  )
  expect page.contains("It's short of Biology. Retaking one subject won't open it")
}

test "a subject that it's short of is named, even if only another's retake would open it" {
  // Biology would need the B3 in Physics from the second sitting, and English from the first.
  geology = """
    university: U
    subjects: English, Physics, Chemistry, Biology
    faculty: Science
    course: Geology
    sittings: 2
    C6: English
    B3: Physics, Chemistry
    C6: Physics, Biology
    """
  var desk = Desk.with_file(geology, "16+{down}3\to{down}\r")
  expect desk.text().contains("One retake would open it: B3 in Chemistry.")
  expect desk.text().contains("It's also short of Biology, but a retake of that would be a sitting")
}

test "a course that's out of reach shows what's filled so far" {
  page = Desk.new("3\to").open("Nursing")
  expect page.contains("✓ C6 English Language B3 English Language Sitting 1")
  expect page.contains("✗ C6 Physics nothing\nThere's no result for it.")
  expect page.contains("No one subject would be enough.")
}

test "going back returns to the same course in the list" {
  var desk = Desk.new("{science_grades}\to")
  _ = desk.open("Statistics")
  desk.press(each(escape, left, "\r"))
  expect desk.selected().starts_with("Statistics")
}

test "it scrolls on a short screen" {
  var desk = Desk.new("\to")
  _ = desk.open("Nursing")
  desk.session.resize((80, 12))
  expect not desk.text().contains("would be enough")
  desk.press(end)
  expect desk.text().contains("would be enough")
}

test "a grade is shown with the name that it was typed under" {
  grades = "3{down}6{down}4"
  expect Desk.with_file(management, "{grades}\to").open("Accounting").contains("""
    ✓ C6 English B3 English Sitting 1
    ✓ C6 Mathematics C6 General Mathematics Sitting 1
    ✓ C6 Financial Accounting C4 Principles of Accounts Sitting 1
    """)
  expect Desk.with_file(management, "{grades}\to")
    .open("Marketing")
    .contains("✓ C4 a business subject C4 Principles of Accounts Sitting 1")
}

test "a gap gives the name that was typed, and the advice gives the university's" {
  page = Desk.with_file(management, "36{down}{down}7\to").open("Accounting")
  expect page.contains("\nD7 in Principles of Accounts is too low.\n")
  expect page.contains("\nOne retake would open it: C6 in Financial Accounting.\n")
}

test "a grade under another name counts toward the limit on sittings" {
  grades = "36+{down.repeat(5)}2"
  accounting = Desk.with_file(management, "{grades}\to").open("Accounting")
  expect accounting.contains("✓ eligible\nSittings: 2 allowed, 2 used")
  expect accounting.contains("✓ C6 Financial Accounting B2 Accounts Sitting 2")
  expect Desk.with_file(management, "{grades}\to")
    .open("Marketing")
    .contains("(Management) ! one subject short")

  marketing = Desk.with_file(management, grades.replace("36", "16") + "\to").open("Marketing")
  expect marketing.contains("B2 in Accounts is from Sitting 2, which is a sitting too many.")
  expect marketing.contains("It's short of English or Financial Accounting or Commerce.")
}

test "a subject that's already used is named as the grade that's used, and not as its best" {
  file = "{management}\nC4: a business subject"
  page = Desk.with_file(file, "3{down.repeat(3)}4+{down.repeat(5)}1\to").open("Marketing")
  expect page.contains("C4 Principles of Accounts Sitting 1")
  expect page.contains("\nAlready used: Principles of Accounts.\n")
}

test "of a sitting's grades under two names, it shows the better, or else the higher row" {
  (grades, shown) = each(("43", "B3 Accounts"), ("33", "B3 Principles of Accounts"))
  expect Desk.with_file(management, "3{down.repeat(3)}{grades}\to")
    .open("Marketing")
    .contains("C4 a business subject {shown} Sitting 1")
}

// A requirement's row as it was read off the page, with the lines that explain a gap.
data PageRow { requirement: Requirement, pick: ExamResult?, reasons: List<Text> = [] }

fn named(visit: Interview, held: ExamResult, separator: Str) -> Text {
  "{held.grade.label}{separator}{names_of(visit.university, held.subject)[held.name_number]}"
}

// Expects a row for each requirement, in order, that shows a gap or one of the applicant's results.
fn read_rows(visit: Interview, course: Course, lines: [Text]) -> List<PageRow> {
  var rows = List<PageRow>()
  for line in lines {
    if not line.starts_with("✓") and not line.starts_with("✗") {
      rows[rows.size - 1].reasons.push(line)
      continue
    }

    requirement = course.requirements[rows.size]
    asked = "{requirement.minimum.label} {requirement.wording}"
    pick = visit.results.first_where(held => {
      line == "✓ {asked} {named(visit, held, " ")} Sitting {held.sitting + 1}"
    })

    if pick is none { expect line == "✗ {asked} nothing" }
    rows.push(PageRow { requirement, pick })
  }

  expect rows.size == course.requirements.size
  rows
}

// All that could truthfully be said about this gap, given the results that the page does use.
fn true_reasons(
  visit: Interview,
  course: Course,
  gap: Requirement,
  used: [ExamResult],
) -> List<Text> {
  sittings = Set.of(used.map(held => held.sitting))
  var reasons = List<Text>(), in_use = List<Text>()
  for subject in gap.subjects {
    tries = visit.results.filter(held => held.subject == subject)
    good = tries.filter(held => Int(held.grade) <= Int(gap.minimum))
    if good.is_empty() {
      best = tries.min_by(held => (Int(held.grade), held.sitting, held.name_number)) else continue
      reasons.push("{named(visit, best, " in ")} is too low.")
    } else if used.first_where(held => held.subject == subject) is some(held) {
      in_use.push(names_of(visit.university, subject)[held.name_number])
    } else if sittings.size == course.max_sittings
        and good.all(held => not sittings.has(held.sitting)) {
      for held in good {
        reasons.push(
          "{named(visit, held, " in ")} is from Sitting {held.sitting + 1}, which is a sitting too many."
        )
      }
    }
  }

  if not in_use.is_empty() { reasons.push("Already used: {in_use.join(", ")}.") }
  if not visit.results.any(held => gap.subjects.has(held.subject)) {
    reasons.push("There's no result for it.")
  }

  reasons
}

// The lines that end the page of a closed course, and none for an open one.
fn expected_way_forward(visit: Interview, course: Course, ranked: [Subject]) -> List<Text> {
  standing = model.standing_for(course, visit.results)
  if standing is :eligible { return [] }
  if standing is :out_of_reach { return ["No one subject would be enough."] }

  subjects = visit.university.subjects
  blocked = model.short_of(course, visit.results)
    .filter(subject => model.lowest_retake(course, visit.results, subject) is none)
    .map(subject => subjects[subject])
    .join(" or ")
  choices = ranked.filter_map(subject => {
    needed = try model.lowest_retake(course, visit.results, subject)
    "{needed.label} in {subjects[subject]}"
  })

  too_many = "would be a sitting too many."
  if choices.is_empty() {
    return ["It's short of {blocked}. Retaking one subject won't open it, since that {too_many}"]
  }

  offer = "One retake would open it: {choices.join(", or ")}."
  if blocked.is_empty() { return [offer] }
  [offer, "It's also short of {blocked}, but a retake of that {too_many}"]
}

// Several assignments may be right, so this holds the one that's drawn to the rules in NOTES.md.
fn check_page(visit: Interview, at: Size, ranked: [Subject], page: [Text]) {
  course = visit.university.courses[at]
  standing = model.standing_for(course, visit.results)
  expect page[0] == "{visit.title(at)} {marked(standing)}"
  ending = expected_way_forward(visit, course, ranked)
  expect page.last_items(ending.size) == ending

  rows = read_rows(visit, course, page[3..page.size - ending.size])
  used = rows.filter_map(row => row.pick)
  sitting_count = Set.of(used.map(held => held.sitting)).size
  expect Set.of(used.map(held => held.subject)).size == used.size
  expect rows.size - used.size == model.fewest_gaps(course, visit.results)
  expect sitting_count <= course.max_sittings
  expect sitting_count == model.fewest_sittings(course, visit.results)
  expect used.sum(held => Int(held.grade) + 1) == model.best_total(course, visit.results)
  expect page[1] == "Sittings: {course.max_sittings} allowed, {sitting_count} used"
  for PageRow { requirement, pick, reasons } in rows {
    expect reasons.is_empty() == (pick is not none)
    for reason in reasons {
      expect true_reasons(visit, course, requirement, used).has(reason)
    }

    if pick is some(held) {
      expect requirement.subjects.has(held.subject) and Int(held.grade) <= Int(requirement.minimum)
    }
  }
}

test "each row opens its own course's page, and all that the page says is true" {
  set_time_limit(120s)
  var drawn = ""

  // It takes this many to meet several pages that need three sittings.
  for seed in 0..400 {
    var visit = Interview.new(u64(seed), "\to")
    university = visit.university
    standings = visit.standings()
    ranked = model.ranking(university.courses, visit.results).map(retake => retake.subject)
    for faculty in university.faculties {
      for at in faculty.courses.sorted_by(at => Int(standings[at])) {
        visit.desk.press(down)
        expect visit.desk.selected() == "{university.courses[at].name} {marked(standings[at])}"
        visit.desk.press("\r")
        page = visit.body()
        check_page(visit, at, ranked, page)
        drawn += page.join("\n")
        visit.desk.press(left)
      }

      visit.desk.press(down)
    }
  }

  // Every kind of line was met.
  for words in [
    "3 used", "too low", "which is a sitting", "Already used", "no result", "One retake",
    "short of", "No one", "C6 Old ", " in Old ", "used: Old ",
  ] {
    expect drawn.split_text(words).size > 5
  }
}

test "from Plan, a page follows the usual rules, after the resit if that would open it" {
  set_time_limit(120s)
  var after_resit = 0, as_today = 0
  for seed in 0..80 {
    var visit = Interview.new(u64(seed), "")
    plan = visit.plan(u64(seed))
    ranked = model.ranking(visit.university.courses, visit.results).map(retake => retake.subject)
    later = Interview { ..visit, results: visit.results + (plan.grades else []) }
    for at in plan.picked + plan.opened.filter(at => not plan.picked.has(at)) {
      _ = visit.desk.open(visit.title(at))
      var page = visit.body()
      expect page[0].contains(" ★ picked ") == plan.picked.has(at)
      page[0] = page[0].replace(" ★ picked", "")
      if plan.opened.has(at) {
        expect page[0].ends_with(" would be eligible")
        page[0] = page[0].replace("would be", "✓")
        resit = "Sitting {model.resit_sitting + 1}"
        expect not page.any(line => line.contains(resit))
        check_page(later, at, [], page.map(line => line.replace("Resit", resit)))
        after_resit += 1
      } else {
        check_page(visit, at, ranked, page)
        as_today += 1
      }

      visit.desk.press(left)
    }
  }

  expect after_resit > 50 and as_today > 50
}

const subject_names: List<Text> = ["English", "Physics", "Chemistry", "Biology", "Music"]

// What the page of this world's one course says below its requirements.
fn closing_words(world: World) -> Text {
  university = University {
    subjects: subject_names,
    faculties: [Faculty { name: "Science", courses: [0] }],
    courses: [world.course],
  }

  advice = Advice.new(Frozen.of(university), world.results)
  var sittings = Sittings.new()
  while sittings.count() < model.sitting_count { sittings.add() }
  var desk = Desk {
    app: App { advice: Frozen.of(advice), sittings, opened_course: 0 },
    session: ui.Session.new((80, 40)),
  }

  text = desk.text()
  paragraphs = text.split_text("\n\n")
  "{paragraphs[2]}"
}

// This doesn't depend on the page's wording, or on how it chooses a sentence.
test "a page names every subject that its course is short of, and no other" {
  var partly_blocked = 0
  for world in model.worlds(3000) {
    short_of = model.short_of(world.course, world.results)
    if short_of.is_empty() { continue }

    words = closing_words(world)
    expect model.all_subjects.filter(subject => words.contains(subject_names[subject])) == short_of

    helpful = short_of.count(subject => {
      model.lowest_retake(world.course, world.results, subject) is not none
    })

    if 0 < helpful < short_of.size { partly_blocked += 1 }
  }

  // The rare case is a course that a retake opens in only some of those subjects.
  expect partly_blocked > 3
}
