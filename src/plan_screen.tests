import random
import ./desk {
  Desk, ctrl_u, down, end, escape, home, law, left, management, right, shift_tab, up, usual_grades,
}
import ./fitting { ExamResult }
import ./interview { Interview, ModelPlan, marked, names_of, typed }
import ./model
import ./plan { Answer, Request }
import ./plan_list { PlanList }

// This is tall enough for the whole plan.
fn planned(grades: Str, courses: [Str]) -> Desk {
  var desk = Desk.new(grades, size: (80, 50))
  for course in courses { desk.pick(course) }
  desk.go_to(:plan)
  desk
}

// The rows of the plan's subjects, without the scroll bar.
fn Desk.needs(edit self) -> List<Text> {
  @go_to(:plan)
  text = @text()
  text.lines().filter(line => line.contains(" needs ")).map(line => "{line.trim_suffix(" ┃")}")
}

const nursing_needs: List<Text> = [
  "Mathematics now D7 needs C6",
  "Physics now E8 needs C6",
  "Biology now D7 needs C6",
]

const no_plan = "No one resit of up to nine subjects would open them all."

test "Plan follows Retakes, and with no pick it says how to pick" {
  var desk = Desk.new(usual_grades + each("\t\t\t", shift_tab))
  expect desk.text().contains("Retakes [Plan]")
  expect desk.text().contains("To pick a course, press p on its row or its page.")
  expect not desk.text().contains("No resit")
}

test "it lists the subjects, the sittings to present and the other courses that would open" {
  var desk = planned(usual_grades, ["Nursing"])
  expect desk.text().contains("""
    Resit 3 subjects at one new sitting.
    {nursing_needs.join("\n")}
    Picked courses
    ★ Nursing (Health Sciences) presents Sitting 1 and Resit
    12 other courses would open
    """)
  expect desk.text().contains("\nCivil Engineering (Engineering)\n")
  desk.go_to(:courses)
  expect desk.text().contains("★ Nursing ✗ out of reach")
  expect desk.text().contains("✓ 1 eligible ! 5 one subject short ✗ 24 out of reach")
}

test "a course that allows one sitting takes all of its grades from the resit" {
  var desk = planned(usual_grades, ["Nursing", "Medicine and Surgery"])
  expect desk.text().contains("""
    Resit 5 subjects at one new sitting.
    English Language now B3 needs C6
    Mathematics now D7 needs C6
    Physics now E8 needs B3
    Chemistry now C6 needs B3
    Biology now D7 needs B3
    Picked courses
    ★ Medicine and Surgery (Health Sciences) presents Resit
    ★ Nursing (Health Sciences) presents Resit
    14 other courses would open
    """)
  desk.select("Medicine and Surgery")
  desk.press("p")
  expect desk.needs() == nursing_needs
  desk.pick("Statistics")
  expect desk.needs().has("Mathematics now D7 needs C4")
}

test "the fewest subjects come first, then those that were sat, and then the fewest steps" {
  var desk = planned("66669", ["Civil Engineering"])
  expect desk.needs() == ["Biology now F9 needs C6"]
  desk.pick("Architecture")
  expect desk.needs() == ["Geography new needs C6"]
  desk.press("\tny")
  expect desk.app.choices.picked.is_empty()
  desk.press("666697")
  desk.pick("Mathematics Education")
  expect desk.needs() == ["Economics now D7 needs C6"]
}

test "each course may pair the resit with a different sitting" {
  var desk = planned("66689+66999667", ["Nursing", "Political Science"])
  expect desk.needs() == [
    "Chemistry now E8 needs C6",
    "Biology now F9 needs C6",
    "Literature in English now D7 needs C6",
  ]
  expect desk.text().contains("Nursing (Health Sciences) presents Sitting 1 and Resit")
  expect desk.text().contains("Political Science (Social Sciences) presents Sitting 2 and Resit")
}

test "a plan of nine subjects fits on a small screen, and there's none of ten" {
  var desk = planned("", ["Electrical Engineering", "Pharmacy", "Law"])
  desk.session.resize((80, 24))
  subjects = [
    "English Language",
    "Mathematics",
    "Physics",
    "Chemistry",
    "Biology",
    "Economics",
    "Government",
    "Literature in English",
    "Further Mathematics",
  ]
  expect desk.needs() == subjects.map(subject => "{subject} new needs C6")
  expect desk.text().count("presents Resit") == 3 and desk.text().contains("courses would open")
  desk.pick("Theatre Arts")
  expect desk.text().contains("Only 3 courses can be picked.")
  desk.pick("Law")
  desk.pick("Theatre Arts")
  expect desk.needs().is_empty() and not desk.text().contains("other course")
  expect desk.text().contains("""
    {no_plan}
    Picked courses
    ★ Theatre Arts (Arts) ✗ out of reach
    ★ Electrical Engineering (Engineering) ✗ out of reach
    ★ Pharmacy (Health Sciences) ✗ out of reach
    """)
}

test "a course that's eligible needs no resit, until a grade changes" {
  var desk = planned(usual_grades, ["Guidance and Counselling"])
  expect desk.text().contains("No resit is needed.\nPicked courses")
  expect desk.text().contains("★ Guidance and Counselling (Education) ✓ eligible with Sitting 1")
  desk.press("\t{up.repeat(11)}9")
  expect desk.needs() == ["Mathematics now F9 needs E8"]
  expect desk.text().contains("★ Guidance and Counselling (Education) presents Sitting 1 and Resit")
}

test "sittings go by their names, and an empty one isn't taken for the resit" {
  var desk = planned("+rWAEC 2026\r{usual_grades}+rNECO\r", ["Nursing"])
  expect desk.text().contains("presents WAEC 2026 and Resit")
}

test "a real sitting that's named Resit can be told from the planned one" {
  var desk = planned("rResit\r{usual_grades}", ["Nursing"])
  expect desk.text().contains("presents Resit (Sitting 1) and\nResit\n")
  expect desk.open("Nursing")
    .contains("C6 Chemistry Resit (Sitting 1)\n✓ C6 Biology C6 Biology Resit\n")
}

test "the cursor follows a course that's picked or unpicked, or else keeps its place" {
  var desk = planned(usual_grades, ["Nursing"])
  desk.select("Biochemistry")
  desk.press("p")
  expect desk.selected() == "★ Biochemistry (Science) presents Sitting 1 and Resit"
  desk.press("p")
  expect desk.selected() == "Biochemistry (Science)"
  desk.pick("Law")
  desk.go_to(:plan)
  desk.select("Law")
  row = desk.app.plan_list.cursor
  desk.press("p")
  expect desk.app.plan_list.cursor == row and desk.needs() == nursing_needs
}

test "a fourth pick is refused here too" {
  var desk = planned(usual_grades, ["Nursing", "Statistics", "Pharmacy"])
  desk.press("{end}p")
  expect desk.text().contains("Only 3 courses can be picked.") and desk.text().count("★") == 3
}

test "a course that the plan would open shows its page as it would be, and only from Plan" {
  var desk = planned(usual_grades, ["Nursing"])
  expect desk.open("Nursing").contains("""
    Nursing (Health Sciences) ★ picked would be eligible
    Sittings: 2 allowed, 2 used

    Requirement Filled by Sitting
    ✓ C6 English Language B3 English Language Sitting 1
    ✓ C6 Mathematics C6 Mathematics Resit
    ✓ C6 Physics C6 Physics Resit
    ✓ C6 Chemistry C6 Chemistry Sitting 1
    ✓ C6 Biology C6 Biology Resit
    """)
  expect not desk.text().contains("No one subject") and desk.text().contains("✓ 1 eligible")
  desk.press(escape)
  expect desk.open("Civil").contains("Civil Engineering (Engineering) would be eligible")
  desk.go_to(:courses)
  expect desk.open("Nursing").contains("Nursing (Health Sciences) ★ picked ✗ out of reach")
  expect not desk.text().contains("Resit")
}

test "a course that's eligible now keeps today's page, though the resit has better grades" {
  var desk = planned("66666", ["Nursing", "Medicine and Surgery"])
  expect desk.text().contains("★ Nursing (Health Sciences) ✓ eligible with Sitting 1")
  page = desk.open("Nursing")
  expect page.contains("★ picked ✓ eligible") and not page.contains("Resit")
}

test "with no plan, a pick opens today's page" {
  var desk = planned("", ["Electrical Engineering", "Pharmacy", "Theatre Arts"])
  desk.select("Pharmacy")
  desk.press(each("\r", right))
  expect desk.text().contains("★ picked ✗ out of reach\nSittings: 1 allowed, 0 used")
}

test "a page follows the plan when its course is unpicked and picked again" {
  var desk = planned(usual_grades, ["Nursing"])
  page = desk.open("Nursing")
  desk.press("p")
  expect desk.text().contains("Nursing (Health Sciences) ✗ out of reach")
  expect not desk.text().contains("Resit")
  desk.press("p")
  expect desk.text() == page
  desk.press(escape)
  expect desk.selected().starts_with("★ Nursing")
}

// Only the second of these certificates would do for Nursing.
const two_waecs = "66777rWAEC\r+66667rWAEC\r"
const rename = "r{ctrl_u}"

test "a name that two sittings share is shown with its sitting's number" {
  var desk = planned(two_waecs, ["Nursing"])
  expect desk.needs() == ["Biology now D7 needs C6"]
  expect desk.text().contains("presents WAEC (Sitting 2) and\nResit\n")
  expect desk.open("Nursing").count("WAEC (Sitting 2)\n") == 4
}

test "the number comes and goes as sittings are renamed or removed" {
  (keys, presented) = each(
    ("{rename}waec\r", "waec (Sitting 2)"),
    ("{left}{rename}NECO\r", "WAEC"),
    ("{left}-y", "WAEC"),
    ("{left}{rename}\r{right}{rename}Sitting 1\r", "Sitting 1 (Sitting 2)"),
  )

  var desk = planned(two_waecs, ["Nursing"])
  desk.session.resize((100, 50))
  desk.press("\t{keys}")
  desk.go_to(:plan)
  expect desk.text().contains("presents {presented} and Resit")
}

fn Desk.toggle(edit self, subject: Str) {
  @select(subject)
  @press("x")
}

test "x rules a subject out of the plan, and allows it again" {
  var desk = planned("66689+66769", ["Nursing"])
  first: List<Text> = ["Physics now C6 needs C6", "Biology now F9 needs C6"]
  expect desk.needs() == first and desk.text().contains("presents Sitting 2 and Resit")
  desk.toggle("Physics")
  expect desk.needs() == ["Chemistry now C6 needs C6", "Biology now F9 needs C6"]
  expect desk.text().contains("Resit 2 subjects at one new sitting, with 1 ruled out.")
  expect desk.text().contains("presents Sitting 1 and Resit")
  expect desk.text().contains("Ruled out\nPhysics\n")
  expect desk.open("Nursing").contains("✓ C6 Physics C6 Physics Sitting 1")
  desk.press(escape)
  desk.toggle("Chemistry")
  expect desk.text().contains("""
    {no_plan}
    Picked courses
    ★ Nursing (Health Sciences) ! one subject short
    Ruled out
    Physics
    Chemistry
    """)
  desk.toggle("Physics")
  expect desk.needs() == first
}

test "from Plan, a gap's reason doesn't call a real sitting just Resit" {
  var desk = Desk.with_file(law, "3+{down}4rResit\r", (100, 24))
  desk.pick("Law")
  desk.go_to(:plan)
  desk.toggle("English")
  expect desk.open("Law")
    .contains("C4 in Mathematics is from Resit (Sitting 2), which is a sitting too many.")
  desk.go_to(:courses)
  expect desk.open("Law").contains("C4 in Mathematics is from Resit, which is a sitting too many.")
}

test "a subject stays ruled out, and can be allowed, until there's a new applicant" {
  var desk = planned(usual_grades, ["Nursing"])
  desk.toggle("Physics")
  desk.press("\t{each("1", "-y", "+")}")
  desk.pick("Nursing")
  desk.go_to(:plan)
  expect desk.text().contains("You can pick up to 3.\nRuled out\nPhysics\n")
  desk.press(each("{end}x", "\tny"))
  expect desk.app.choices.ruled_out.is_empty()
}

test "coming back to Plan shows its list and not a page, with the cursor on the first row" {
  var desk = Desk.with_file(law, "")
  desk.pick("Law")
  desk.go_to(:plan)
  expect desk.open("Law").contains("would be eligible")
  desk.press("{shift_tab}\t")
  expect desk.text().contains("0 other courses would open")
  desk.press("x")
  expect desk.text().contains(no_plan) and desk.text().contains("Ruled out\nEnglish\n")
}

test "x does nothing on a course or a heading" {
  var desk = planned(usual_grades, ["Nursing"])
  desk.toggle(each("Picked courses", "Nursing", "Civil"))
  expect desk.needs() == nursing_needs and desk.app.choices.ruled_out.is_empty()
}

const working = "─\nWorking out the plan…\n\n"

test "until a slow plan is ready, Plan shows no earlier one, and its list takes no keys" {
  var desk = planned(usual_grades, ["Nursing"])
  desk.is_slow = true
  desk.press(each("x", "\t1{shift_tab}", "{end}p"))
  expect desk.text().contains(working) and not desk.text().contains("Nursing")
  before = desk.app
  desk.press("x{down}p\r")
  expect desk.app == before
  desk.is_slow = false
  expect desk.text().contains("Picked courses") and not desk.text().contains(working)
}

test "a page from Plan waits for a slow plan too, and the cursor then finds its course" {
  var desk = planned(usual_grades, ["Nursing"])
  _ = desk.open("Biochemistry")
  desk.is_slow = true
  desk.press("p")
  expect desk.text().contains("Biochemistry (Science) ★ picked\nWorking out the plan…\n\n")
  desk.press(escape)
  expect desk.text().contains(working)
  desk.is_slow = false
  expect desk.selected().starts_with("★ Biochemistry")
}

test "a plan that's done needn't be worked out again, until something changes" {
  var desk = planned(usual_grades, ["Nursing"])
  desk.is_slow = true
  desk.press("\t\t\t\t")
  expect desk.needs() == nursing_needs
}

test "if the search is stopped, Plan says so, and the grades are kept" {
  var desk = Desk.new(usual_grades)
  desk.pick("Nursing")
  desk.is_slow = true
  desk.go_to(:plan)
  :awaited(request) = desk.app.plan_state() else panic("it's on Plan")
  desk.app.receive_answer(Frozen.of(Answer.stopped(request)))
  expect desk.text().contains("The plan couldn't be worked out.")
  desk.press("\t")
  expect desk.text().contains("9 subjects")
}

test "a page from Plan says so too if the search is stopped" {
  var desk = planned(usual_grades, ["Nursing"])
  _ = desk.open("Biochemistry")
  desk.is_slow = true
  desk.press("p")
  :awaited(request) = desk.app.plan_state() else panic("the picks have changed")
  desk.app.receive_answer(Frozen.of(Answer.stopped(request)))
  expect desk.text().contains("Biochemistry (Science) ★ picked\nThe plan couldn't be worked out.\n")
}

type Changes = List<(u8, u8?)> where it.size <= 12

// Each step changes a grade, a pick or what's ruled out, and may then deliver any earlier answer.
test "however late or out of order answers come, a plan is for what's there now" (steps: Changes) {
  var desk = planned(usual_grades, ["Nursing"]), requests = List<Request>()
  desk.is_slow = true
  for (change, delivered) in steps {
    match change % 4 {
      0 => desk.press("\t{home}{down}{change / 4 % 2 + 6}{shift_tab}")
      1 => desk.app.toggle_pick(change / 4 % 2)
      2 => desk.app.toggle_ruled_out(change / 4 % 2 + 3)
      else => desk.press("\t\t\t\t")
    }

    if desk.app.plan_state() is :awaited(request) { requests.push(request) }
    if delivered is some(choice) and not requests.is_empty() {
      desk.app.receive_answer(Frozen.of(Answer.new(requests[choice % requests.size])))
    }

    var fresh = Desk {
      app: App {
        ..desk.app,
        latest_answer: none,
        plan_list: PlanList { cursor: desk.app.plan_list.cursor },
      },
      session: desk.session,
    }

    expect desk.text().contains(working) or desk.text() == fresh.text()
  }
}

test "a plan has the university's names, and counts from the best grade under any name" {
  var desk = Desk.with_file(management, "36{down}{down}7")
  desk.pick("Marketing")
  expect desk.needs() == ["English now B3 needs C6", "Financial Accounting now D7 needs C4"]
  expect desk.text().contains("1 other course would open\nAccounting (Management)")
  expect desk.open("Marketing").contains("C4 a business subject C4 Financial Accounting Resit")
  desk.press(escape)
  desk.toggle("Financial Accounting")
  expect desk.needs() == ["English now B3 needs C6", "Commerce new needs C4"]
}

test "the steps to climb count from a grade under another name" {
  // Commerce is a D7. Accounts is a step nearer to C4 or a step further.
  (grade, need) = each((6, "Financial Accounting now C6 needs C4"), (8, "Commerce now D7 needs C4"))
  var desk = Desk.with_file(management, "36{down}9{down}{grade}7")
  desk.pick("Marketing")
  expect desk.needs() == ["English now B3 needs C6", need]
}

// The sittings that the selected course's page takes its grades from, as its row should give them.
fn sittings_on_page(edit visit: Interview) -> Text {
  visit.desk.press("\r")
  page = visit.body()
  visit.desk.press(escape)
  names = (List.filled_by(model.resit_sitting + 1, at => "Sitting {at + 1}") + ["Resit"]).filter(
    name => page.any(line => line.ends_with(name))
  )
  if names.size == 1 { return names[0] }
  "{names[..names.size - 1].join(", ")} and {names[names.size - 1]}"
}

fn expected_rows(edit visit: Interview, plan: ModelPlan) -> List<Text> {
  var rows = (plan.grades else []).map(line => {
    best =
      visit.results.filter(held => held.subject == line.subject).min_by(held => Int(held.grade))
    now = if best is some(held) { "now {held.grade.label}" } else { "new" }
    "{visit.university.subjects[line.subject]} {now} needs {line.grade.label}"
  })

  rows.push("Picked courses")
  standings = visit.standings()
  for at in plan.picked {
    visit.desk.select(visit.title(at))
    sittings = if plan.opened.has(at) {
      "presents {sittings_on_page(edit visit)}"
    } else if standings[at] is :eligible {
      "✓ eligible with {sittings_on_page(edit visit)}"
    } else {
      "{marked(standings[at])}"
    }

    rows.push("★ {visit.title(at)} {sittings}")
  }

  if not plan.opened.is_empty() {
    others = plan.opened.filter(at => not plan.picked.has(at))
    rows.push(
      "{others.size} other {if others.size == 1 { "course" } else { "courses" }} would open"
    )
    rows.append(others.map(at => visit.title(at)))
  }

  if not plan.ruled_out.is_empty() { rows.push("Ruled out") }
  rows + plan.ruled_out.map(subject => visit.university.subjects[subject])
}

test "every row is what the slow model says" {
  set_time_limit(120s)
  var drawn = ""
  for seed in 0..120 {
    var visit = Interview.new(u64(seed), "")
    plan = visit.plan(u64(seed))
    body = visit.body()
    expect (body[0] == no_plan) == (plan.grades is none)
    expect (body[0] == "No resit is needed.") == (plan.grades?.size == 0)
    expect body[1..] == expected_rows(edit visit, plan)
    drawn += body.join("\n")
  }

  // Every kind of line was met.
  for words in [no_plan, "No resit", " new needs", "and Resit", "eligible with", "Ruled out"] {
    expect drawn.split_text(words).size > 5
  }
}

// All that Results, Courses and Retakes show, apart from the marks on the picks.
fn other_screens(edit visit: Interview) -> Text {
  var text = ""
  for screen in ["Results", "Courses", "Retakes"] {
    visit.desk.press("\t")
    expect visit.desk.text().contains("[{screen}]")
    text += visit.desk.text().replace("★ ", "").replace("unpick", "pick")
  }

  text
}

test "a plan changes nothing that counts today, and getting its grades or better opens its courses" {
  set_time_limit(120s)
  var rng = random.new(1), opened = 0
  for seed in 0..80 {
    var visit = Interview.new(u64(seed), ""), unplanned = Interview.new(u64(seed), "\to{end}\t\t")
    plan = visit.plan(u64(seed))
    expect other_screens(edit visit) == other_screens(edit unplanned)

    visit.desk.go_to(:results)
    got = (plan.grades else []).map(line => ExamResult {
      ..line,
      grade: Grade.all[rng.below(line.grade.number)],
      name_number: u32(rng.below(names_of(visit.university, line.subject).size)),
    })

    visit.desk.press(typed(visit.university, got))
    for at in plan.opened { expect visit.desk.app.advice.standing(at) is :eligible }
    opened += plan.opened.size
  }

  expect opened > 50
}
