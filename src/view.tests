import ./desk { Desk, backspace, ctrl_h, down, management, science_grades }
import ./grade { Grade }

// This picks the first course.
const to_plan = "\to{down}p\t\t"

test "no keys or clicks cause a panic, or leave a grade without a sitting" (choices: List<u8>) {
  var desk = Desk.new(science_grades + each("", "\to", "\t\t", to_plan))
  for choice in choices.first_items(60) {
    events = desk.session.active_events()
    desk.session.send_event(events[choice % events.size])
    _ = desk.render()
    expect desk.app.results_table.sitting < desk.app.sittings.count()
    expect desk.app.advice.results.all(held => held.sitting < desk.app.sittings.count())
  }
}

test "no keys or clicks cause a panic where subjects have other names" (choices: List<u8>) {
  keys = each("", "\to{down}\r", "\t\t", to_plan)
  var desk = Desk.with_file(management, "3{down}6{down}78{keys}")
  for choice in choices.first_items(60) {
    events = desk.session.active_events()
    desk.session.send_event(events[choice % events.size])
    _ = desk.render()
    expect desk.app.results_table.row < 7
  }
}

test "Ctrl-H does just what Backspace does, after any keys or clicks" (choices: List<u8>) {
  keys = science_grades + each("", "rWAEC", "\to", to_plan)
  var desk = Desk.new(keys), other = Desk.new(keys)
  for choice in choices.first_items(20) {
    desk.press(backspace)
    other.press(ctrl_h)
    expect desk.app == other.app

    events = desk.session.active_events()
    desk.session.send_event(events[choice % events.size])
    other.session.send_event(events[choice % events.size])
    expect desk.text() == other.text()
  }
}

test "every screen can be drawn at any size" {
  keys = each("++", "r", "q", "\to", "\to{down}\r", "\t\t\r", to_plan, "{to_plan}x")
  desk = Desk.new(science_grades + keys, size: (each(0, 1, 7, 40, 250), each(0, 1, 8, 70)))
  expect desk.app.advice.results.size == 5
}

test "the help fits on one line of an 80-column screen" {
  var desk = Desk.new(science_grades + each("", "\t", "\to{down}\r", "\t\t", "\to{down}p", to_plan))
  lines = desk.text().lines().map(line => "{line}")
  expect lines[22].starts_with("─") and lines[23].ends_with("q quit")
}

// A name of about `size` columns, which only its last word tells from the others.
fn long_name(size: Size, last_word: Str) -> Text {
  "Applied ".repeat(max(size - last_word.size, 0) / 8) + last_word
}

// Each course needs another grade in the second subject, so its retake has the longest summary.
fn file_with_long_names(size: Size) -> Text {
  (first, second) = (long_name(size, "Welding"), long_name(size, "Joinery"))
  var file = "university: U\nsubjects: {first}, {second}\nfaculty: {long_name(size, "Crafts")}\n"
  for grade in Grade.all.filter(grade => grade is not :f9) {
    file += "course: {long_name(size, "Level-{grade.label}")}\n"
    file += "sittings: 2\nC6: {first}\n{grade.label}: {second}\n"
  }

  file
}

test "no name or grade is cut off on a screen of 80 columns or more" {
  size = each(8, 16, 24, 40, 64, 104)
  sitting = long_name(min(size, 40), "2026")  // A heading has only one line.
  (keys, words) = each(
    ("", "Welding Joinery 2026"),
    ("\to", "Crafts Level-A1 Level-E8"),
    ("\to{down}\r", "Level-A1 Welding Joinery 2026"),
    ("\t\t", "Joinery A1, B2, B3, C4, C5, C6, D7, E8"),
    ("\t\t\r", "Level-A1 Level-E8"),
    (to_plan, "Joinery Level-A1 Level-E8 2026 Resit"),
    ("{to_plan}{down}{down}\r", "Level-A1 picked eligible 2026 Resit"),
    ("{to_plan}x", "Level-A1 Joinery"),
  )

  screen = (each(80, 97, 160), 80)  // No list has to scroll.
  var desk = Desk.with_file(file_with_long_names(size), "+++r{sitting}\r1{keys}", screen)
  text = desk.text()
  expect not text.contains("…")
  for word in words.words() { expect text.contains(word) }
}

test "a long other name isn't cut off on Results or on a page" {
  file = management.replace("Principles of Accounts", long_name(each(24, 64, 104), "Ledgers"))
  keys = "36{down}{down}{each(6, 7)}" + each("", "\to{down}\r")
  var desk = Desk.with_file(file, keys, (each(80, 160), 40))
  expect desk.text().contains("Ledgers") and not desk.text().contains("…")
}

test "README.md's example runs as shown" {
  var desk = Desk.new("31467\t\t", size: (80, 40))  // This needs no scroll bar.
  expect desk.text().contains("✓ 0 eligible ! 17 one subject short ✗ 13 out of reach")
  expect desk.text().contains("""
    A retake counts as another sitting.
    ▸ Biology now D7 opens 10 with C6
    ▸ Agricultural Science new opens 6 with C6
    """)
  desk.press("\r{down}\r")
  expect desk.text().contains("D7 in Biology is too low.")
  desk.press("p\t")
  expect desk.text().contains("""
    Resit 1 subject at one new sitting.
    Biology now D7 needs C6
    Picked courses
    ★ Agricultural Economics (Agriculture) presents Sitting 1 and Resit
    9 other courses would open
    """)
  desk.press("qy")
  expect desk.session.has_quit()
}
