import ./desk { Desk, science_grades }

test "no keys or clicks cause a panic, or leave a grade without a sitting" (choices: List<u8>) {
  var desk = Desk.new(science_grades + each("", "\to", "\t\t"))
  for choice in choices.first_items(60) {
    events = desk.session.active_events()
    desk.session.send_event(events[choice % events.size])
    _ = desk.render()
    expect desk.app.sitting < desk.app.sitting_names.size
    expect desk.app.advice.results.all(held => held.sitting < desk.app.sitting_names.size)
  }
}

test "every screen can be drawn at any size" {
  keys = each("++", "r", "q", "\to", "\to\x1b[B\r", "\t\t\r")
  desk = Desk.new(science_grades + keys, size: (each(0, 1, 7, 40, 250), each(0, 1, 8, 70)))
  expect desk.app.advice.results.size == 5
}

test "the help fits on one line of an 80-column screen" {
  var desk = Desk.new(science_grades + each("", "\t", "\to\x1b[B\r", "\t\t"))
  lines = desk.text().lines().map(line => "{line}")
  expect lines[22].starts_with("─") and lines[23].ends_with("q quit")
}
