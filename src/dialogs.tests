import ./desk { Desk, ctrl_u, down, escape, left }

test "a sitting can be named, and what's typed there isn't taken as grades or commands" {
  var desk = Desk.new("rWAEC 2026 q+\r")
  expect desk.text().contains("Subject WAEC 2026 q+")
  expect desk.app.advice.results.is_empty() and desk.app.sittings.count() == 1
  desk.press("r!{escape}")
  expect desk.app.sittings.heading(0) == "WAEC 2026 q+"
  desk.press("r{ctrl_u} \r")
  expect desk.app.sittings.heading(0) == "Sitting 1"
}

test "a sitting that has grades is removed only after y, and the others keep their names" {
  var desk = Desk.new("1+2+rNECO\r3{left}-{each("n", escape)}")
  expect desk.app.advice.results.size == 3
  desk.press("-y")
  expect desk.app.sittings.typed_names == ["", "NECO"]
  expect desk.app.advice.results.map(held => (held.sitting, held.grade)) == [(0, :a1), (1, :b3)]
}

test "an empty sitting is removed at once, and one always remains" {
  expect Desk.new("1+-").app.sittings.count() == 1
  desk = Desk.new("1-y--")
  expect desk.app.sittings.count() == 1 and desk.app.advice.results.is_empty()
}

test "nothing of one applicant is left for the next" {
  expect Desk.new("11111+rNECO\r2\to{down}pf\t\t\tny").app == Desk.new("").app
  expect Desk.new("1nn").app.advice.results.size == 1
}

test "quitting asks first if there are grades" {
  expect Desk.new("q").session.has_quit()
  expect not Desk.new("1q").session.has_quit() and not Desk.new("1qn").session.has_quit()
  expect Desk.new("1qy").session.has_quit()
}

test "Escape closes the question about quitting, and the grades are kept" {
  var desk = Desk.new("3q{escape}")
  expect not desk.session.has_quit() and not desk.text().contains("Quit?")
  expect desk.text().contains("English Language B3")
}
