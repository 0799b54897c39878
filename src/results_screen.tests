import ./desk { Desk, down, end, left, right, up }

test "each digit enters a grade and moves down, and the totals follow" {
  var desk = Desk.new("31467")
  expect desk.app.advice.results.map(held => held.grade) == [:b3, :a1, :c4, :c6, :d7]
  expect desk.selected() == "Economics [··]"
  expect desk.text().contains("Sitting 1 of 1: 5 subjects, 4 credits")
  expect desk.text().contains("✓ 0 eligible")
  desk.press("{up}6")
  expect desk.text().contains("✓ 11 eligible")
}

test "a grade can be typed with its letter" {
  expect Desk.new("A1b2B3c4C5c6D7e8F9").app.advice.results
    == Desk.new("123456789").app.advice.results
}

test "a grade can be cleared" {
  expect Desk.new("3{up}{each("0", "\x7f", "\x1b[3~")}").app.advice.results.is_empty()
}

test "the cursor stays on the last subject" {
  var desk = Desk.new("{end}12")
  expect desk.selected() == "Music [B2]"
}

test "each sitting has its own column" {
  var desk = Desk.new("3+5{up}{right}")
  expect desk.selected() == "English Language B3 [C5]"
  desk.press("{left}{left}{down}2{up}")
  expect desk.selected() == "Mathematics [B2] ··"
}

test "the columns scroll to the sitting that has the cursor" {
  var desk = Desk.new("+++++4{up}")
  expect desk.text().contains("Sitting 6") and desk.selected().ends_with("[C4]")
}
