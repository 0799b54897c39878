test "a subject moves to make room for a requirement that has no other" {
  expect largest_matching([[0, 1], [0]]) == [1, 0]
  expect largest_matching([[0, 1], [1, 2], [2, 3], [0]]) == [1, 2, 3, 0]
}

test "no subject moves while a free one will do" {
  expect largest_matching([[0, 1], [0, 2]]) == [0, 2]
}

test "when two requirements need one subject, the earlier gets it" {
  expect largest_matching([[0], [0], [1]]) == [0, none, 1]
}

test "there may be no requirements, or no options" {
  expect largest_matching([]).is_empty()
  expect largest_matching([[], [4]]) == [none, 4]
}

// Tries every way to fill the requirements.
fn most_filled(options: [List<Size>], taken: [Size]) -> Int {
  [first, ..] = options else return 0
  var most = most_filled(options[1..], taken)
  for subject in first {
    if not taken.has(subject) {
      most = max(most, 1 + most_filled(options[1..], taken + [subject]))
    }
  }

  most
}

test "it fills as many as can be filled, for any four requirements on four subjects" {
  subjects: List<Size> = [0, 1, 2, 3]
  for bits in 0..1 << 16 {
    options = List.filled_by(4, r => subjects.filter(s => ((bits >> (4 * r + s)) & 1) == 1))
    expect largest_matching(options).count(pick => pick is not none) == most_filled(options, [])
  }
}
