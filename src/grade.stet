// The nine grades of WAEC, NECO and NABTEB, from best to worst. C6 is the lowest credit, E8 is the
// lowest pass and F9 is a fail.
pub table Grade | label: Str | number: Int {
  a1            | "A1"       | 1
  b2            | "B2"       | 2
  b3            | "B3"       | 3
  c4            | "C4"       | 4
  c5            | "C5"       | 5
  c6            | "C6"       | 6
  d7            | "D7"       | 7
  e8            | "E8"       | 8
  f9            | "F9"       | 9
}

pub fn Grade.meets(self, minimum: Grade) -> Bool {
  claim result == (Int(self) <= Int(minimum))

  // A credit is any A, B or C, and a pass is anything but an F.
  claim if minimum is :c6 { result == (self is :a1 | :b2 | :b3 | :c4 | :c5 | :c6) }
  claim if minimum is :e8 { result == (self is not :f9) }

  @number <= minimum.number
}

test "a grade meets its own level and every worse one" {
  for i, grade in Grade.all {
    for j, minimum in Grade.all { expect grade.meets(minimum) == (i <= j) }
  }
}
