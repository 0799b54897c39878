// A university with the sample's subjects, whose courses make slow plans.
import ./adviser { Adviser, down, sample }

pub const working = "Working out the plan…"
pub const easy_plan = "Resit 1 subject at one new sitting. Mathematics new needs C6 Picked courses"

// With no grades, Nine's plan takes about a minute, and Eight's takes several seconds. Wide's is
// found at once, but with many sittings it takes seconds to choose those to present.
fn requirements() -> Text {
  text = sample.utf8_lossy()
  subjects = text.lines().filter(line => line.starts_with("subjects:")).join("\n")
  eight = ["A1", "B2", "B3", "C4", "C5", "C6", "D7", "E8"].map(grade => "{grade}: any subject")
  """
    university: U
    {subjects}
    faculty: F
    course: Nine
    sittings: 1
    {eight.join("\n")}
    E8: any subject
    course: Easy
    sittings: 1
    C6: Mathematics
    course: Eight
    sittings: 1
    {eight.join("\n")}
    course: Wide
    sittings: 9
    E8: 20 of any subject
    """
}

// Types the grades, and picks the course that's this many rows below the faculty. With no grades,
// Easy is first, since it's only one subject short, and the rest are in the file's order.
pub fn with_pick(course: Str, row: Size, grades: Str = "") -> Adviser {
  var adviser = Adviser.new(requirements().bytes)
  adviser.press("{grades}\to{down.repeat(row)}p", "★ {course}", limit: 60s)
  adviser
}

// The adviser has been waiting for a second, and the plan is far from done.
pub fn waiting_for_nine() -> Adviser {
  var adviser = with_pick("Nine", 2)
  adviser.press("\t\t", working, limit: 1s)
  adviser.wait(1s)
  adviser
}
