// Runs the whole interface on the sample university or another, with no terminal.
import extra/term_ui as ui
import extra/tui { Frame }
import ./app { App, Screen }
import ./plan { Answer }
import ./requirements_file
import ./view

pub const up = "\x1b[A"
pub const down = "\x1b[B"
pub const right = "\x1b[C"
pub const left = "\x1b[D"
pub const escape = "\x1b"
pub const backspace = "\x7f"
pub const ctrl_h = "\x08"  // Some terminals send this for Backspace.
pub const home = "\x1b[H"
pub const end = "\x1b[F"
pub const page_up = "\x1b[5~"
pub const delete = "\x1b[3~"
pub const shift_tab = "\x1b[Z"
pub const ctrl_c = "\x03"
pub const ctrl_u = "\x15"             // This empties a text box.
pub const wheel_up = "\x1b[<64;5;9M"  // The mouse is over the list.

// Presses and releases the left button. The top left cell is (0, 0).
pub fn click(column: Int, row: Int) -> Text {
  "\x1b[<0;{column + 1};{row + 1}M\x1b[<0;{column + 1};{row + 1}m"
}

// English B3, Mathematics A1, Physics C4, Chemistry C6 and Biology D7.
pub const science_grades = "31467"

// English B3, Mathematics D7, Physics E8, Chemistry C6, Biology D7, Economics C6, Civic Education
// C4, Agricultural Science C5 and Geography D7.
pub const usual_grades = "378676{down}{down}45{down}7"

// Its rows on Results are English, Mathematics, General Mathematics, Financial Accounting,
// Principles of Accounts, Accounts and Commerce.
pub const management = """
  university: Test University
  subjects: English, Mathematics, Financial Accounting, Commerce
  group: a business subject = Financial Accounting, Commerce
  also: Financial Accounting = Principles of Accounts, Accounts
  also: Mathematics = General Mathematics
  faculty: Management
  course: Accounting
  sittings: 2
  C6: English
  C6: Mathematics
  C6: Financial Accounting
  course: Marketing
  sittings: 1
  C6: English
  C4: a business subject
  """

pub const law = """
  university: U
  subjects: English, Mathematics
  faculty: F
  course: Law
  sittings: 1
  C6: English
  C6: Mathematics
  """

pub const sample: [u8] = embed "../examples/confluence.txt"

// It stands in for the planner. Each plan is there at once, or never while `is_slow` is set.
pub data Desk { app: App, session: ui.Session, is_slow: Bool = false }

pub fn Desk.new(keys: Str, size: (Int, Int) = (80, 24)) -> Desk {
  Desk.with_file(sample.utf8_lossy(), keys, size)
}

pub fn Desk.with_file(requirements: Str, keys: Str, size: (Int, Int) = (80, 24)) -> Desk {
  university = requirements_file.parse(requirements) catch e { panic("{e.message}") }
  var desk = Desk { app: App.new(Frozen.of(university)), session: ui.Session.new(size) }
  desk.press(keys)
  desk
}

pub fn Desk.render(edit self) -> Frame {
  edit state = @app
  is_slow = @is_slow
  @session.render((edit provider) => with ui.View = edit provider {
    if not is_slow and state.plan_state() is :awaited(request) {
      state.receive_answer(Frozen.of(Answer.new(request)))
    }

    view.show(edit state)
  })
}

pub fn Desk.press(edit self, keys: Str) {
  @session.send_keys(keys, uses_alt: false)
  _ = @render()
}

// The screen's text, with each run of spaces as one.
pub fn Desk.text(edit self) -> Text { squeezed(@render().text()) }

pub fn Desk.selected(edit self) -> Text { squeezed(ui.highlighted_text(@render())) }

// Selects the list's first row that begins with these words, whether or not it's marked as picked.
pub fn Desk.select(edit self, words: Str) {
  @press(home)
  for _ in 0..100 {
    row = @selected().trim_prefix("★ ").replace("\n", " ")
    if "{row} ".starts_with("{words} ") { return }
    @press(down)
  }

  panic("{words} isn't in the list")
}

// Opens the page of a course in the list, and returns what it says.
pub fn Desk.open(edit self, course: Str) -> Text {
  @select(course)
  @press("\r")
  @text()
}

pub fn Desk.go_to(edit self, screen: Screen) {
  while @app.screen != screen { @press("\t") }
}

// Presses `p` on this course's row of the Courses screen.
pub fn Desk.pick(edit self, course: Str) {
  @go_to(:courses)
  if @app.course_list.open_faculties.is_empty() { @press("o") }
  @select(course)
  @press("p")
}

fn squeezed(text: Str) -> Text {
  text.lines().map(line => line.trim_chars(" ").words().list().join(" ")).join("\n")
}
