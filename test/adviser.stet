// Runs the built program, PROGRAM, on a terminal of its own, for the scripts to type into.
import exec
import io
import settings
import tasks
import extra/tui

pub const up = "\x1b[A"
pub const down = "\x1b[B"
pub const shift_tab = "\x1b[Z"
pub const ctrl_c = "\x03"
pub const sample: [u8] = embed "../examples/confluence.txt"

// `screen` is a terminal emulator, which plays the program's output.
pub type Adviser { child: exec.Child, screen: tui.Pane }

pub fn Adviser.new(requirements: [u8]) -> Adviser {
  io.save("courses.txt", requirements)
  program = settings.program("PROGRAM") else panic("PROGRAM isn't set")
  options = exec.Start {
    input: :terminal,
    output: :terminal,
    rows: 24,
    columns: 80,
    input_permit: exec.any_input(),
  }

  :started(child) = exec.start("{program} courses.txt", options) else panic("it didn't start")
  var adviser = Adviser { child, screen: tui.Pane.new(80, 24, 0) }
  adviser.press("", "[Results]")
  adviser
}

// The screen's text, with each run of spaces as one.
pub fn Adviser.text(self) -> Text { @screen.frame(0).text().words().list().join(" ") }

// Types the keys, and panics unless the screen shows the text in time.
pub fn Adviser.press(edit self, keys: Str, text: Str, limit: Duration = 10s) {
  deadline = Clock.monotonic() + limit
  @send(keys)
  while not @text().contains(text) {
    if not @read_until(deadline) { panic("it didn't show {text} in {limit}, but {@text()}") }
  }
}

// Presses no key for this long.
pub fn Adviser.wait(edit self, time: Duration) {
  deadline = Clock.monotonic() + time
  while @read_until(deadline) {}
}

// Types the keys, and panics unless the program exits with this code in time.
pub fn Adviser.quit(edit self, keys: Str, code: Int, limit: Duration = 10s) {
  @send(keys)
  ending = tasks.limit_waits(limit, () => {
    // Read to the end, since it can't end while the terminal's buffer is full.
    @wait(limit)
    exec.wait_for_end(@child)
  })

  if not (ending is :exited(got) and got == code) { panic("it didn't exit with {code} in {limit}") }
}

fn Adviser.send(self, keys: Str) {
  terminal = Exec.stream(@child, :input) else panic("it has no terminal")
  terminal.add(keys.bytes)
}

// Returns false if the time is up, or the program has closed the terminal.
fn Adviser.read_until(edit self, deadline: MonotonicTime) -> Bool {
  terminal = Exec.stream(@child, :input) else panic("it has no terminal")
  output = tasks.limit_waits(deadline - Clock.monotonic(), () => terminal.next()) catch _ { none }
  _ = @screen.push(output else return false)
  true
}
