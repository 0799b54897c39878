// Types into the built program, PROGRAM, on a terminal of its own, and checks what it draws.
//
// Keep this to starting, a key or two, speed and quitting. Test whole screens with a ui.Session.
import exec
import io
import net
import settings
import tasks
import extra/tui

// Plays the program's output on `screen`, which is a terminal emulator, until that shows `text`.
fn wait_for(terminal: net.Conn, edit screen: tui.Pane, text: Str) {
  while not screen.frame(0).text().contains(text) {
    output = tasks.limit_waits(10s, () => terminal.next()) catch _ { none }
    _ = screen.push(output else panic("it didn't show {text}, but {screen.frame(0).text()}"))
  }
}

const down = "\x1b[B"
const sample: [u8] = embed "../examples/confluence.txt"

fn main() {
  io.save("courses.txt", sample)
  program = settings.program("PROGRAM") else panic("PROGRAM isn't set")
  options = exec.Start {
    input: :terminal,
    output: :terminal,
    rows: 24,
    columns: 80,
    input_permit: exec.any_input(),
  }

  :started(child) = exec.start("{program} courses.txt", options) else panic("it didn't start")
  terminal = Exec.stream(child, :input) else panic("it has no terminal")
  var screen = tui.Pane.new(80, 24, 0)
  wait_for(terminal, edit screen, "Confluence University")
  terminal.add("31467\t\t\r".bytes)
  wait_for(terminal, edit screen, "opens 10 with C6")

  // The slowest plan that a search found has a credit in each subject, each in its own sitting.
  terminal.add("\t\tny".bytes)
  for subject in 0..26 { terminal.add("{down.repeat(subject)}6+".bytes) }

  // It picks History and International Studies, Theatre Arts and Biology Education.
  terminal.add("\to{down.repeat(6)}p{down.repeat(2)}p{down.repeat(2)}p".bytes)
  wait_for(terminal, edit screen, "★ Biology Education")
  started = Clock.monotonic()
  terminal.add("\t\t".bytes)
  wait_for(terminal, edit screen, "other courses would open")
  if Clock.monotonic() - started > 1s { panic("the plan took more than a second") }
  terminal.add("qy".bytes)

  // Read to the end, since it can't end while the terminal's buffer is full.
  while tasks.limit_waits(10s, () => terminal.next()) is not none {}
  if not exec.wait_for_end(child) is :exited(0) { panic("it didn't end cleanly") }
}
