// These tests run the real main on a fake terminal. Time is simulated, so waiting takes no time.
import sockets { FakeSignals }
import system { FakeDisk, FakeEnv, FakeLog, FakeStdin, FakeStdout }
import unix { FakeTerminal }
import ./desk { ctrl_c, down, law, management, sample }

fn disk_with_sample() -> FakeDisk {
  var disk = FakeDisk.new()
  disk.files["courses.txt"] = copy sample
  disk
}

with Env = FakeEnv { vars: Map(), arguments: ["courses.txt"] },
  Fs, Disk = disk_with_sample(),
  Log = FakeLog.new(),
  Signals = FakeSignals.new(),
  Stdin = FakeStdin { input: [], stays_open: true },
  Stdout, Console = FakeStdout.new(),
  Terminal = FakeTerminal.new()

test "q quits, and the terminal is put back" {
  // If the q were lost, the program would rightly keep running.
  run_as_written()
  Stdin.after(2s, "q")
  expect main() == 0 and Terminal.mode is :normal
  expect Stdout.out.contains("Confluence")
}

test "keys that are typed ahead act on a quick plan, with no notice before it" {
  run_as_written()
  Stdin.after(1s, "66777\to{down}p\t\t{each("x", "\t\t\t\tx")}")
  Stdin.after(2s, "qy")
  expect main() == 0 and Stdout.out.contains("Ruled") and not Stdout.out.contains("Working")
}

test "Ctrl-C isn't a success" {
  run_as_written()
  Stdin.after(1s, ctrl_c)
  expect main() == 130
}

test "Ctrl-C quits at once while a box is open" {
  run_as_written()
  Stdin.after(1s, "3{each("q", "n", "-", "r")}")
  Stdin.after(2s, ctrl_c)
  expect main() == 130
}

test "the terminal is put back after SIGTERM" {
  run_as_written()  // If the signal were lost, the program would rightly keep running.
  Signals.after(1s, :term)
  _ = main()
  expect Terminal.mode is :normal and Signals.exit_signal == :term
}

test "it says so if there's no terminal" {
  Terminal.attached = false
  expect main() == 1 and Log.lines.any(line => line.contains("can't use the terminal"))
}

test "a mistake in the file is reported with its line, and no screen is shown" {
  run_as_written()
  Fs.files["courses.txt"] = copy "university: U\nsubjects: Music, music".bytes
  expect main() == 1 and Stdout.out.is_empty()
  expect Log.lines == ["courses: courses.txt, line 2: `music` is already a subject or a group"]
}

test "a mistake in an `also:` line stops the program" {
  run_as_written()
  line = each(
    "Maths = General Mathematics",
    "a business subject = Trade",
    "Accounts = Book Keeping",
    "Mathematics = commerce",
    "Mathematics = Accounts",
    "Mathematics =",
  )
  text = management.replace("Mathematics = General Mathematics", line)
  Fs.files["courses.txt"] = copy text.bytes
  expect main() == 1 and Stdout.out.is_empty()
  expect Log.lines.size == 1 and Log.lines[0].starts_with("courses: courses.txt, line 5: ")
}

test "a file that's missing is reported" {
  run_as_written()
  Fs.files.clear()
  expect main() == 1 and Log.lines.any(line => line.contains("no such file"))
}

test "a file that isn't UTF-8 is reported" {
  run_as_written()
  (before, some(after)) = law.cut_text("Law") else panic("that's its course")
  Fs.files["courses.txt"] = concat([before.bytes, "Caf".bytes, [u8(0xe9)], after.bytes])
  expect main() == 1 and Log.lines.any(line => line.contains("it isn't UTF-8 text"))
}

test "with no file or with two, it points to --help" {
  run_as_written()
  Env.arguments = List.filled(each(0, 2), "courses.txt")
  expect main() == 2 and Log.lines.any(line => line.contains("--help"))
}
