// courses REQUIREMENTS
//
// Loads a university's requirements, and shows the adviser's screen until they quit.
import cli
import io
import screen_io { ScreenIo }
import system
import tasks
import terminal
import extra/term_ui as ui
import ./requirements_file
import ./app { App }
import ./planner
import ./view

// Shows which of a university's courses an applicant's results open.
data Options {
  requirements: cli.File,  // the university's subjects, faculties and courses
}

Options is cli.Cli { requirements as "REQUIREMENTS" }

// How long the program has to finish after a signal such as SIGTERM.
const time_to_stop = 5s

fn run_with_planner(edit app: App) -> ui.Ending {
  options = ui.Options { redraw_on: planner.answered }
  with planner.Tray = planner.Job.new() {
    tasks.cancel_when(
      () => ui.run(edit app, options, (edit draft, edit provider) => with ui.View = edit provider {
        planner.keep_up(edit draft)
        view.show(edit draft)
      }),
      () => planner.serve(planner.work_on_another_core),
    )
  }
}

// Takes over the terminal, runs the view until it ends, and then puts the terminal back.
fn run_on_screen(edit app: App) -> ui.Ending {
  (ending, received) = terminal.full_screen(time_to_stop, screen => with ScreenIo = screen.io() {
    run_with_planner(edit app)
  })

  // If a signal stopped the program, it exits by that signal once main has returned.
  if received is some(signal) { Signals.exit_with_signal(signal) }
  ending
}

fn main() -> u8 {
  options = cli.read<Options>("courses") catch e { return cli.report(e) }
  path = options.requirements.path()
  text = io.read_text(path) catch e { return io.report(1, "courses: {e}") }
  university = requirements_file.parse(text) catch e {
    return io.report(1, "courses: {path}, line {e.line}: {system.unquoted_line(e.message)}")
  }

  var app = App.new(Frozen.of(university))
  ending = run_on_screen(edit app) catch e {
    return io.report(1, "courses: can't use the terminal: {e}")
  }

  match ending {
    :quit => 0
    :interrupted => 130  // as a shell reports Ctrl-C
  }
}
