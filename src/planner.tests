// These run the planner beside an app, with no screen. Time is simulated, and a search sleeps in
// place of working.
import sim
import ./desk { sample }
import ./requirements_file

with Tray = Job.new()

// A search takes a minute if the first course is picked, and otherwise 100 ms.
fn search(request: Request) -> Frozen<Answer>? {
  if tasks.sleep(if request.choices.picked.has(0) { 1m } else { 100ms }) is not :woke {
    return none
  }

  Frozen.of(Answer.new(request))
}

fn new_app() -> App {
  university = requirements_file.parse(sample.utf8_lossy()) catch e { panic("{e.message}") }
  App.new(Frozen.of(university))
}

fn beside_planner(adviser: fn(edit App)) {
  var app = new_app()
  tasks.cancel_when(() => adviser(edit app), () => serve(search))
}

// Does what a pass of the view does after a key, and returns how long that held up the screen.
fn pass(edit app: App) -> Duration {
  started = Clock.monotonic()
  keep_up(edit app)
  Clock.monotonic() - started
}

fn go_to_plan(edit app: App, course: Size) -> Duration {
  app.toggle_pick(course)
  app.switch_screen(-1)
  pass(edit app)
}

test "a quick plan is there before the next key" {
  sim.set_max_delay(0ms)
  beside_planner((edit app) => {
    expect go_to_plan(edit app, 1) == 100ms and app.plan_state() is :ready(_)

    // However many there are in a row, each is waited for.
    for subject in 0..20 {
      app.toggle_ruled_out(subject)
      expect pass(edit app) == 100ms and app.plan_state() is :ready(_)
    }
  })
}

test "a slow plan lets the screen go on, and wakes it when it's done" {
  sim.set_max_delay(0ms)
  beside_planner((edit app) => {
    expect go_to_plan(edit app, 0) == 400ms and app.plan_state() is :awaited(_)
    expect pass(edit app) == 0s
    expect answered.wait(1m) is :woke
    expect pass(edit app) == 0s and app.plan_state() is :ready(_)
  })
}

test "a plan that's left behind holds up nothing, however often it was passed" {
  sim.set_max_delay(0ms)
  beside_planner((edit app) => {
    _ = go_to_plan(edit app, 0)
    for _ in 0..41 {
      app.switch_screen(1)
      expect pass(edit app) == 0s
    }

    app.toggle_pick(0)
    expect go_to_plan(edit app, 1) == 100ms and app.plan_state() is :ready(_)
    before = app.plan_state()
    _ = tasks.sleep(2m)
    expect pass(edit app) == 0s and app.plan_state() == before
  })
}

test "slow plans in a row share one second, and patience comes back after a pause" {
  sim.set_max_delay(0ms)
  beside_planner((edit app) => {
    var held_up = go_to_plan(edit app, 0)
    for subject in 0..26 {
      app.toggle_ruled_out(subject)
      held_up += pass(edit app)
    }

    expect held_up < 1s
    _ = tasks.sleep(2s)
    app.toggle_pick(0)
    expect pass(edit app) == 100ms and app.plan_state() is :ready(_)
  })
}

type Pauses = List<u8> where it.size <= 8

test "whenever the adviser acts, the plan that's wanted in the end arrives" (pauses: Pauses) {
  simulate(() => beside_planner((edit app) => {
    _ = go_to_plan(edit app, 0)
    for pause in pauses {
      match pause % 3 {
        0 => app.toggle_pick(0)
        1 => app.toggle_ruled_out(2)
        else => app.switch_screen(if app.screen is :plan { 1 } else { -1 })
      }

      _ = pass(edit app)
      _ = tasks.sleep([0s, 50ms, 59500ms, 1m][pause / 3 % 4])
    }

    _ = tasks.sleep(10m)
    _ = pass(edit app)
    expect app.plan_state() is not :awaited(_)
  }))
}

test "a panic in the search is an answer, and doesn't end the program" {
  sim.allow_panics(1)
  var app = new_app()
  app.toggle_pick(999)  // There's no such course.
  request = Request { advice: app.advice, choices: app.choices }
  expect work_on_another_core(request) is some(answer) and answer.ready is none
}
