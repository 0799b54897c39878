// Works out plans beside the screen, so that a slow one holds up no key.
import cores
import tasks
import ./app { App }
import ./plan { Answer, Request }

// The screen waits this long for a plan. So a quick one is drawn with no notice before it, and is
// there for the keys that were typed ahead.
const full_patience = 400ms

// Keys that were typed ahead may ask for one slow plan after another. Each such wait is a third of
// the last, down to this, so that together they stay under a second.
const least_patience = 10ms
const time_to_regain_patience = 1s

// These wake the planner when the request changes, and the screen when the answer comes.
const asked = tasks.Notify.new()
pub const answered = tasks.Notify.new()

// The screen and the planner are two tasks, and this is all that they share. The screen leaves a
// request in the tray by `ask`, and the planner leaves its answer there by `give`.
pub shared port Tray = Job { current_request, current_answer, ask, give, patience, give_up }

// A wait that ran out.
data Miss { request: Request, waited: Duration, ended: MonotonicTime }

// What's in the tray. There's at most one request, and an answer is always for that one.
pub type Job { request: Request? = none, answer: Frozen<Answer>? = none, last_miss: Miss? = none }

pub fn Job.new() -> Job { Job {} }

fn Job.current_request(self) -> Request? { @request }

fn Job.current_answer(self) -> Frozen<Answer>? { @answer }

// Asking for none withdraws the request.
fn Job.ask(edit self, request: Request?) {
  (@request, @answer) = (request, none)
  asked.wake_all()
}

fn Job.give(edit self, answer: Frozen<Answer>) {
  if @request != answer.request { return }
  @answer = answer
  answered.wake_all()
}

// How long the screen should wait for the answer to this request.
fn Job.patience(self, now: MonotonicTime) -> Duration {
  miss = @last_miss else return full_patience

  // This very plan was too slow last time, and its search starts afresh. Waiting again would only
  // hold up an adviser who's passing through Plan on the way to another screen.
  if @request == miss.request { return 0s }
  if now - miss.ended > time_to_regain_patience { return full_patience }
  max(miss.waited / 3, least_patience)
}

fn Job.give_up(edit self, miss: Miss) { @last_miss = miss }

// Asks for the plan that the app awaits, and hands it over once it's done. Call this before each
// pass of the view.
pub fn keep_up(edit app: App) {
  request = app.plan_state().request()
  if Tray.current_request() != request {
    Tray.ask(request)
    if request is some(new_request) { wait_briefly(new_request) }
  }

  if Tray.current_answer() is some(answer) { app.receive_answer(answer) }
}

fn wait_briefly(request: Request) {
  patience = Tray.patience(Clock.monotonic())
  if patience > 0s and not answered.wait_until(patience, () => Tray.current_answer() is not none) {
    Tray.give_up(Miss { request, waited: patience, ended: Clock.monotonic() })
  }
}

// Answers each request, and drops one as soon as it's withdrawn or replaced. It runs until it's
// canceled.
pub fn serve(work: concurrent fn(Request) -> Frozen<Answer>?) {
  while tasks.may_wait()
      and asked.wait_until(
        () => Tray.current_request() is not none and Tray.current_answer() is none
      ) {
    request = Tray.current_request() else panic("it was just asked for")
    found = tasks.cancel_when(
      () => work(request),
      () => {
        _ = asked.wait_until(() => Tray.current_request() != request)
      },
    )

    if found is some(answer) { Tray.give(answer) }
  }
}

// Returns none if it's canceled. A panic in the search mustn't end the program, and lose the
// grades.
pub fn work_on_another_core(request: Request) -> Frozen<Answer>? {
  tasks.isolated(
    () => cores.compute(() => Frozen.of(Answer.new(request)))
  ) catch tasks.StopReport(_) {
    Frozen.of(Answer.stopped(request))
  }
}
