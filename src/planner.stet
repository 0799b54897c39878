// Works out plans beside the screen, so that a slow one holds up no key.
import cores
import tasks
import ./app { App }
import ./plan { Answer, Request }

// The screen waits this long for a plan. So a quick one is drawn with no notice before it, and is
// there for the keys that were typed ahead.
const full_patience = 400ms

// Keys that were typed ahead may ask for one slow plan after another. Each such wait is a third of
// the last, down to this, so that together they stay under a second.
const least_patience = 10ms
const time_to_regain_patience = 1s

const asked = tasks.Notify.new()
pub const answered = tasks.Notify.new()

pub shared port Tray = Job { request, answer, ask, give, patience, give_up }

// A wait that ran out.
data Miss { request: Request, waited: Duration, ended: MonotonicTime }

// The one plan that's wanted now, if any.
pub type Job { wanted: Request? = none, done: Frozen<Answer>? = none, last_miss: Miss? = none }

pub fn Job.new() -> Job { Job {} }

fn Job.request(self) -> Request? { @wanted }

fn Job.answer(self) -> Frozen<Answer>? { @done }

fn Job.ask(edit self, request: Request?) {
  (@wanted, @done) = (request, none)
  asked.wake_all()
}

fn Job.give(edit self, answer: Frozen<Answer>) {
  if @wanted != answer.request { return }
  @done = answer
  answered.wake_all()
}

fn Job.patience(self, now: MonotonicTime) -> Duration {
  miss = @last_miss else return full_patience
  if @wanted == miss.request { return 0s }
  if now - miss.ended > time_to_regain_patience { return full_patience }
  max(miss.waited / 3, least_patience)
}

fn Job.give_up(edit self, miss: Miss) { @last_miss = miss }

// Asks for the plan that the app awaits, and hands it over once it's done. Call this before each
// pass of the view.
pub fn keep_up(edit app: App) {
  awaited: Request? = if app.plan_state() is :awaited(request) { request } else { none }
  if Tray.request() != awaited {
    Tray.ask(awaited)
    if awaited is some(request) { wait_briefly(request) }
  }

  if Tray.answer() is some(answer) { app.receive_answer(answer) }
}

fn wait_briefly(request: Request) {
  patience = Tray.patience(Clock.monotonic())
  if patience > 0s and not answered.wait_until(patience, () => Tray.answer() is not none) {
    Tray.give_up(Miss { request, waited: patience, ended: Clock.monotonic() })
  }
}

// Answers each request, and drops one as soon as it's no longer wanted. It runs until it's
// canceled.
pub fn serve(work: concurrent fn(Request) -> Frozen<Answer>?) {
  while tasks.may_wait()
      and asked.wait_until(() => Tray.request() is not none and Tray.answer() is none) {
    request = Tray.request() else panic("it was just asked for")
    found = tasks.cancel_when(
      () => work(request),
      () => { _ = asked.wait_until(() => Tray.request() != request) },
    )

    if found is some(answer) { Tray.give(answer) }
  }
}

// Returns none if it's canceled. A panic in the search mustn't end the program, and lose the
// grades.
pub fn work_on_another_core(request: Request) -> Frozen<Answer>? {
  tasks.isolated(
    () => cores.compute(() => Frozen.of(Answer.new(request)))
  ) catch tasks.StopReport(_) {
    Frozen.of(Answer.stopped(request))
  }
}
