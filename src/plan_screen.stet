// The one resit that would open every picked course.
import extra/term_ui as ui
import ./app { App }
import ./choices { max_picks }
import ./fitting { best_result }
import ./grade { Grade }
import ./list_keys
import ./outline
import ./plan { Plan, ReadyPlan }
import ./plan_list { PlanRow }
import ./plan_notice
import ./styles
import ./university { Subject }

const detail_width: ui.Length = :percent(45)

pub fn show(edit app: App) {
  match app.plan_state() {
    :ready(ready) => show_plan(edit app, ready)
    :awaited(_) => plan_notice.show(plan_notice.awaited)
    :stopped => plan_notice.show(plan_notice.stopped)
    :unwanted => panic("this screen always wants a plan")
  }
}

fn show_plan(edit app: App, ready: ReadyPlan) {
  ui.text(summary(app, ready.plan))
  rows = plan_list.rows(ready.plan, app.choices)
  if rows.is_empty() { return ui.spacer() }

  app.plan_list.cursor = ui.list("plan", rows.size, app.plan_list.cursor, at => {
    match rows[at] {
      :heading(title) => ui.text(title, style: styles.bold)
      :planned(subject, grade) => planned_row(app, subject, grade)
      :course(course) => course_row(app, ready, course)
      :ruled_out(subject) => outline.subject(app.advice.university.subjects[subject])
    }
  })

  handle_keys(edit app, rows[app.plan_list.cursor])
}

fn summary(app: App, plan: Plan) -> Text {
  if app.choices.picked.is_empty() {
    return "To pick a course, press p on its row or its page. You can pick up to {max_picks}."
  }

  grades = plan.grades else return "No one resit of up to nine subjects would open them all."
  if grades.is_empty() { return "No resit is needed." }

  // The subjects that are ruled out are listed last, which is often out of sight.
  without = if app.choices.ruled_out.is_empty() {
    ""
  } else {
    ", with {app.choices.ruled_out.size} ruled out"
  }

  "Resit {grades.size.with_noun("subject", "subjects")} at one new sitting{without}."
}

fn handle_keys(edit app: App, row: PlanRow) {
  match row {
    :heading(_) => {}
    :planned(subject, _) | :ruled_out(subject) => {
      help = if row is :ruled_out(_) { "allow" } else { "rule out" }
      if ui.is_pressed(:char('x'), help: help) { app.toggle_ruled_out(subject) }
    }
    :course(course) => list_keys.on_course(edit app, course)
  }
}

fn planned_row(app: App, subject: Subject, needed: Grade) {
  ui.row(gap: 1, () => {
    outline.subject(app.advice.university.subjects[subject])
    outline.best_grade(best_result(app.advice.results, subject)?.grade)
    ui.label("needs {needed.label}", width: detail_width)
  })
}

fn course_row(app: App, ready: ReadyPlan, course: Size) {
  is_picked = app.choices.picked.has(course)
  ui.row(gap: 1, () => {
    outline.course(app.advice.university.course_title(course), is_picked)
    if is_picked { prospect(app, ready, course) }
  })
}

// The sittings to present for a picked course, or its standing if it stays closed.
fn prospect(app: App, ready: ReadyPlan, course: Size) {
  if ready.plan.opened.has(course) {
    presents = "presents {sittings(app, ready, course)}"
    return ui.text(presents, style: styles.planned, width: detail_width)
  }

  standing = app.advice.standing(course)
  with_sittings = if standing is :eligible { " with {sittings(app, ready, course)}" } else { "" }
  ui.styled_text([styles.marked(standing, "{standing.label}{with_sittings}")], width: detail_width)
}

// As in "Sitting 1, Sitting 3 and Resit".
fn sittings(app: App, ready: ReadyPlan, course: Size) -> Text {
  captions = app.sittings.captions(resit: ready.plan.sitting)
  var listed = ready.sittings_to_present[course].map(sitting => captions.of(sitting))
  last = listed.pop() else panic("every course has a requirement")
  if listed.is_empty() { last } else { "{listed.join(", ")} and {last}" }
}
