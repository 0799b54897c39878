// The one resit that would open every picked course.
import extra/term_ui as ui
import ./app { App }
import ./choices { max_picks }
import ./grade { Grade }
import ./list_keys
import ./outline
import ./plan { Plan }
import ./plan_list { PlanRow }
import ./styles
import ./university { Subject }

const detail_width: ui.Length = :percent(45)

pub fn show(edit app: App) {
  plan = app.plan() else return show_notice(app)
  ui.text(summary(app, plan))
  rows = plan_list.rows(plan, app.choices)
  if rows.is_empty() { return ui.spacer() }

  app.plan_list.cursor = ui.list("plan", rows.size, app.plan_list.cursor, at => {
    match rows[at] {
      :heading(title) => ui.text(title, style: styles.bold)
      :planned(subject, grade) => planned_row(app, subject, grade)
      :course(course) => course_row(app, plan, course)
      :ruled_out(subject) => outline.subject(app.advice.university.subjects[subject])
    }
  })

  handle_keys(edit app, rows[app.plan_list.cursor])
}

// This stands in for the plan, and for a page that depends on it.
pub fn show_notice(app: App) {
  is_awaited = app.answer() is none
  ui.text(if is_awaited { "Working out the plan…" } else { "The plan couldn't be worked out." })
  ui.spacer()
}

fn summary(app: App, plan: Plan) -> Text {
  if app.choices.picked.is_empty() {
    return "To pick a course, press p on its row or its page. You can pick up to {max_picks}."
  }

  grades = plan.grades else return "No one resit of up to nine subjects would open them all."
  if grades.is_empty() { return "No resit is needed." }

  // The subjects that are ruled out are listed last, which is often out of sight.
  without = if app.choices.ruled_out.is_empty() {
    ""
  } else {
    ", with {app.choices.ruled_out.size} ruled out"
  }

  "Resit {grades.size.with_noun("subject", "subjects")} at one new sitting{without}."
}

fn handle_keys(edit app: App, row: PlanRow) {
  match row {
    :heading(_) => {}
    :planned(subject, _) | :ruled_out(subject) => {
      help = if row is :ruled_out(_) { "allow" } else { "rule out" }
      if ui.is_pressed(:char('x'), help: help) { app.toggle_ruled_out(subject) }
    }
    :course(course) => list_keys.on_course(edit app, course)
  }
}

fn planned_row(app: App, subject: Subject, needed: Grade) {
  ui.row(gap: 1, () => {
    outline.subject(app.advice.university.subjects[subject])
    outline.best_grade(app.advice.best_result(subject)?.grade)
    ui.label("needs {needed.label}", width: detail_width)
  })
}

fn course_row(app: App, plan: Plan, course: Size) {
  is_picked = app.choices.picked.has(course)
  ui.row(gap: 1, () => {
    outline.course(app.advice.university.course_title(course), is_picked)
    if is_picked { prospect(app, plan, course) }
  })
}

// The sittings to present for a picked course, or its standing if it stays closed.
fn prospect(app: App, plan: Plan, course: Size) {
  if plan.opened.has(course) {
    return ui.text("presents {sittings(app, course)}", style: styles.planned, width: detail_width)
  }

  standing = app.advice.standing(course)
  with_sittings = if standing is :eligible { " with {sittings(app, course)}" } else { "" }
  ui.styled_text([styles.marked(standing, "{standing.label}{with_sittings}")], width: detail_width)
}

// As in "Sitting 1, Sitting 3 and Resit".
fn sittings(app: App, course: Size) -> Text {
  answer = app.answer() else panic("the plan came from it")
  captions = app.sittings.captions(resit: answer.plan?.sitting)
  var listed = answer.sittings[course].map(sitting => captions.of(sitting))
  last = listed.pop() else panic("every course has a requirement")
  if listed.is_empty() { last } else { "{listed.join(", ")} and {last}" }
}
