// One course, with the grade that fills each of its requirements.
import extra/term_ui as ui
import extra/tui { Run }
import ./app { App }
import ./fitting { ExamResult, Fit, best_result }
import ./picking
import ./plan { Plan }
import ./plan_notice
import ./sittings { Captions }
import ./standing { Assessment }
import ./styles
import ./university { Course, Requirement, Subject }

const min_sitting_width = 12
const max_sitting_width = 20  // A longer name wraps, to leave room for the other columns.

// `at` is the course's position in the university's list.
type Page { at: Size, fit: Fit, captions: Captions, is_after_resit: Bool = false }

pub fn show(edit app: App, at: Size) {
  match app.plan_state() {
    :unwanted => show_page(app, page_for_today(app, at))
    :ready(ready) => show_page(app, page_from_plan(app, ready.plan, at))
    :awaited(_) => show_notice(app, at, plan_notice.awaited)
    :stopped => show_notice(app, at, plan_notice.stopped)
  }

  if ui.is_pressed(:escape, help: "back") or ui.is_pressed(:left) or ui.is_pressed(:enter) {
    app.opened_course = none
  }

  picking.handle_key(edit app, at)
}

fn page_for_today(app: App, at: Size) -> Page {
  Page { at, fit: app.advice.shown_fit(at), captions: app.sittings.captions(resit: none) }
}

fn page_from_plan(app: App, plan: Plan, at: Size) -> Page {
  Page {
    at,
    fit: plan.shown_fit(at),
    captions: app.sittings.captions(resit: plan.sitting),
    is_after_resit: plan.opened.has(at),
  }
}

fn show_notice(app: App, at: Size, notice: Str) {
  ui.row(gap: 2, () => title(app, at))
  plan_notice.show(notice)
}

fn title(app: App, at: Size) {
  ui.text(app.advice.university.course_title(at), style: styles.bold, width: :fill)
  if app.choices.picked.has(at) { ui.label("{styles.picked_mark} picked") }
}

fn show_page(app: App, page: Page) {
  Page { at, fit, captions, is_after_resit } = page
  course = app.advice.university.courses[at]
  assessment = app.advice.assessments[at]
  ui.row(gap: 2, () => {
    title(app, at)
    if is_after_resit {
      ui.label("would be eligible", style: styles.planned)
    } else {
      ui.styled_text([styles.marked(assessment.standing, assessment.standing.label)], wraps: false)
    }
  })

  ui.scroll("course {at}", () => ui.column(gap: 1, () => {
    ui.text(sittings_used(course, fit), style: styles.muted)
    requirement_table(app, course, fit, captions)
    if assessment.standing is not :eligible and not is_after_resit {
      ui.text(way_forward(app, at, assessment))
    }
  }))
}

fn sittings_used(course: Course, fit: Fit) -> Text {
  "Sittings: {course.max_sittings} allowed, {fit.sittings.size} used"
}

fn requirement_table(app: App, course: Course, fit: Fit, captions: Captions) {
  sitting_width: ui.Length = :fixed(captions.width().clamp(min_sitting_width, max_sitting_width))
  ui.column(() => {
    ui.row(gap: 2, style: styles.bold, () => {
      ui.label("Requirement", width: :fill)
      ui.label("Filled by", width: :fill)
      ui.label("Sitting", width: sitting_width)
    })

    for at, requirement in course.requirements {
      pick = fit.picks[at]
      ui.row(gap: 2, () => {
        requirement_cell(requirement, pick is not none)
        if pick is some(held) { filled_cell(app, held) } else { gap_cell() }
        ui.text(pick.map(held => captions.of(held.sitting)) else "", width: sitting_width)
      })

      if pick is none {
        ui.column(padding: (5, 0), style: styles.muted, () => {
          for reason in gap_reasons(app, requirement, fit, captions) { ui.text(reason) }
        })
      }
    }
  })
}

fn requirement_cell(requirement: Requirement, is_filled: Bool) {
  mark = styles.marked(if is_filled { :eligible } else { :out_of_reach }, requirement.minimum.label)
  ui.row(width: :fill, gap: 1, () => {
    ui.styled_text([mark], wraps: false, width: :fixed(4))
    ui.text(requirement.wording, width: :fill)
  })
}

fn filled_cell(app: App, held: ExamResult) {
  grade = Run { text: "{held.grade.label} ", style: styles.grade_style(held.grade) }
  ui.styled_text([grade, Run { text: subject_as_typed(app, held) }], width: :fill)
}

// The subject as this grade's certificate gives it.
fn subject_as_typed(app: App, held: ExamResult) -> Text {
  app.advice.university.subject_name(held.subject, held.name_number)
}

fn gap_cell() {
  ui.label("nothing", style: styles.standing_style(:out_of_reach), width: :fill)
}

// Says why none of the applicant's subjects fills this requirement.
fn gap_reasons(app: App, requirement: Requirement, fit: Fit, captions: Captions) -> List<Text> {
  used = fit.picks.filter_map(pick => pick)
  var reasons = List<Text>(), in_use = List<Text>()
  for subject in requirement.subjects {
    best = best_result(app.advice.results, subject) else continue
    named = "{best.grade.label} in {subject_as_typed(app, best)}"
    if not best.grade.meets(requirement.minimum) {
      reasons.push("{named} is too low.")
    } else if used.first_where(held => held.subject == subject) is some(held) {
      // This may not be the best grade, and so may have another name.
      in_use.push(subject_as_typed(app, held))
    } else {
      // The fit has as few gaps as it can, so only the limit can have kept this result out.
      sitting = captions.of(best.sitting)
      reasons.push("{named} is from {sitting}, which is a sitting too many.")
    }
  }

  if not in_use.is_empty() { reasons.push("Already used: {in_use.join(", ")}.") }
  if reasons.is_empty() { reasons.push("There's no result for it.") }
  reasons
}

// Says what it would take to open a course that's closed.
fn way_forward(app: App, course: Size, assessment: Assessment) -> Text {
  if assessment.standing is :out_of_reach { return "No one subject would be enough." }

  retakes = app.advice.retakes_for(course)
  if retakes.is_empty() {
    return "It's short of {any_of(app, assessment.short_of)}. "
      + "Retaking one subject won't open it, since that would be a sitting too many."
  }

  choices = retakes.map(((subject, needed)) => {
    "{needed.label} in {app.advice.university.subjects[subject]}"
  })

  offer = "One retake would open it: {choices.join(", or ")}."
  blocked = assessment.short_of.filter(subject => not retakes.any(choice => choice.0 == subject))
  if blocked.is_empty() { return offer }

  "{offer}\nIt's also short of {any_of(app, blocked)}, "
    + "but a retake of that would be a sitting too many."
}

fn any_of(app: App, subjects: [Subject]) -> Text {
  subjects.map(subject => app.advice.university.subjects[subject]).join(" or ")
}
