// What the Plan screen remembers, and the rows of a plan.
import ./choices { Choices }
import ./grade { Grade }
import ./plan { Plan }
import ./university { Subject }

// A course is a position in the university's list.
pub type PlanRow = heading(Text) | planned(Subject, Grade) | course(Size) | ruled_out(Subject)

// A change of screen resets all of this.
pub data PlanList {
  cursor: Size = 0,
  // A course that was just picked or unpicked, for the cursor to find in the plan that's awaited.
  followed: Size? = none,
}

// The plan's subjects, the picks, the other courses that it would open, and what's ruled out.
pub fn rows(plan: Plan, choices: Choices) -> List<PlanRow> {
  var listed = (plan.grades else []).map(line => PlanRow.planned(line.subject, line.grade))
  if not choices.picked.is_empty() { listed.push(:heading("Picked courses")) }
  listed.append(choices.picked.map(course => PlanRow.course(course)))
  if not plan.opened.is_empty() {
    others = plan.opened.filter(course => not choices.picked.has(course))
    listed.push(:heading("{others.size.with_noun("other course", "other courses")} would open"))
    listed.append(others.map(course => PlanRow.course(course)))
  }

  if not choices.ruled_out.is_empty() { listed.push(:heading("Ruled out")) }
  listed.append(choices.ruled_out.map(subject => PlanRow.ruled_out(subject)))
  listed
}

// The cursor keeps its place unless the new plan lists the course that it's following.
pub fn PlanList.follow_into(edit self, plan: Plan, choices: Choices) {
  course = @followed else return
  @cursor = rows(plan, choices).find(:course(course)) else @cursor
}
