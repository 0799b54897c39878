part of advice

// A fit for the renumbered results is one for the old results, once its numbers are put back.
proof fn renumbering_opens_nothing(
  course: Course,
  before: [ExamResult],
  removed: Size,
  after: [ExamResult],
) {
  require every held in after {
    any was in before { is_renumbered(was, removed, held) }
  }

  claim if qualifies(course, after) { qualifies(course, before) }

  prove every fit: Fit {
    if is_valid(course, after, fit) and has_no_gap(fit) { qualifies(course, before) }
  } by {
    spec restored = Fit {
      picks: fit.picks.map(pick => restored_pick(pick, removed)),
      sittings: fit.sittings.map(sitting => old_number(sitting, removed)),
    }

    prove is_valid(course, before, restored) and has_no_gap(restored)
  }
}

spec fn restored_pick(pick: ExamResult?, removed: Size) -> ExamResult? {
  held = try pick
  ExamResult { ..held, sitting: old_number(held.sitting, removed) }
}

spec fn old_number(sitting: Size, removed: Size) -> Size {
  if sitting < removed { sitting } else { Size.of(sitting + 1) else sitting }
}

// A fit for the old results is one for the new, once its picks are renamed.
proof fn renaming_loses_nothing(course: Course, before: [ExamResult], after: [ExamResult]) {
  require has_under_any_name(after, before)
  claim if qualifies(course, before) { qualifies(course, after) }

  prove every fit: Fit {
    if is_valid(course, before, fit) and has_no_gap(fit) { qualifies(course, after) }
  } by {
    spec renamed = Fit { ..fit, picks: fit.picks.map(pick => renamed_pick(pick, after)) }
    prove is_valid(course, after, renamed) and has_no_gap(renamed)
  }
}

spec fn renamed_pick(pick: ExamResult?, results: [ExamResult]) -> ExamResult? {
  line = try pick
  results.first_where(held => is_renamed(line, held))
}

// The result that would have opened the course still would.
proof fn renaming_leaves_it_short(
  course: Course,
  before: [ExamResult],
  after: [ExamResult],
  subject: Subject,
) {
  require has_under_any_name(after, before), qualifies(course, before) == qualifies(course, after)
  claim if is_short_of(course, before, subject) { is_short_of(course, after, subject) }

  prove every added: ExamResult {
    if qualifies(course, before + [added]) { qualifies(course, after + [added]) }
  } by {
    renaming_loses_nothing(course, before + [added], after + [added])
  }
}
