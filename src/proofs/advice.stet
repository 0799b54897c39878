part of advice

// A fit for the renumbered results is one for the old results, once its numbers are put back.
proof fn renumbering_opens_nothing(
  course: Course,
  before: [ExamResult],
  removed: Size,
  after: [ExamResult],
) {
  require every held in after {
    any was in before { is_renumbered(was, removed, held) }
  }

  claim if qualifies(course, after) { qualifies(course, before) }

  prove every fit: Fit {
    if is_valid(course, after, fit) and has_no_gap(fit) { qualifies(course, before) }
  } by {
    spec restored = Fit {
      picks: fit.picks.map(pick => restored_pick(pick, removed)),
      sittings: fit.sittings.map(sitting => old_number(sitting, removed)),
    }

    prove is_valid(course, before, restored) and has_no_gap(restored)
  }
}

spec fn restored_pick(pick: ExamResult?, removed: Size) -> ExamResult? {
  held = try pick
  ExamResult { ..held, sitting: old_number(held.sitting, removed) }
}

spec fn old_number(sitting: Size, removed: Size) -> Size {
  if sitting < removed { sitting } else { Size.of(sitting + 1) else sitting }
}
