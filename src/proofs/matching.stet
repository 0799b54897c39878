part of matching

// Each of these subjects is the pick of a requirement in the group.
spec fn are_all_held(subjects: [Size], picks: [Size?], group: [Bool]) -> Bool {
  every subject in subjects {
    picks.find(subject) is some(holder) and holder < group.size and group[holder]
  }
}

spec fn is_unfilled_from(picks: [Size?], start: Int) -> Bool {
  every r, pick in picks {
    if r >= start { pick is none }
  }
}

// No matching of the requirements before `end` fills more than this one does.
spec fn is_largest_before(options: [List<Size>], picks: [Size?], end: Int) -> Bool {
  every other: List<Size?> {
    if is_matching(options, other) and is_unfilled_from(other, end) {
      unfilled_count(picks) <= unfilled_count(other)
    }
  }
}

// A search that succeeds fills one more, and one more requirement can't add more than that.
proof fn one_more_is_largest(options: [List<Size>], before: [Size?], after: [Size?], next: Int) {
  require before.size == options.size, after.size == options.size, 0 <= next < options.size
  require is_largest_before(options, before, next)
  require before[next] is none and after[next] is not none
  require every r in 0..options.size {
    if r != next { (after[r] is none) == (before[r] is none) }
  }

  claim is_largest_before(options, after, next + 1)

  same_unfilled_count(before.with_item_at(next, after[next]), after)
  prove every other: List<Size?> {
    if is_matching(options, other) and is_unfilled_from(other, next + 1) {
      unfilled_count(after) <= unfilled_count(other)
    }
  } by {
    spec shorter = other.with_item_at(next, none)
    prove is_matching(options, shorter) and is_unfilled_from(shorter, next)
  }
}

proof fn same_unfilled_count(a: [Size?], b: [Size?]) {
  require a.size == b.size, every r in 0..a.size { (a[r] is none) == (b[r] is none) }
  claim unfilled_count(a) == unfilled_count(b)
}

// A search that fails has visited a group of requirements that already hold every subject they
// accept. Any other matching can give that group the same picks and be no smaller, and then it
// leaves `next` unfilled too.
proof fn none_is_larger(options: [List<Size>], picks: [Size?], group: [Bool], next: Int) {
  require is_matching(options, picks), group.size == options.size
  require 0 <= next < options.size and group[next]
  require is_unfilled_from(picks, next), is_largest_before(options, picks, next)
  require every r in 0..options.size {
    if group[r] { are_all_held(options[r], picks, group) }
  }

  claim is_largest_before(options, picks, next + 1)

  prove every other: List<Size?> {
    if is_matching(options, other) and is_unfilled_from(other, next + 1) {
      unfilled_count(picks) <= unfilled_count(other)
    }
  } by {
    spec merged = range_list(0, options.size).map(r => merged_pick(picks, group, other, r))
    prove every r in 0..options.size { merged[r] == merged_pick(picks, group, other, r) }
    prove is_matching(options, merged) and is_unfilled_from(merged, next)

    // A subject that the group accepts is one that it holds, so `merged` gives up none.
    prove every subject in other {
      if subject is not none { merged.has(subject) }
    }

    no_subject_is_lost(options, other, merged)
  }
}

spec fn is_held(pick: Size?, picks: [Size?], group: [Bool]) -> Bool {
  picks.find(pick) is some(holder) and holder < group.size and group[holder]
}

// The group keeps its own picks. The rest keep those of `other`, unless the group holds them.
spec fn merged_pick(picks: [Size?], group: [Bool], other: [Size?], r: Int) -> Size? {
  if not (0 <= r < picks.size and r < group.size and r < other.size) { return none }
  if group[r] { picks[r] } else if is_held(other[r], picks, group) { none } else { other[r] }
}

// A matching fills one requirement for each of its subjects, so one that has them all is as large.
proof fn no_subject_is_lost(options: [List<Size>], other: [Size?], merged: [Size?]) {
  require is_matching(options, other), merged.size == other.size
  require every subject in other {
    if subject is not none { merged.has(subject) }
  }

  claim unfilled_count(merged) <= unfilled_count(other)

  spec theirs = other.filter(pick => pick is not none)
  spec ours = merged.filter(pick => pick is not none)
  pigeonhole(theirs, pick => pick, ours)
}
