part of matching

// Each of these subjects is the pick of a requirement in the group.
spec fn are_all_held(subjects: [Size], picks: [Size?], group: [Bool]) -> Bool {
  every subject in subjects {
    picks.find(subject) is some(holder) and holder < group.size and group[holder]
  }
}

// A search that fails has visited a group of requirements that already hold every subject they
// accept, though one of them has none. So they outnumber those subjects, and no matching is full.
proof fn too_few_subjects(
  options: [List<Size>],
  picks: [Size?],
  group: [Bool],
  unfilled: Int,
  other: [Size?],
) {
  require is_matching(options, picks), group.size == options.size
  require 0 <= unfilled < options.size and group[unfilled] and picks[unfilled] is none
  require every r in 0..options.size {
    if group[r] { are_all_held(options[r], picks, group) }
  }

  claim not (is_matching(options, other) and is_full(other))

  if is_matching(options, other) and is_full(other) {
    // Send each member to the holder of its subject in `other`, and leave the rest where they are.
    // No two land in one place, so one has to land on `unfilled`, which holds nothing.
    prove every r in 0..options.size {
      if group[r] {
        picks.find(other[r]) is some(holder) and group[holder] and picks[holder] == other[r]
      }
    }

    pigeonhole_in_range(
      range_list(0, options.size),
      r => landing(picks, group, other, r),
      0,
      options.size,
    )
  }
}

spec fn landing(picks: [Size?], group: [Bool], other: [Size?], r: Int) -> Int {
  if not (0 <= r < group.size and r < other.size and group[r]) { return r }
  if picks.find(other[r]) is some(holder) { holder } else { r }
}
