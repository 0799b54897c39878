// Gives each requirement a subject of its own. Requirements overlap, so a subject that's taken may
// have to move to make room. This is bipartite matching by augmenting paths (Kuhn's algorithm).
//
// Requirements and subjects are just numbers here. `options[r]` lists the subjects that could fill
// requirement r, in order of preference, and `picks[r]` is the one that does.
part proofs/matching

// Each pick is one of its requirement's options, and no subject is picked twice.
pub spec fn is_matching(options: [List<Size>], picks: [Size?]) -> Bool {
  picks.size == options.size
    and every r in 0..picks.size {
      if picks[r] is some(subject) { options[r].has(subject) }
    }
    and every a in 0..picks.size {
      every b in 0..picks.size {
        if a != b and picks[a] is not none { picks[a] != picks[b] }
      }
    }
}

pub spec fn unfilled_count(picks: [Size?]) -> Int { picks.count(pick => pick is none) }

// Fills as many requirements as can be filled at once. If some must go without, the earlier ones
// are served first.
pub fn largest_matching(options: [List<Size>]) -> List<Size?> {
  claim is_matching(options, result)

  // No other matching leaves fewer unfilled. So if they can all be filled, they are.
  claim every other: List<Size?> {
    if is_matching(options, other) { unfilled_count(result) <= unfilled_count(other) }
  }

  var picks: List<Size?> = List.filled(options.size, none)
  for requirement in 0..options.size {
    // Each requirement is tried once.
    invariant is_matching(options, picks) and is_unfilled_from(picks, requirement)

    // The matching is always a largest one of those so far.
    invariant is_largest_before(options, picks, requirement)

    spec before = picks
    var visited = List.filled(options.size, false)
    if find_subject(options, requirement, edit picks, edit visited) {
      proof one_more_is_largest(options, before, picks, requirement)
    } else {
      proof none_is_larger(options, picks, visited, requirement)
    }
  }

  picks
}

// Finds this requirement a subject other than the one that it has, by moving those that haven't
// been visited if it needs to. Returns false, and moves none, if it can't.
fn find_subject(
  options: [List<Size>],
  requirement: Size,
  edit picks: List<Size?>,
  edit visited: List<Bool>,
) -> Bool {
  proved require is_matching(options, picks), visited.size == options.size
  proved require requirement < options.size and not visited[requirement]
  claim is_matching(options, picks), visited.size == options.size
  claim visited[requirement]
  claim every r in 0..options.size {
    if (old visited)[r] { visited[r] and picks[r] == (old picks)[r] }
  }

  claim every r in 0..options.size {
    if r != requirement { (picks[r] is none) == ((old picks)[r] is none) }
  }

  claim if result {
    picks[requirement] is not none
      and ((old picks)[requirement] is none or not picks.has((old picks)[requirement]))
  } else {
    picks == old picks and every r in 0..options.size {
      if visited[r] and not (old visited)[r] { are_all_held(options[r], picks, visited) }
    }
  }

  visited[requirement] = true

  // A free subject comes first, so that no requirement loses its best one needlessly.
  if options[requirement].first_where(subject => not picks.has(subject)) is some(free) {
    picks[requirement] = free
    return true
  }

  for at, subject in options[requirement] {
    invariant picks == old picks and visited.size == options.size and visited[requirement]
    invariant every r in 0..options.size {
      if (old visited)[r] { visited[r] }
    }

    invariant are_all_held(options[requirement][..at], picks, visited)
    invariant every r in 0..options.size {
      if r != requirement and visited[r] and not (old visited)[r] {
        are_all_held(options[r], picks, visited)
      }
    }

    holder = picks.find(subject) else panic("a subject that isn't free has a holder")
    if not visited[holder] and find_subject(options, holder, edit picks, edit visited) {
      picks[requirement] = subject
      return true
    }
  }

  false
}
