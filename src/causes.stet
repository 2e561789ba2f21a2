// Traces each skipped check back to its root causes. This works from the final outcomes alone, so
// the order in which they came can't make a difference.
import ./checklist { Checklist }
import ./outcome { Outcome }

// Whether `other` is a prerequisite of the check, or a prerequisite of one of those, and so on.
pub spec fn depends_on(list: Checklist, index: Int, other: Int) -> Bool {
  decreases index

  0 <= index < list.checks.size
    and any need in list.checks[index].needs { need == other or depends_on(list, need, other) }
}

pub spec fn has_passed(outcomes: [Outcome], index: Int) -> Bool {
  outcomes.get(index) is some(:passed)
}

// Whether all of the check's prerequisites have passed.
pub spec fn is_ready(list: Checklist, outcomes: [Outcome], index: Int) -> Bool {
  0 <= index < list.checks.size
    and every need in list.checks[index].needs { has_passed(outcomes, need) }
}

// Whether a run could have left these outcomes: only a check whose prerequisites passed has one.
pub spec fn is_possible(list: Checklist, outcomes: [Outcome]) -> Bool {
  outcomes.size == list.checks.size
    and every index, ending in outcomes { ending is :unfinished or is_ready(list, outcomes, index) }
}

// Whether the check didn't pass, although nothing held it back.
spec fn is_original(list: Checklist, outcomes: [Outcome], index: Int) -> Bool {
  is_ready(list, outcomes, index) and not has_passed(outcomes, index)
}

spec fn is_rising(indexes: [Size]) -> Bool {
  every at in 1..indexes.size { indexes[at - 1] < indexes[at] }
}

// Returns the indexes of each check's root causes. A check was skipped if it has any.
pub fn root_causes(list: Checklist, outcomes: [Outcome]) -> List<List<Size>> {
  require outcomes.size == list.checks.size
  claim result.size == outcomes.size

  // Every original failure behind a check is named, and nothing else is.
  claim every index, causes in result {
    every root: Size {
      causes.has(root) == (depends_on(list, index, root) and is_original(list, outcomes, root))
    }
  }

  // Each is named once, in the checklist's order.
  claim every causes in result { is_rising(causes) }

  // No skip is left unexplained.
  claim every index, check in list.checks {
    every need in check.needs { outcomes[need] is :passed or not result[index].is_empty() }
  }

  // A check that could be sent is never taken for a skipped one.
  claim if is_possible(list, outcomes) {
    every index, causes in result { causes.is_empty() == is_ready(list, outcomes, index) }
  }

  is_root = List.filled_by(outcomes.size, index => {
    outcomes[index] is not :passed
      and list.checks[index].needs.all(need => outcomes[need] is :passed)
  })

  var traced = List<List<Size>>()
  for done, check in list.checks {
    invariant traced.size == done
    invariant every index, causes in traced { is_ready(list, outcomes, index) or causes.size > 0 }
    invariant if is_possible(list, outcomes) {
      every index, causes in traced { causes.size == 0 or not is_ready(list, outcomes, index) }
    }

    found = causes_behind(check.needs, is_root, traced)

    // A prerequisite that didn't pass is either a root cause, or was skipped and so has one.
    prove every need in check.needs {
      outcomes[need] is :passed or found.has(need) or found.has(traced[need][0])
    }

    prove found.size == 0 or found.has(found[0])
    traced.push(found)
  }

  traced
}

// Returns the prerequisites that are root causes, together with the causes behind all of them.
fn causes_behind(needs: [Size], is_root: [Bool], traced: [List<Size>]) -> List<Size> {
  proved require every need in needs { need < traced.size <= is_root.size }
  claim every root: Size {
    result.has(root)
      == any need in needs { (need == root and is_root[need]) or traced[need].has(root) }
  }

  claim is_rising(result)

  var roots = Set<Size>()
  for done, need in needs {
    invariant every root: Size {
      roots.has(root)
        == any seen in needs[..done] { (seen == root and is_root[seen]) or traced[seen].has(root) }
    }

    if is_root[need] { roots.add(need) }
    roots.extend(traced[need])
  }

  roots.keys().sorted()
}
