// The bays that a planner chose with --bay, and the checks that a run about them takes.
import ./causes { depends_on, is_possible }
import ./checklist { Check, Checklist }
import ./outcome { Outcome }
import ./plan { Plan }

// If no bay is chosen, the run is about the whole ship.
pub data Choice { bays: Set<Int> = Set() }

pub type ChoiceError = not_in_plan(Int) | no_checks(Int)

pub ChoiceError is Shown {
  fn text(self) -> Text {
    match self {
      :not_in_plan(number) => "bay {number} isn't in the plan"
      :no_checks(number) => "bay {number} has no checks"
    }
  }
}

spec fn is_planned(stow_plan: Plan, number: Int) -> Bool {
  any bay in stow_plan.bays { bay.number == number }
}

spec fn can_be_chosen(stow_plan: Plan, list: Checklist, number: Int) -> Bool {
  is_planned(stow_plan, number) and any check in list.checks { check.bay == number }
}

// Whether this is the lowest of the numbers that can't be chosen.
spec fn is_lowest_wrong(numbers: [Int], stow_plan: Plan, list: Checklist, wrong: Int) -> Bool {
  numbers.has(wrong)
    and not can_be_chosen(stow_plan, list, wrong)
    and every number in numbers { number >= wrong or can_be_chosen(stow_plan, list, number) }
}

// A bay with no checks is refused, since it would seem to have passed.
pub fn Choice.new(numbers: [Int], stow_plan: Plan, list: Checklist) -> Choice {
  claim succeeds == every number in numbers { can_be_chosen(stow_plan, list, number) }
  claim if succeeds {
    every number: Int { result.bays.has(number) == numbers.has(number) }
  }

  claim if fails ChoiceError.not_in_plan(wrong) {
    is_lowest_wrong(numbers, stow_plan, list, wrong) and not is_planned(stow_plan, wrong)
  }

  claim if fails ChoiceError.no_checks(wrong) {
    is_lowest_wrong(numbers, stow_plan, list, wrong) and is_planned(stow_plan, wrong)
  }

  planned = Set.of(stow_plan.bays.map(bay => Int(bay.number)))
  checked = Set.of(list.checks.map(check => Int(check.bay)))
  for number in numbers.sorted() {
    if not planned.has(number) { fail ChoiceError.not_in_plan(number) }
    if not checked.has(number) { fail ChoiceError.no_checks(number) }
  }

  Choice { bays: Set.of(numbers) }
}

// Whether the run is about this check, so that its report lists and counts it.
pub fn Choice.covers(self, check: Check) -> Bool {
  claim result == (@bays.size == 0 or any number in @bays { number == check.bay })

  @bays.is_empty() or @bays.has(check.bay)
}

// Returns the index of each check that it covers.
pub fn Choice.covered(self, list: Checklist) -> List<Size> {
  claim every index: Size {
    result.has(index) == (index < list.checks.size and @covers(list.checks[index]))
  }

  // Each comes once, in the checklist's order.
  claim every at in 1..result.size { result[at - 1] < result[at] }

  var indexes = List<Size>()
  for index, check in list.checks {
    if @covers(check) { indexes.push(index) }
  }

  indexes
}

// Whether the check in `part` is the same as the one in `whole`, with just its prerequisites.
spec fn is_same(check: Check, part: [Check], original: Check, whole: [Check]) -> Bool {
  check.id == original.id
    and check.kind == original.kind
    and check.bay == original.bay
    and check.needs.size == original.needs.size
    and every at, need in check.needs {
      need < part.size
        and original.needs[at] < whole.size
        and part[need].id == whole[original.needs[at]].id
    }
}

// Whether the check is the original, with each prerequisite's index changed to its new one.
spec fn is_renumbered(check: Check, original: Check, new_indexes: [Size]) -> Bool {
  check.id == original.id
    and check.kind == original.kind
    and check.bay == original.bay
    and check.needs.size == original.needs.size
    and every at, need in original.needs {
      need < new_indexes.size and check.needs[at] == new_indexes[need]
    }
}

// Returns the checks to run, in the same order. Those are the chosen bays' checks and all of their
// prerequisites, even in other bays, since a check may only be sent once those have passed.
pub fn Choice.narrow(self, whole: Checklist) -> Checklist {
  // None of the chosen bays' checks is lost, repeated or moved.
  claim result.checks.filter(check => @covers(check)).map(check => check.id)
    == whole.checks.filter(check => @covers(check)).map(check => check.id)

  // No check is made up or changed, and none loses a prerequisite.
  claim every check in result.checks {
    any original in whole.checks { is_same(check, result.checks, original, whole.checks) }
  }

  // Another bay's check is there only because a later one needs it.
  claim every index, check in result.checks {
    @covers(check) or any later in result.checks { later.needs.has(index) }
  }

  claim if @bays.size == 0 { result == whole }

  is_needed = @needed(whole)

  // Leaving checks out changes the others' indexes, by which they name their prerequisites.
  var checks = List<Check>(), new_indexes = List<Size>()
  spec var old_indexes = List<Size>()
  for index, check in whole.checks {
    invariant new_indexes.size == index and old_indexes.size == checks.size
    invariant every from, to in new_indexes {
      if is_needed[from] { to < checks.size and old_indexes[to] == from }
    }

    invariant every to, from in old_indexes {
      from < index
        and is_needed[from]
        and new_indexes[from] == to
        and is_renumbered(checks[to], whole.checks[from], new_indexes)
    }

    invariant if @bays.size == 0 {
      checks.size == index and every from, to in new_indexes { to == from }
    }

    new_indexes.push(checks.size)
    if is_needed[index] {
      spec old_indexes = old_indexes + [index]
      checks.push(Check { ..check, needs: check.needs.map(need => new_indexes[need]) })
    }
  }

  Checklist { checks }
}

// Returns whether each check has to be run.
fn Choice.needed(self, whole: Checklist) -> List<Bool> {
  claim result.size == whole.checks.size
  claim every index, check in whole.checks {
    result[index]
      == (@covers(check) or any at, later in whole.checks { result[at] and later.needs.has(index) })
  }

  var is_needed = whole.checks.map(check => @covers(check))

  // Prerequisites come first, so going backward reaches those at any distance.
  for index, check in reverse whole.checks {
    invariant every at, other in whole.checks {
      is_needed[at]
        == (@covers(other) or any later in index..is_needed.size {
          is_needed[later] and whole.checks[later].needs.has(at)
        })
    }

    if is_needed[index] {
      spec before = is_needed
      for done, need in check.needs {
        invariant every at, was_needed in before {
          is_needed[at] == (was_needed or check.needs[..done].has(at))
        }

        is_needed[need] = true
      }
    }
  }

  is_needed
}

// A check that was run and failed is either listed, or is a root cause of one that is.
pub proof fn no_failure_is_hidden(
  chosen: Choice,
  whole: Checklist,
  list: Checklist,
  outcomes: List<Outcome>,
  failure: Size,
) {
  require list == chosen.narrow(whole), is_possible(list, outcomes)
  require outcomes.get(failure) is some(:failed(_))
  claim if causes.root_causes(list, outcomes) returns roots {
    any index, check in list.checks {
      chosen.covers(check) and (index == failure or roots[index].has(failure))
    }
  }

  leads_to_chosen(chosen, list, failure, failure)
}

// Going from a check to one that needs it, again and again, ends in a chosen bay.
proof fn leads_to_chosen(chosen: Choice, list: Checklist, start: Size, reached: Size) {
  require every index, check in list.checks {
    chosen.covers(check) or any later in list.checks { later.needs.has(index) }
  }

  require reached < list.checks.size and (reached == start or depends_on(list, reached, start))
  decreases list.checks.size - reached
  claim any index, check in list.checks {
    chosen.covers(check) and (index == start or depends_on(list, index, start))
  }

  if list.checks.find_where(later => later.needs.has(reached)) is some(next) {
    leads_to_chosen(chosen, list, start, next)
  }
}
