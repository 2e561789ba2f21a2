// The bays that a planner chose with --bay, and the checks that a run about them takes.
import ./checklist { Check, Checklist }
import ./plan { Plan }

// If no bay is chosen, the run is about the whole ship.
pub data Choice { bays: Set<Int> = Set() }

pub type ChoiceError = not_in_plan(Int) | no_checks(Int)

pub ChoiceError is Shown {
  fn text(self) -> Text {
    match self {
      :not_in_plan(number) => "bay {number} isn't in the plan"
      :no_checks(number) => "bay {number} has no checks"
    }
  }
}

spec fn is_planned(stow_plan: Plan, number: Int) -> Bool {
  any bay in stow_plan.bays { bay.number == number }
}

spec fn can_be_chosen(stow_plan: Plan, list: Checklist, number: Int) -> Bool {
  is_planned(stow_plan, number) and any check in list.checks { check.bay == number }
}

// Whether this is the lowest of the numbers that can't be chosen.
spec fn is_lowest_wrong(numbers: [Int], stow_plan: Plan, list: Checklist, wrong: Int) -> Bool {
  numbers.has(wrong)
    and not can_be_chosen(stow_plan, list, wrong)
    and every number in numbers { number >= wrong or can_be_chosen(stow_plan, list, number) }
}

// A bay with no checks is refused, since it would seem to have passed.
pub fn Choice.new(numbers: [Int], stow_plan: Plan, list: Checklist) -> Choice {
  claim succeeds == every number in numbers { can_be_chosen(stow_plan, list, number) }
  claim if succeeds {
    every number: Int { result.bays.has(number) == numbers.has(number) }
  }

  claim if fails ChoiceError.not_in_plan(wrong) {
    is_lowest_wrong(numbers, stow_plan, list, wrong) and not is_planned(stow_plan, wrong)
  }

  claim if fails ChoiceError.no_checks(wrong) {
    is_lowest_wrong(numbers, stow_plan, list, wrong) and is_planned(stow_plan, wrong)
  }

  planned = Set.of(stow_plan.bays.map(bay => Int(bay.number)))
  checked = Set.of(list.checks.map(check => Int(check.bay)))
  for number in numbers.sorted() {
    if not planned.has(number) { fail ChoiceError.not_in_plan(number) }
    if not checked.has(number) { fail ChoiceError.no_checks(number) }
  }

  Choice { bays: Set.of(numbers) }
}

// Whether the run is about this check, so that its report lists and counts it.
pub fn Choice.covers(self, check: Check) -> Bool { @bays.is_empty() or @bays.has(check.bay) }

// Returns the index of each check that it covers, in rising order.
pub fn Choice.covered(self, list: Checklist) -> List<Size> {
  var indexes = List<Size>()
  for index, check in list.checks {
    if @covers(check) { indexes.push(index) }
  }

  indexes
}

// Returns the checks to run, in the same order. Those are the chosen bays' checks and all of their
// prerequisites, even in other bays, since a check may only be sent once those have passed.
pub fn Choice.narrow(self, whole: Checklist) -> Checklist { part_of(whole, @needed(whole)) }

// Returns whether each check has to be run.
fn Choice.needed(self, whole: Checklist) -> List<Bool> {
  var is_needed = whole.checks.map(check => @covers(check))

  // Prerequisites come first, so going backward reaches those at any distance.
  for index, check in reverse whole.checks {
    if is_needed[index] {
      for need in check.needs { is_needed[need] = true }
    }
  }

  is_needed
}

// Returns the checks that are needed, with each prerequisite's index changed to its new one.
fn part_of(whole: Checklist, is_needed: [Bool]) -> Checklist {
  var checks = List<Check>(), new_indexes = List<Size>()
  for index, check in whole.checks {
    new_indexes.push(checks.size)
    if is_needed[index] {
      checks.push(Check { ..check, needs: check.needs.map(need => new_indexes[need]) })
    }
  }

  Checklist { checks }
}
