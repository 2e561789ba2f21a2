// The bays that a planner chose with --bay, and the checks that a run about them takes.
import ./checklist { Checklist }
import ./plan { Plan }

// If no bay is chosen, the run is about the whole ship.
pub data Choice { bays: Set<Int> = Set() }

pub type ChoiceError = not_in_plan(Int) | no_checks(Int)

pub ChoiceError is Shown {
  fn text(self) -> Text {
    match self {
      :not_in_plan(number) => "bay {number} isn't in the plan"
      :no_checks(number) => "bay {number} has no checks"
    }
  }
}

spec fn is_planned(stow_plan: Plan, number: Int) -> Bool {
  any bay in stow_plan.bays { bay.number == number }
}

spec fn can_be_chosen(stow_plan: Plan, list: Checklist, number: Int) -> Bool {
  is_planned(stow_plan, number) and any check in list.checks { check.bay == number }
}

// Whether this is the lowest of the numbers that can't be chosen.
spec fn is_lowest_wrong(numbers: [Int], stow_plan: Plan, list: Checklist, wrong: Int) -> Bool {
  numbers.has(wrong)
    and not can_be_chosen(stow_plan, list, wrong)
    and every number in numbers { number >= wrong or can_be_chosen(stow_plan, list, number) }
}

// A bay with no checks is refused, since it would seem to have passed.
pub fn Choice.new(numbers: [Int], stow_plan: Plan, list: Checklist) -> Choice {
  claim succeeds == every number in numbers { can_be_chosen(stow_plan, list, number) }
  claim if succeeds {
    every number: Int { result.bays.has(number) == numbers.has(number) }
  }

  claim if fails ChoiceError.not_in_plan(wrong) {
    is_lowest_wrong(numbers, stow_plan, list, wrong) and not is_planned(stow_plan, wrong)
  }

  claim if fails ChoiceError.no_checks(wrong) {
    is_lowest_wrong(numbers, stow_plan, list, wrong) and is_planned(stow_plan, wrong)
  }

  planned = Set.of(stow_plan.bays.map(bay => Int(bay.number)))
  checked = Set.of(list.checks.map(check => Int(check.bay)))
  for number in numbers.sorted() {
    if not planned.has(number) { fail ChoiceError.not_in_plan(number) }
    if not checked.has(number) { fail ChoiceError.no_checks(number) }
  }

  Choice { bays: Set.of(numbers) }
}
