// Finds the bays that lack a check that they're due. It goes by the checks file, and not by what
// came of the checks.
import ./checklist { Checklist, Kind }
import ./plan { Bay, Plan }

// Whether something that's stowed in the bay calls for this kind of check.
spec fn calls_for(bay: Bay, kind: Kind) -> Bool {
  any container in bay.containers {
    kind is not :segregation or container.hazard_classes.size > 0
  }
}

// Returns the numbers of the bays that are due a check of this kind, and have none.
pub fn unchecked_bays(stow_plan: Plan, list: Checklist, kind: Kind) -> List<Int> {
  // Every such bay is named, and no other.
  claim every number: Int {
    result.has(number)
      == (any bay in stow_plan.bays { bay.number == number and calls_for(bay, kind) }
        and not any check in list.checks { check.bay == number and check.kind == kind })
  }

  // Each is named once, in rising order.
  claim every at in 1..result.size { result[at - 1] < result[at] }

  var unchecked = Set<Int>()
  for bay in stow_plan.bays {
    if is_due(bay, kind) { unchecked.add(bay.number) }
  }

  for check in list.checks {
    if check.kind == kind { unchecked.swap_remove(check.bay) }
  }

  unchecked.keys().sorted()
}

fn is_due(bay: Bay, kind: Kind) -> Bool {
  match kind {
    :stack_weight | :lashing => not bay.containers.is_empty()
    :segregation => bay.containers.any(container => not container.hazard_classes.is_empty())
  }
}
