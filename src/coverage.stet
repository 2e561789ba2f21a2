// Finds the bays that lack a check that they're due. It goes by the checks file, and not by what
// came of the checks.
import ./checklist { Check, Checklist, Kind }
import ./plan { Bay, Plan }

// Whether something that's stowed in the bay with this number calls for this kind of check.
spec fn is_owed(bays: [Bay], kind: Kind, number: Int) -> Bool {
  any bay in bays {
    bay.number == number and any container in bay.containers {
      kind is not :segregation or container.hazard_classes.size > 0
    }
  }
}

// Whether one of the checks is of this kind, and for the bay with this number.
spec fn covers(checks: [Check], kind: Kind, number: Int) -> Bool {
  any check in checks { check.kind == kind and check.bay == number }
}

// Returns the numbers of the bays that are due a check of this kind, and have none.
pub fn unchecked_bays(stow_plan: Plan, list: Checklist, kind: Kind) -> List<Int> {
  // Every such bay is named, and no other.
  claim every number: Int {
    result.has(number)
      == (is_owed(stow_plan.bays, kind, number) and not covers(list.checks, kind, number))
  }

  // Each is named once, in rising order.
  claim every at in 1..result.size { result[at - 1] < result[at] }

  var covered = Set<Int>()
  for done, check in list.checks {
    invariant every number: Int {
      covered.has(number) == covers(list.checks[..done], kind, number)
    }

    if check.kind == kind { covered.add(check.bay) }
  }

  var unchecked = Set<Int>()
  for done, bay in stow_plan.bays {
    invariant every number: Int {
      unchecked.has(number)
        == (is_owed(stow_plan.bays[..done], kind, number) and not covered.has(number))
    }

    if is_due(bay, kind) and not covered.has(bay.number) { unchecked.add(bay.number) }
  }

  unchecked.keys().sorted()
}

fn is_due(bay: Bay, kind: Kind) -> Bool {
  match kind {
    :stack_weight | :lashing => not bay.containers.is_empty()
    :segregation => bay.containers.any(container => not container.hazard_classes.is_empty())
  }
}
