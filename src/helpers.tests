import ./checklist { Check, Checklist, Kind }
import ./outcome { Outcome }
import ./plan { Bay, Plan }

// A ship with just bay 2, which is empty.
pub fn one_bay_plan() -> Plan {
  Plan { vessel: "Petrel", bays: [Bay { number: 2, containers: [] }] }
}

// Makes checks c0, c1 and so on, with these prerequisites.
pub fn checklist_of(needs: [List<Size>]) -> Checklist {
  checks = List.filled_by(needs.size, index => Check {
    id: "c{index}",
    kind: :lashing,
    bay: 2,
    needs: needs[index],
  })

  Checklist { checks }
}

// A generated check. `picks` choose its prerequisites among the earlier checks, and `trouble` is
// what happens when it's sent, if it doesn't simply pass.
pub data Sketch { kind: Kind, picks: List<u8>, trouble: Outcome? }

pub fn Sketch.outcome(self) -> Outcome { @trouble else :passed }

pub fn sketched_checklist(sketches: [Sketch]) -> Checklist {
  var needs = List.filled(sketches.size, List<Size>())
  for index in 1..sketches.size {
    needs[index] = sketches[index].picks.first_items(3).map(pick => Size(Int(pick) % index))
  }

  checks = checklist_of(needs).checks
  Checklist {
    checks: List.filled_by(checks.size, index => Check {
      ..checks[index],
      kind: sketches[index].kind,
    }),
  }
}

// The outcomes that come of running the checks one at a time.
pub fn outcomes_in_turn(sketches: [Sketch]) -> List<Outcome> {
  var outcomes = List<Outcome>()
  for index, check in sketched_checklist(sketches).checks {
    is_ready = check.needs.all(need => outcomes[need] is :passed)
    outcomes.push(if is_ready { sketches[index].outcome() } else { :unfinished })
  }

  outcomes
}
