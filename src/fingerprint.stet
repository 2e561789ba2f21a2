// Tells whether two checks, perhaps in different runs, ask the same question of the same service.
import codec
import json { Json }
import sha256
import ./checklist { Checklist, Kind }
import ./plan { Bay, Container, Plan }
import ./protocol
import ./services { Services }

// A digest, so that it doesn't show the service's address, which may hold a key.
pub type Fingerprint = Text

// All that a verdict depends on.
data Inputs is Json {
  address: Text,
  vessel: Text,
  check: Text,
  kind: Kind,
  bay: Fingerprint,
  dangerous_goods: Fingerprint?,
}

// Returns the fingerprint of each check's question, in the checklist's order.
pub fn of_checks(both: Services, stow_plan: Plan, list: Checklist) -> List<Fingerprint> {
  claim result.size == list.checks.size

  checked = Set.of(list.checks.map(check => check.bay))
  var bays = Map<Int, Fingerprint>()
  for bay in stow_plan.bays {
    if checked.has(bay.number) { bays[bay.number] = digest(json.encode(in_order(bay))) }
  }

  // A check's own bay counts in full anyway, so the whole ship can stand for the other bays.
  goods = protocol.dangerous_goods(stow_plan).map(in_order).sorted_by(bay => bay.number)
  all_goods = digest(json.encode(goods))

  list.checks.map(check => {
    question = Inputs {
      address: both.address(check.kind.service),
      vessel: stow_plan.vessel,
      check: check.id,
      kind: check.kind,
      bay: bays.get(check.bay) else panic("a checklist only names the bays of its plan"),
      dangerous_goods: match check.kind {
        :stack_weight | :lashing => none
        :segregation => all_goods
      },
    }

    digest(json.encode(question))
  })
}

// No two containers have the same id, so this leaves no trace of the plan's order.
fn in_order(bay: Bay) -> Bay {
  containers = bay.containers.map(container => Container {
    ..container,
    hazard_classes: container.hazard_classes.sorted(),
  })

  Bay { number: bay.number, containers: containers.sorted_by(container => container.id) }
}

fn digest(text: Str) -> Fingerprint { codec.hex(sha256.sha256(text)) }
