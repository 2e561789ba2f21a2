// A stow plan: where each container sits on the ship, bay by bay.
import json { Json }

// The number of a bay, a row or a tier.
pub type Position = Int where it >= 0, "can't be negative"
pub type Kilograms = Int where it > 0, "must be more than 0"

// Names are printed in the report, where a line break in one could forge a line.
pub type Name = Text where is_name(it), "can't be blank or have control characters"

fn is_name(text: Str) -> Bool {
  not text.is_blank() and not text.chars.any(char => char.is_unsafe_to_print())
}

pub data Container {
  id: Name,
  row: Position,
  tier: Position,
  weight_kg: Kilograms,
  hazard_classes: List<Name> = [],  // of the dangerous goods in it, such as "3" or "5.1"
}

pub data Bay { number: Position, containers: List<Container> }
pub data Plan { vessel: Name, bays: List<Bay> }

pub Bay is Json
pub Plan is Json

pub type PlanError =
  | repeated_bay(Int)
  | repeated_container(Text)
  | shared_slot(first: Text, second: Text)

pub PlanError is Shown {
  fn text(self) -> Text {
    match self {
      :repeated_bay(number) => "bay {number} is listed twice"
      :repeated_container(id) => "container {id} is listed twice"
      :shared_slot(first, second) => "containers {first} and {second} are in the same slot"
    }
  }
}

// Unknown fields are refused, since a misspelled `hazard_classes` would hide dangerous goods.
pub fn parse(source: [u8]) -> Plan {
  plan = json.decode_strict<Plan>(source)
  var bay_numbers = Set<Int>(), container_ids = Set<Text>()
  for bay in plan.bays {
    if not bay_numbers.add(bay.number) { fail PlanError.repeated_bay(bay.number) }

    var occupants = Map<(Int, Int), Text>()
    for container in bay.containers {
      if not container_ids.add(container.id) { fail PlanError.repeated_container(container.id) }

      slot = (container.row, container.tier)
      if occupants.get(slot) is some(other) { fail PlanError.shared_slot(other, container.id) }
      occupants[slot] = container.id
    }
  }

  plan
}

pub fn Plan.bay(self, number: Int) -> read Bay? { @bays.first_where(bay => bay.number == number) }
