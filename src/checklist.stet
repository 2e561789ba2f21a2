// The checks that a planner asks for, and which of them need which.
import graph
import json { Json }
import ./plan { Name, Plan, Position }

pub type Service = weight_lashing | dangerous_goods

pub const service_count = Service.all.size

pub table Kind | label: Str     | service: Service {
  stack_weight | "stack weight" | :weight_lashing
  lashing      | "lashing"      | :weight_lashing
  segregation  | "segregation"  | :dangerous_goods
}

// A check as the planner wrote it, with its prerequisites by id.
data Entry { id: Name, kind: Kind, bay: Position, needs: List<Name> = [] }
data ChecksFile is Json { checks: List<Entry> }

// `needs` has the index of each prerequisite in the Checklist.
pub data Check { id: Name, kind: Kind, bay: Position, needs: List<Size> }

// Each check comes after its prerequisites, so there are no cycles.
pub data Checklist { checks: List<Check> }
  where every index, check in checks {
    every need in check.needs { need < index }
  }

pub type ChecklistError =
  | no_checks
  | repeated_id(Text)
  | unknown_bay(id: Text, bay: Int)
  | unknown_prerequisite(id: Text, need: Text)
  | cycle(List<Text>)  // each needs the next, and the last needs the first

pub ChecklistError is Shown {
  fn text(self) -> Text {
    match self {
      :no_checks => "there are no checks"
      :repeated_id(id) => "check {id} is listed twice"
      :unknown_bay(id, bay) => "check {id} is for bay {bay}, which isn't in the plan"
      :unknown_prerequisite(id, need) => "check {id} needs {need}, which isn't listed"
      :cycle(ids) => "prerequisites form a cycle: {ids.join(" needs ")} needs {ids[0]}"
    }
  }
}

// Whether the check is the one that the planner wrote, with just its prerequisites.
spec fn stands_for(check: Check, entry: Entry, checks: [Check]) -> Bool {
  check.id == entry.id
    and check.kind == entry.kind
    and check.bay == entry.bay
    and check.needs.size == entry.needs.size
    and every at, need in check.needs { need < checks.size and checks[need].id == entry.needs[at] }
}

spec fn has_unique_ids(checks: [Check]) -> Bool {
  every later in 0..checks.size {
    every earlier in 0..later { checks[earlier].id != checks[later].id }
  }
}

// Whether the list has each of the planner's checks once, and no others.
spec fn is_as_written(list: Checklist, entries: [Entry]) -> Bool {
  list.checks.size == entries.size
    and has_unique_ids(list.checks)
    and every entry in entries {
      any check in list.checks { stands_for(check, entry, list.checks) }
    }
    and every check in list.checks {
      any entry in entries { stands_for(check, entry, list.checks) }
    }
}

// The checks keep the file's order, except that a prerequisite moves ahead of what needs it.
pub fn parse(source: [u8], stow_plan: Plan) -> Checklist {
  // No check or prerequisite is lost, added or changed on its way from the decoded file.
  claim if succeeds {
    json.decode_strict<ChecksFile>(source) returns file and is_as_written(result, file.checks)
  }

  // A pass is never about nothing, or about a bay that isn't there.
  claim if succeeds {
    result.checks.size > 0 and every check in result.checks {
      any bay in stow_plan.bays { bay.number == check.bay }
    }
  }

  // Unknown fields are refused, since a misspelled `needs` would let a check run too early.
  entries = json.decode_strict<ChecksFile>(source).checks

  // With no checks, any plan would seem to have passed.
  if entries.is_empty() { fail ChecklistError.no_checks }

  for entry in entries {
    if stow_plan.bay(entry.bay) is none { fail ChecklistError.unknown_bay(entry.id, entry.bay) }
  }

  needs = resolve(entries).map(check => check.needs.map(need => Int(need)))
  order = graph.Graph.of_lists(needs).reverse_toposort() catch cycle {
    fail ChecklistError.cycle(cycle.nodes.map(index => Text(entries[index].id)))
  }

  Checklist { checks: resolve(order.map(index => entries[index])) }
}

// Replaces the id of each prerequisite with its index in `entries`.
fn resolve(entries: [Entry]) -> List<Check> {
  claim if succeeds {
    result.size == entries.size
      and has_unique_ids(result)
      and every index, check in result { stands_for(check, entries[index], result) }
  }

  var indexes = Map<Text, Size>()
  for index, entry in entries {
    invariant every id, at in indexes { at < index and entries[at].id == id }
    invariant every at in 0..index { indexes.get(entries[at].id) == at }

    if indexes.has(entry.id) { fail ChecklistError.repeated_id(entry.id) }
    indexes[entry.id] = index
  }

  entries.map(entry => {
    needs = entry.needs.map(
      need => indexes.get(need) else fail ChecklistError.unknown_prerequisite(entry.id, need)
    )
    Check { id: entry.id, kind: entry.kind, bay: entry.bay, needs }
  })
}
