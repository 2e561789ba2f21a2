// What the two services are asked, and what their answers mean.
import json { Json }
import ./checklist { Check }
import ./outcome { Outcome }
import ./plan { Bay, Plan }

data Question is Json { check: Text, vessel: Text, bay: Bay, other_bays: List<Bay>? }

type Verdict = passed | failed

// An answer's violations are read apart from its verdict, so that odd ones can't hide a failure.
data Answer is Json { check: Text, verdict: Verdict }
data Listed is Json { violations: List<Text>? }

const unreadable = "the answer can't be read"
const partly_unreadable = "some violations can't be read"

// Returns the body of the request for a check.
pub fn question(stow_plan: Plan, check: Check) -> Text {
  bay = stow_plan.bay(check.bay) else panic("a checklist only names the bays of its plan")
  other_bays: List<Bay>? = match check.kind {
    :stack_weight | :lashing => none
    // Dangerous goods have to be kept apart from those in other bays too.
    :segregation => dangerous_goods(stow_plan, outside: check.bay)
  }

  json.encode(Question { check: check.id, vessel: stow_plan.vessel, bay, other_bays })
}

// Returns the bays that have dangerous goods, with just those containers.
pub fn dangerous_goods(stow_plan: Plan, outside: Int? = none) -> List<Bay> {
  stow_plan.bays.filter_map(bay => {
    containers = bay.containers.filter(container => not container.hazard_classes.is_empty())
    if bay.number == outside or containers.is_empty() { return none }
    some(Bay { number: bay.number, containers })
  })
}

// Whether the body says that the check with this id passed, and finds no fault with it.
pub spec fn says_passed(body: [u8], id: Str) -> Bool {
  decode_answer(body) is some(answer)
    and answer.check == id
    and answer.verdict is :passed
    and decode_violations(body) is some(violations)
    and violations.size == 0
}

// Whether the body says that the check with this id failed, whatever its violations hold.
pub spec fn says_failed(body: [u8], id: Str) -> Bool {
  decode_answer(body) is some(answer) and answer.check == id and answer.verdict is :failed
}

// Reads the body of a 200 response to the question about the check with this id.
pub fn read_answer(body: [u8], id: Str) -> Outcome {
  claim (result is :passed) == says_passed(body, id)
  claim (result is :failed(_)) == says_failed(body, id)

  answer = decode_answer(body) else return :error(unreadable)
  if answer.check == id and answer.verdict is :failed { return :failed(failure_details(body)) }

  violations = decode_violations(body) else return :error(unreadable)
  if answer.check != id { return :error("the answer is for another check") }
  if violations.is_empty() { :passed } else { :error("the answer is a pass, but lists violations") }
}

// A service may add fields, but an answer that repeats its check or its verdict is refused.
fn decode_answer(body: [u8]) -> Answer? {
  json.decode_strict<Answer>(body, ignores_unknown_names: true) catch _ { none }
}

// Returns none unless the violations are a list of texts, null or left out.
fn decode_violations(body: [u8]) -> List<Text>? {
  listed = json.decode_strict<Listed>(body, ignores_unknown_names: true) catch _ { return none }
  some(listed.violations else [])
}

// Returns the texts among a failure's violations, and then a note if there's anything else.
fn failure_details(body: [u8]) -> List<Text> {
  var texts = List<Text>(), are_all_texts = true

  // The answer is known to be JSON, and nothing that's inside a violation may hide the others.
  lenient = json.Options { allow_duplicates: true, max_depth: 2, keep_deeper_raw: true }
  answer = json.parse_with(body, lenient) catch _ { return [partly_unreadable] }
  :object(members) = answer.root().value() else return [partly_unreadable]
  for member in members {
    if member.name != "violations" { continue }
    match member.value.value() {
      :null => {}
      :list(items) => for item in items {
        if item.as_text() is some(text) { texts.push(text) } else { are_all_texts = false }
      }
      else => are_all_texts = false
    }
  }

  // A service may list the same violations in another order next time.
  texts.sort()
  if not are_all_texts { texts.push(partly_unreadable) }
  texts
}
