// What the two services are asked, and what their answers mean.
import json { Json }
import ./checklist { Check }
import ./outcome { Outcome }
import ./plan { Bay, Plan }

data Question is Json { check: Text, vessel: Text, bay: Bay, other_bays: List<Bay>? }

type Verdict = passed | failed
data Answer is Json { check: Text, verdict: Verdict, violations: List<Text> = [] }

// Returns the body of the request for a check.
pub fn question(stow_plan: Plan, check: Check) -> Text {
  bay = stow_plan.bay(check.bay) else panic("a checklist only names the bays of its plan")
  other_bays: List<Bay>? = match check.kind {
    :stack_weight | :lashing => none
    // Dangerous goods have to be kept apart from those in other bays too.
    :segregation => dangerous_goods_outside(stow_plan, check.bay)
  }

  json.encode(Question { check: check.id, vessel: stow_plan.vessel, bay, other_bays })
}

fn dangerous_goods_outside(stow_plan: Plan, number: Int) -> List<Bay> {
  stow_plan.bays.filter_map(bay => {
    containers = bay.containers.filter(container => not container.hazard_classes.is_empty())
    if bay.number == number or containers.is_empty() { return none }
    some(Bay { number: bay.number, containers })
  })
}

// Whether the body says that the check with this id passed, and finds no fault with it.
pub spec fn says_passed(body: [u8], id: Str) -> Bool {
  decode_answer(body) is some(answer)
    and answer.check == id
    and answer.verdict is :passed
    and answer.violations.size == 0
}

// Whether the body says that the check with this id failed.
pub spec fn says_failed(body: [u8], id: Str) -> Bool {
  decode_answer(body) is some(answer) and answer.check == id and answer.verdict is :failed
}

// Reads the body of a 200 response to the question about the check with this id.
pub fn read_answer(body: [u8], id: Str) -> Outcome {
  claim (result is :passed) == says_passed(body, id)
  claim (result is :failed(_)) == says_failed(body, id)

  answer = decode_answer(body) else return :error("the answer can't be read")
  if answer.check != id { return :error("the answer is for another check") }

  match answer.verdict {
    :passed if answer.violations.is_empty() => :passed
    :passed => :error("the answer is a pass, but lists violations")
    // A service may list the same violations in another order next time.
    :failed => :failed(answer.violations.sorted())
  }
}

// A service may add fields, but an answer that repeats one, such as its verdict, is refused.
fn decode_answer(body: [u8]) -> Answer? {
  json.decode_strict<Answer>(body, ignores_unknown_names: true) catch _ { none }
}
