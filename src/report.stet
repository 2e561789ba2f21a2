// The report on a run. It's made from the outcomes alone, and has no times or counts of attempts.
import printf
import ./causes
import ./checklist { Checklist }
import ./outcome { Outcome }

table Status  | label: Str {
  passed      | "passed"
  failed      | "failed"
  timed_out   | "timed out"
  no_answer   | "no answer"
  interrupted | "interrupted"
  skipped     | "skipped"
}

const label_width = 13

// A check that's unfinished, though nothing held it back, was stopped by an interrupt.
table status_of(ending: Outcome, has_causes: Bool) -> Status {
  _                         | true  => :skipped
  :passed                   | false => :passed
  :failed(_)                | false => :failed
  :timed_out                | false => :timed_out
  :unavailable or :error(_) | false => :no_answer
  :unfinished               | false => :interrupted
}

pub type Verdict = passed | failed | inconclusive

// What the outcomes say about the plan as a whole.
pub fn verdict(outcomes: [Outcome]) -> Verdict {
  claim (result is :passed) == every ending in outcomes { ending is :passed }
  claim (result is :failed) == any ending in outcomes { ending is :failed(_) }

  if outcomes.any(ending => ending is :failed(_)) { return :failed }
  if outcomes.all(ending => ending is :passed) { :passed } else { :inconclusive }
}

pub fn render(vessel: Str, list: Checklist, outcomes: [Outcome]) -> Text {
  roots = causes.root_causes(list, outcomes)
  statuses =
    List.filled_by(outcomes.size, index => status_of(outcomes[index], not roots[index].is_empty()))
  indent = " ".repeat(label_width + 2)

  var text = "Stow plan checks for {vessel}\n\n"
  for index, check in list.checks {
    label = statuses[index].label.pad_end(label_width)
    text.add("{label}{check.id} ({check.kind.label}, bay {check.bay})\n")
    for detail in details(outcomes[index]) {
      text.add("{indent}{printf.replace_control_chars(detail)}\n")
    }

    for root in roots[index] {
      text.add("{indent}root cause: {list.checks[root].id} ({statuses[root].label})\n")
    }
  }

  text.add("\nResult: {verdict(outcomes).name} ({tally(statuses)})\n")
  text
}

fn details(ending: Outcome) -> List<Text> {
  match ending {
    :failed(violations) => violations
    :unavailable => ["the service is unavailable"]
    :error(message) => [message]
    :passed | :timed_out | :unfinished => []
  }
}

// Returns a text such as "3 passed, 1 skipped".
fn tally(statuses: [Status]) -> Text {
  var parts = List<Text>()
  for status in Status.all {
    count = statuses.count(other => other == status)
    if count > 0 { parts.push("{count} {status.label}") }
  }

  parts.join(", ")
}
