// The report on a run. It shows only the outcomes, and has no times or counts of attempts.
import printf
import ./causes { is_possible, is_ready }
import ./checklist { Checklist, Kind }
import ./choice { Choice }
import ./coverage { unchecked_bays }
import ./outcome { Outcome }
import ./plan { Plan }

table Status  | label: Str {
  passed      | "passed"
  failed      | "failed"
  timed_out   | "timed out"
  no_answer   | "no answer"
  interrupted | "interrupted"
  skipped     | "skipped"
}

const label_width = 13
const indent: Text = " ".repeat(label_width + 2)

// A check that's unfinished, though nothing held it back, was stopped by an interrupt.
table status_of(ending: Outcome, has_causes: Bool) -> Status {
  _                         | true  => :skipped
  :passed                   | false => :passed
  :failed(_)                | false => :failed
  :timed_out                | false => :timed_out
  :unavailable or :error(_) | false => :no_answer
  :unfinished               | false => :interrupted
}

// Whether the status is the truth about a check that ended this way.
spec fn is_true_of(status: Status, ending: Outcome, could_be_sent: Bool) -> Bool {
  (status is :passed) == (ending is :passed)
    and (status is :failed) == (ending is :failed(_))
    and (status is :timed_out) == (ending is :timed_out)
    and (status is :no_answer) == (ending is :unavailable | :error(_))
    and (status is :interrupted) == (ending is :unfinished and could_be_sent)
    and (status is :skipped) == not could_be_sent
}

// What the report says about a check. `roots` has the index of each root cause.
data Finding { status: Status, roots: List<Size> }

fn findings_of(list: Checklist, outcomes: [Outcome]) -> List<Finding> {
  proved require is_possible(list, outcomes)
  claim result.size == outcomes.size
  claim every index, finding in result {
    is_true_of(finding.status, outcomes[index], is_ready(list, outcomes, index))
  }

  claim result.map(finding => finding.roots) == causes.root_causes(list, outcomes)

  // The planner is never left without a reason for a skip, or sent to another skip or to a pass.
  claim every finding in result {
    (finding.status is :skipped) == (finding.roots.size > 0) and every root in finding.roots {
      root < result.size and result[root].status is not (:passed | :skipped)
    }
  }

  var findings = List<Finding>()
  for index, roots in take causes.root_causes(list, outcomes) {
    findings.push(Finding { status: status_of(outcomes[index], not roots.is_empty()), roots })
  }

  findings
}

pub type Conclusion = passed | failed | inconclusive

// What the outcomes say about the chosen bays as a whole.
pub fn conclusion(chosen: Choice, list: Checklist, outcomes: [Outcome]) -> Conclusion {
  proved require outcomes.size == list.checks.size
  claim (result is :passed) == every index, check in list.checks {
    if chosen.covers(check) { outcomes[index] is :passed }
  }

  claim (result is :failed)
    == any index, check in list.checks { chosen.covers(check) and outcomes[index] is :failed(_) }

  listed = chosen.covered(list)
  if listed.any(index => outcomes[index] is :failed(_)) { return :failed }
  if listed.all(index => outcomes[index] is :passed) { :passed } else { :inconclusive }
}

// The word that the report owes a check. It's kept apart from `Status`, whose labels it checks.
spec fn true_label(list: Checklist, outcomes: [Outcome], index: Int) -> [u8] {
  if not is_ready(list, outcomes, index) { return "skipped" }
  match outcomes.get(index) else :unfinished {
    :passed => "passed"
    :failed(_) => "failed"
    :timed_out => "timed out"
    :unavailable | :error(_) => "no answer"
    :unfinished => "interrupted"
  }
}

// The lines that the report owes a check: its status and name, any details, and its root causes.
spec fn true_lines(list: Checklist, outcomes: [Outcome], index: Size, roots: [Size]) -> [u8] {
  check = list.checks.get(index) else return []
  true_label(list, outcomes, index).pad_end(label_width, ' ')
    + "{check.id} ({check.kind.label}, bay {check.bay})\n"
    + detail_lines(outcomes.get(index) else :unfinished)
    + roots.flat_map(root => true_cause_line(list, outcomes, root))
}

spec fn true_cause_line(list: Checklist, outcomes: [Outcome], root: Size) -> [u8] {
  check = list.checks.get(root) else return []
  "{indent}root cause: {check.id} (" + true_label(list, outcomes, root) + ")\n"
}

// `whole` has all of the planner's checks, and `list` those that were run. One that was only run as
// a prerequisite isn't listed or counted, though it may be named as a root cause.
pub fn render(
  stow_plan: Plan,
  whole: Checklist,
  chosen: Choice,
  list: Checklist,
  outcomes: [Outcome],
) -> Text uses nothing {
  proved require is_possible(list, outcomes)

  spec roots = causes.root_causes(list, outcomes)
  spec body =
    chosen.covered(list).flat_map(index => true_lines(list, outcomes, index, roots[index]))
  spec counts = tally(findings_of(list, outcomes), chosen.covered(list))
  claim result
    == "Stow plan checks for {stow_plan.vessel}{chosen_bays(chosen)}\n\n"
      + body
      + "\n{unchecked_lines(stow_plan, whole)}"
      + "Result: {conclusion(chosen, list, outcomes).name} ({counts})\n"

  findings = findings_of(list, outcomes)
  listed = chosen.covered(list)
  var text = "Stow plan checks for {stow_plan.vessel}{chosen_bays(chosen)}\n\n"
  for index in listed { text.add(lines_about(list, outcomes, findings, index)) }

  text.add("\n{unchecked_lines(stow_plan, whole)}")
  text.add("Result: {conclusion(chosen, list, outcomes).name} ({tally(findings, listed)})\n")
  text
}

// Returns the end of the first line, such as ", bays 2, 6", or nothing for the whole ship.
fn chosen_bays(chosen: Choice) -> Text {
  claim result.is_empty() == chosen.bays.is_empty()

  if chosen.bays.is_empty() { "" } else { ", {bay_names(chosen.bays.keys().sorted())}" }
}

fn lines_about(list: Checklist, outcomes: [Outcome], findings: [Finding], index: Size) -> Text {
  proved require is_possible(list, outcomes)
    and findings == findings_of(list, outcomes)
    and index < outcomes.size
  claim result == true_lines(list, outcomes, index, findings[index].roots)

  check = list.checks[index]
  label = findings[index].status.label.pad_end(label_width)
  var text = "{label}{check.id} ({check.kind.label}, bay {check.bay})\n"
  text.add(detail_lines(outcomes[index]))
  for root in findings[index].roots {
    text.add("{indent}root cause: {list.checks[root].id} ({findings[root].status.label})\n")
  }

  text
}

fn detail_lines(ending: Outcome) -> Text {
  details(ending).map(detail => "{indent}{printf.replace_control_chars(detail)}\n").join("")
}

fn details(ending: Outcome) -> List<Text> {
  match ending {
    :failed(lines) => lines
    :unavailable => ["the service is unavailable"]
    :error(message) => [message]
    :passed | :timed_out | :unfinished => []
  }
}

fn unchecked_lines(stow_plan: Plan, list: Checklist) -> Text {
  claim result
    == unchecked_line(:stack_weight, unchecked_bays(stow_plan, list, :stack_weight))
      + unchecked_line(:lashing, unchecked_bays(stow_plan, list, :lashing))
      + unchecked_line(:segregation, unchecked_bays(stow_plan, list, :segregation))

  var text = ""
  for kind in Kind.all {
    text.add(unchecked_line(kind, unchecked_bays(stow_plan, list, kind)))
  }

  text
}

// Returns a line such as "Not checked: lashing in bays 6, 10", or nothing if there are no bays.
fn unchecked_line(kind: Kind, bays: [Int]) -> Text {
  claim result.is_empty() == bays.is_empty()

  if bays.is_empty() { return "" }
  "Not checked: {kind.label} in {bay_names(bays)}\n"
}

// Returns a text such as "bay 6" or "bays 6, 10".
fn bay_names(bays: [Int]) -> Text {
  noun = if bays.size == 1 { "bay" } else { "bays" }
  "{noun} {bays.map(number => "{number}").join(", ")}"
}

// Counts the findings with these indexes, in a text such as "3 passed, 1 skipped".
fn tally(findings: [Finding], listed: [Size]) -> Text {
  var parts = List<Text>()
  for status in Status.all {
    count = listed.count(index => findings[index].status == status)
    if count > 0 { parts.push("{count} {status.label}") }
  }

  parts.join(", ")
}
