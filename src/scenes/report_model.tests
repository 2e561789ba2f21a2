// A model of the report, and generated checks to try it on. It follows the spec's words, and calls
// none of the code.
import /src/checklist { Check }
import /src/helpers { Sketch, sketched_checklist }
import /src/outcome { Outcome }
import ./fake_services { Conduct, Scripted }

// Generated checks, each with its service's delay in milliseconds.
pub type FewSketches = List<(Sketch, u8)> where 1 <= it.size <= 8

table conduct_for(ending: Outcome) -> Conduct {
  :passed                   => :passes
  :failed(_)                => :finds_fault
  :timed_out or :unfinished => :hangs
  :unavailable              => :is_busy
  :error(_)                 => :refuses
}

pub fn script_of(drawn: FewSketches) -> List<Scripted> {
  checks = sketched_checklist(drawn.map(((sketch, _)) => sketch)).checks
  List.filled_by(checks.size, index => {
    (sketch, delay_ms) = drawn[index]
    Check { id, kind, bay, needs } = checks[index]
    need_ids = needs.map(need => Text(checks[need].id))
    Scripted { id, kind, bay, needs: need_ids, conduct: conduct_for(sketch.outcome()), delay_ms }
  })
}

pub fn model_is_behind(script: [Scripted], check: Scripted, id: Str) -> Bool {
  script.any(
    other => check.needs.has(other.id) and (other.id == id or model_is_behind(script, other, id))
  )
}

// `late` has the ids of the checks whose answers would only come after a signal.
pub fn model_status(script: [Scripted], check: Scripted, late: [Text] = []) -> Text {
  if script.any(
    other => check.needs.has(other.id) and model_status(script, other, late) != "passed"
  ) {
    return "skipped"
  }

  if late.has(check.id) { return "interrupted" }

  match check.conduct {
    :passes => "passed"
    :finds_fault => "failed"
    :hangs => "timed out"
    :is_busy | :refuses => "no answer"
  }
}

// The report's lines for the checks and their root causes.
pub fn model_lines(script: [Scripted], late: [Text] = []) -> List<Text> {
  script.flat_map(check => model_lines_about(script, check, late))
}

pub fn model_lines_about(script: [Scripted], check: Scripted, late: [Text] = []) -> List<Text> {
  label = model_status(script, check, late).pad_end(13)
  kind = check.kind.name.replace("_", " ")
  var lines: List<Text> = ["{label}{check.id} ({kind}, bay {check.bay})"]
  for other in script {
    status = model_status(script, other, late)
    if status != "passed" and status != "skipped" and model_is_behind(script, check, other.id) {
      lines.push("root cause: {other.id} ({status})")
    }
  }

  lines
}

pub fn lines_about_checks(stdout: Str) -> List<Text> {
  lines = stdout.lines()[1..].filter(line => line.contains(" bay ") or line.contains("root cause"))
  lines.map(line => Text(line.trim()))
}

// When a check would end, with a free worker for each and a timeout of 3 s.
pub fn model_end_ms(script: [Scripted], check: Scripted) -> Int {
  needs = script.filter(other => check.needs.has(other.id))
  start_ms = needs.map(need => model_end_ms(script, need)).max() else 0
  start_ms + if check.conduct is :hangs { 3_000 } else { check.delay_ms }
}
