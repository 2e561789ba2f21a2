// A model of the report, and generated checks to try it on. It follows the spec's words, and calls
// none of the code.
import /src/checklist { Kind }
import ./fake_services { Conduct, Scripted }

// A generated check. `picks` choose its prerequisites among the earlier ones.
pub data Drawn { kind: Kind, picks: (u8?, u8?), trouble: Conduct?, delay_ms: u8 }
pub type FewDrawn = List<Drawn> where 1 <= it.size <= 8

pub fn script_of(drawn: [Drawn]) -> List<Scripted> {
  List.filled_by(drawn.size, index => {
    Drawn { kind, picks, trouble, delay_ms } = drawn[index]
    var needs = List<Text>()
    for pick in [picks.0, picks.1] {
      if index > 0 and pick is some(number) { needs.push("c{Int(number) % index}") }
    }

    Scripted { id: "c{index}", kind, needs, conduct: trouble else :passes, delay_ms }
  })
}

pub fn model_is_behind(script: [Scripted], check: Scripted, id: Str) -> Bool {
  script.any(
    other => check.needs.has(other.id) and (other.id == id or model_is_behind(script, other, id))
  )
}

// `late` has the ids of the checks whose answers would only come after a signal.
pub fn model_status(script: [Scripted], check: Scripted, late: [Text] = []) -> Text {
  if script.any(
    other => check.needs.has(other.id) and model_status(script, other, late) != "passed"
  ) {
    return "skipped"
  }

  if late.has(check.id) { return "interrupted" }

  match check.conduct {
    :passes => "passed"
    :finds_fault => "failed"
    :hangs => "timed out"
    :is_busy | :refuses => "no answer"
  }
}

// The report's lines for the checks and their root causes.
pub fn model_lines(script: [Scripted], late: [Text] = []) -> List<Text> {
  script.flat_map(check => model_lines_about(script, check, late))
}

pub fn model_lines_about(script: [Scripted], check: Scripted, late: [Text] = []) -> List<Text> {
  label = model_status(script, check, late).pad_end(13)
  kind = check.kind.name.replace("_", " ")
  var lines: List<Text> = ["{label}{check.id} ({kind}, bay {check.bay})"]
  for other in script {
    status = model_status(script, other, late)
    if status != "passed" and status != "skipped" and model_is_behind(script, check, other.id) {
      lines.push("root cause: {other.id} ({status})")
    }
  }

  lines
}

pub fn lines_about_checks(stdout: Str) -> List<Text> {
  lines = stdout.lines()[1..].filter(line => line.contains(" bay ") or line.contains("root cause"))
  lines.map(line => Text(line.trim()))
}

// When a check would end, with a free worker for each and a timeout of 3 s.
pub fn model_end_ms(script: [Scripted], check: Scripted) -> Int {
  needs = script.filter(other => check.needs.has(other.id))
  start_ms = needs.map(need => model_end_ms(script, need)).max() else 0
  start_ms + if check.conduct is :hangs { 3_000 } else { check.delay_ms }
}
