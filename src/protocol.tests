import ./plan { Container }

fn three_bays() -> Plan {
  plain = Container { id: "A", row: 1, tier: 82, weight_kg: 9 }
  fuel = Container { ..plain, id: "B", hazard_classes: ["3"] }
  oxidizer = Container { ..plain, id: "C", row: 2, hazard_classes: ["5.1"] }
  bays: List<Bay> = [
    Bay { number: 2, containers: [fuel] },
    Bay { number: 6, containers: [plain, oxidizer] },
    Bay { number: 10, containers: [Container { ..plain, id: "D" }] },
  ]
  Plan { vessel: "Petrel", bays }
}

test "a weight or lashing question has just its own bay" {
  check = Check { id: "a", kind: each(:stack_weight, :lashing), bay: 10, needs: [] }
  expect question(three_bays(), check)
    == `{"check":"a","vessel":"Petrel","bay":{"number":10,"containers":[`
      + `{"id":"D","row":1,"tier":82,"weight_kg":9,"hazard_classes":[]}]}}`
}

test "a segregation question also has the dangerous goods in other bays" {
  expect question(three_bays(), Check { id: "a", kind: :segregation, bay: 2, needs: [] })
    == `{"check":"a","vessel":"Petrel","bay":{"number":2,"containers":[`
      + `{"id":"B","row":1,"tier":82,"weight_kg":9,"hazard_classes":["3"]}]},`
      + `"other_bays":[{"number":6,"containers":[`
      + `{"id":"C","row":2,"tier":82,"weight_kg":9,"hazard_classes":["5.1"]}]}]}`
}

test "a verdict is read, and its violations are sorted" {
  expect read_answer(`{"check": "a", "verdict": "passed", "took_ms": 4}`, "a") == :passed
  expect read_answer(`{"check": "a", "verdict": "failed"}`, "a") == :failed([])
  expect read_answer(`{"check": "a", "verdict": "failed", "violations": ["y", "x"]}`, "a")
    == :failed(["x", "y"])
}

test "unknown fields are ignored, even a misspelled violations" {
  field = each(`"violation": "too heavy"`, `"Violations": ["too heavy"]`)
  expect read_answer(`{"check": "a", "verdict": "passed", ` + field + "}", "a") == :passed
}

test "a failure that isn't UTF-8 is no answer" {
  body = concat([`{"check": "a", "verdict": "failed", "violations": ["5`, [0xb0], `"]}`])
  expect read_answer(body, "a") == :error("the answer can't be read")
}

test "a doubtful answer is an error, and not a pass" {
  body = each(
    "",
    `{}`,
    "<html>passed</html>",
    `{"check": "a"}`,
    `{"verdict": "passed"}`,
    `{"check": "a", "verdict": "passed"`,
    `{"check": "a", "verdict": "pending"}`,
    `{"check": "b", "verdict": "passed"}`,
    `{"check": "a", "verdict": "failed", "verdict": "passed"}`,
    `{"check": "a", "verdict": "passed", "violations": ["row 1 is too heavy"]}`,
  )
  expect read_answer(body, "a") is :error(_)
}

fn answer_with(verdict: Str, violations: Str, id: Str = "a") -> Text {
  `{"check": "` + id + `", "verdict": "` + verdict + `", "violations": ` + violations + "}"
}

// A value that's neither a text, a list of texts nor null. A strict reader refuses the last three.
fn each_odd_value() -> Text {
  each(
    "7",
    "false",
    `{}`,
    `[null]`,
    `[[]]`,
    `[["x"]]`,
    "1e99999",
    `{"row": 1, "row": 2}`,
    `{"row": "\ud83d"}`,
    "[".repeat(11_000) + "]".repeat(11_000),
  )
}

test "null or an empty list is the same as no violations" {
  nothing = each("null", "[]", "[ ]")
  expect read_answer(answer_with("passed", nothing), "a") == :passed
  expect read_answer(answer_with("failed", nothing), "a") == :failed([])
}

test "a failure keeps its texts, and ends with one note about everything else" {
  odd = each_odd_value()
  expect read_answer(answer_with("failed", odd), "a") == :failed(["some violations can't be read"])
  expect read_answer(answer_with("failed", `["z", ` + odd + `, null, "a"]`), "a")
    == :failed(["a", "z", "some violations can't be read"])
}

test "a failure's text is shown even if it was cut inside a character" {
  expect read_answer(answer_with("failed", `["row \ud83d"]`), "a") == :failed(["row \u{fffd}"])
}

test "repeating the violations hides no failure, and makes no pass" {
  twice = `["y"], "violations": ` + each("[]", "null")
  expect read_answer(answer_with("failed", twice), "a") == :failed(["y"])
  expect read_answer(answer_with("passed", twice), "a") == :error("the answer can't be read")
}

test "a pass with anything in its violations is an error" {
  odd = each(each_odd_value(), `""`, `["x", 7]`, `["\ud83d"]`)
  expect read_answer(answer_with("passed", odd), "a") == :error("the answer can't be read")
  expect read_answer(answer_with("passed", `[""]`), "a")
    == :error("the answer is a pass, but lists violations")
}

test "a failure doesn't count if it isn't JSON, repeats its verdict or is for another check" {
  body = each(
    answer_with("failed", each("[7,]", "[NaN]", "[7", "")),
    answer_with("failed", `[7], "verdict": "failed"`),
    answer_with("failed", "[7]", id: "b"),
  )
  expect read_answer(body, "a") == :error("the answer can't be read")
  expect read_answer(answer_with("failed", each("null", `["x"]`), id: "b"), "a")
    == :error("the answer is for another check")
}

// Each none stands for an item that isn't a text.
test "any list of violations gives the outcome that a simple model does" (items: List<Text?>) {
  written = items.map(item => if item is some(text) { json.quote(text) } else { `{"row": "1"}` })
  violations = "[{written.join(", ")}]"

  var expected = items.filter_map(item => item).sorted()
  if expected.size < items.size { expected.push("some violations can't be read") }
  expect read_answer(answer_with("failed", violations), "a") == :failed(expected)
  expect (read_answer(answer_with("passed", violations), "a") is :passed) == items.is_empty()
}
