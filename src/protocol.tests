import ./plan { Container }

fn three_bays() -> Plan {
  plain = Container { id: "A", row: 1, tier: 82, weight_kg: 9 }
  fuel = Container { ..plain, id: "B", hazard_classes: ["3"] }
  oxidizer = Container { ..plain, id: "C", row: 2, hazard_classes: ["5.1"] }
  bays: List<Bay> = [
    Bay { number: 2, containers: [fuel] },
    Bay { number: 6, containers: [plain, oxidizer] },
    Bay { number: 10, containers: [Container { ..plain, id: "D" }] },
  ]
  Plan { vessel: "Petrel", bays }
}

test "a weight or lashing question has just its own bay" {
  check = Check { id: "a", kind: each(:stack_weight, :lashing), bay: 10, needs: [] }
  expect question(three_bays(), check)
    == `{"check":"a","vessel":"Petrel","bay":{"number":10,"containers":[`
      + `{"id":"D","row":1,"tier":82,"weight_kg":9,"hazard_classes":[]}]}}`
}

test "a segregation question also has the dangerous goods in other bays" {
  expect question(three_bays(), Check { id: "a", kind: :segregation, bay: 2, needs: [] })
    == `{"check":"a","vessel":"Petrel","bay":{"number":2,"containers":[`
      + `{"id":"B","row":1,"tier":82,"weight_kg":9,"hazard_classes":["3"]}]},`
      + `"other_bays":[{"number":6,"containers":[`
      + `{"id":"C","row":2,"tier":82,"weight_kg":9,"hazard_classes":["5.1"]}]}]}`
}

test "a verdict is read, and its violations are sorted" {
  expect read_answer(`{"check": "a", "verdict": "passed", "took_ms": 4}`, "a") == :passed
  expect read_answer(`{"check": "a", "verdict": "failed"}`, "a") == :failed([])
  expect read_answer(`{"check": "a", "verdict": "failed", "violations": ["y", "x"]}`, "a")
    == :failed(["x", "y"])
}

test "a doubtful answer is an error, and not a pass" {
  body = each(
    "",
    `{}`,
    "<html>passed</html>",
    `{"check": "a"}`,
    `{"verdict": "passed"}`,
    `{"check": "a", "verdict": "passed"`,
    `{"check": "a", "verdict": "pending"}`,
    `{"check": "b", "verdict": "passed"}`,
    `{"check": "a", "verdict": "failed", "verdict": "passed"}`,
    `{"check": "a", "verdict": "passed", "violations": ["row 1 is too heavy"]}`,
  )
  expect read_answer(body, "a") is :error(_)
}
