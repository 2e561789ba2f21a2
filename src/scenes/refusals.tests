// The runs that end with exit code 2.
import server/scenarios { Peers, main_host, run_command, write_file }
import /src/main { plan_json, with_checks, with_nothing_set_up }
import ./fake_services { FakeServices, Scripted }
import ./steps { keeping, stow, write_checks }

with scenarios
with Peers = FakeServices {}

fn all_files() -> Map<Text, List<u8>> { main_host().edit_disk(disk => disk.files) }

// A run that's refused says why, prints no report or counts, makes no call and changes no file.
fn expect_refused(command: Str, message: Str) {
  before = all_files()
  refused = run_command(command)
  expect refused.exit_code == 2 and refused.stdout == "" and refused.stderr.contains(message)
  expect not refused.stderr.contains("reused") and Peers.asked.is_empty()
  expect all_files() == before
}

test "bad input exits with 2 before any call" {
  (command, message) = each(
    ("missing checks", `can't use the plan: "missing": no such file or folder`),
    ("checks checks", "can't use the plan: "),
    ("plan cycle", "can't use the checks: prerequisites form a cycle: a needs a"),
    ("plan checks --parallel 0", "--parallel"),
    ("plan checks --parallel 257", "--parallel"),
    ("plan checks --attempts 0", "--attempts"),
    ("plan checks --timeout 0s", "--timeout"),
  )
  with_checks([Scripted { id: "a" }], () => {
    write_checks("cycle", [Scripted { id: "a", needs: ["a"] }])
    expect_refused(command, message)
  })
}

test "an empty list of checks, or a null for a list in either file, is refused" {
  (command, message) = each(
    ("plan no-checks", "no checks"),
    ("null-classes checks", "hazard_classes"),
    ("plan null-needs", "needs"),
  )
  with_checks([Scripted { id: "w2", kind: :stack_weight }], () => {
    stow([(2, [[]])])
    write_file("no-checks", `{"checks": []}`)
    write_file(
      "null-classes",
      `{"vessel": "Petrel", "bays": [{"number": 2, "containers": [{"id": "PTRU1000010", `
        + `"row": 1, "tier": 82, "weight_kg": 24000, "hazard_classes": null}]}]}`,
    )
    write_file(
      "null-needs",
      `{"checks": [{"id": "w2", "kind": "stack_weight", "bay": 2}, `
        + `{"id": "l2", "kind": "lashing", "bay": 2, "needs": null}]}`,
    )
    expect_refused(command, message)
  })
}

fn container_json(id: Str, more: Str = "") -> Text {
  `{"id": "` + id + `", "row": 1, "tier": 82, "weight_kg": 24000` + more + "}"
}

fn two_bay_json(in_2: Str, in_6: Str) -> Text {
  bay_2 = `{"number": 2, "containers": [` + in_2 + "]}"
  bay_6 = `{"number": 6, "containers": [` + in_6 + "]}"
  `{"vessel": "Petrel", "bays": [` + "{bay_2}, {bay_6}]}"
}

test "the files and options are refused before a missing address is" {
  (first, second) = (container_json("PTRU1000010"), container_json("PTRU1000031"))
  misspelled = container_json("PTRU1000010", `, "hazard_class": ["3"]`)
  w2 = Scripted { id: "w2", kind: :stack_weight }
  kept = `{"stowcheck_answers":{`
    + `"f90e90632f30740601e52e65a16cac4102a6da84a5c2f40eea2f65aee9bab329":`
    + `{"verdict":"passed","given_at":"2027-01-07T08:56:41.235340Z"},`
    + `"eb50ce89b76e2166dc361966d500678e0dd460d2519fb1ce0ea7339f2a97b4f9":`
    + `{"verdict":{"failed":["row 1 is too heavy"]},"given_at":"2027-01-07T08:56:41.235802Z"}}}`
  (command, message) = each(
    ("same-slot checks", "containers PTRU1000010 and PTRU1000031 are in the same slot"),
    ("twice checks --bay 2", "container PTRU1000010 is listed twice"),
    ("misspelled checks", "can't use the plan"),
    ("plan unknown-need", "check l2 needs w10, which isn't listed"),
    ("plan unknown-bay --bay 2", "check w10 is for bay 10, which isn't in the plan"),
    ("plan checks --timeout 0s", "--timeout"),
    ("plan checks --answers kept.json --max-age 0s", "WEIGHT_LASHING_URL isn't set"),
  )
  with_nothing_set_up(() => {
    write_file("plan", two_bay_json(first, second))
    write_file("same-slot", two_bay_json("{first}, {second}", ""))
    write_file("twice", two_bay_json(first, first))
    write_file("misspelled", two_bay_json(misspelled, second))
    write_checks("checks", [w2, Scripted { ..w2, id: "w6", bay: 6 }])
    write_checks("unknown-need", [w2, Scripted { id: "l2", needs: ["w2", "w10"] }])
    write_checks("unknown-bay", [w2, Scripted { ..w2, id: "w10", bay: 10 }])
    write_file("kept.json", kept)
    expect_refused(command, message)
  })
}

test "a run that's refused creates and changes no answers file" {
  cut_short =
    `{"stowcheck_answers":{"01":{"verdict":"passed","given_at":"2027-01-07T08:00:47.460085Z"}}`
  (command, before, message) = each(
    ("plan checks --answers plan", none, "can't use the answers"),
    (
      "plan checks --answers checks",
      none,
      "can't use the answers: the file is cut short, or isn't",
    ),
    ("plan checks --answers .", none, "can't use the answers"),
    ("{keeping} --max-age 0s", some("w2 passed\n"), "can't use the answers"),
    ("{keeping} --bay 2 --max-age 0s", some(`{}`), "can't use the answers"),
    ("{keeping} --bay 2", some(cut_short), "can't use the answers"),
    ("fraction checks --answers kept.json", none, "can't use the plan"),
    ("plan checks --max-age {each("1h", "24h")}", none, "--answers"),
    ("{keeping} --max-age=-1s", none, "--max-age"),
    ("checks checks --answers kept.json", some("w2 passed\n"), "can't use the plan"),
    ("plan no-checks --answers kept.json", some("w2 passed\n"), "no checks"),
    ("WEIGHT_LASHING_URL=x {keeping}", some("w2 passed\n"), "can't use the answers"),
    ("WEIGHT_LASHING_URL=x {keeping}", each(none, some("")), "WEIGHT_LASHING_URL"),
  )
  with_checks([Scripted { id: "w2", kind: :stack_weight }], () => {
    write_file("no-checks", `{"checks": []}`)
    write_file(
      "fraction",
      plan_json.replace("[]", `[{"id": "A", "row": 1, "tier": 82, "weight_kg": 24000.0}]`),
    )
    if before is some(text) { write_file("kept.json", text) }
    expect_refused(command, message)
  })
}

test "a wrong bay is refused after both files, and before the answers and the addresses" {
  (command, message) = each(
    ("plan checks --bay 9", "stowcheck: bay 9 isn't in the plan\n"),
    ("plan checks --bay 14 --bay 2 --bay 10", "stowcheck: bay 10 has no checks\n"),
    ("plan cycle --bay {each(2, 9)}", "prerequisites form a cycle"),
    ("plan checks --bay 9 --answers kept.json", "bay 9 isn't in the plan"),
    ("plan checks --bay 9 --answers new.json", "bay 9 isn't in the plan"),
    ("WEIGHT_LASHING_URL=x plan checks --bay 9", "bay 9 isn't in the plan"),
    ("plan checks --bay {each("-1", "2.5", "2,6", "two", "''", "")}", "--bay"),
  )
  w2 = Scripted { id: "w2", kind: :stack_weight }
  w6 = Scripted { id: "w6", kind: :stack_weight, bay: 6 }
  with_checks([w2, w6], () => {
    stow([(2, [[]]), (6, [[]]), (10, [[]])])
    l6 = Scripted { id: "l6", bay: 6, needs: ["w6"] }
    write_checks("cycle", [w2, Scripted { ..w6, needs: ["l6"] }, l6])
    write_file("kept.json", "w2 passed\n")
    expect_refused(command, message)
  })
}
