import ./helpers

// Makes checks c0, c1 and so on. Each is given as its bay and its prerequisites.
fn checks_in(rows: [(Size, List<Size>)]) -> Checklist {
  checks = List.filled_by(rows.size, index => Check {
    id: "c{index}",
    kind: :lashing,
    bay: rows[index].0,
    needs: rows[index].1,
  })

  Checklist { checks }
}

// Bays 2 and 6 have checks, and bay 10 has none.
fn choose(numbers: [Int]) -> Choice {
  bays = [10, 2, 6].map(number => plan.Bay { number, containers: [] })
  Choice(numbers, Plan { vessel: "Petrel", bays }, checks_in([(6, []), (2, [])]))
}

test "order and repeats don't matter" {
  expect choose([6, 2, 6]).bays == Set.of([2, 6])
  expect choose([]).bays.is_empty()
}

test "the lowest bay that's wrong is named, whatever is wrong with it" {
  expect choose([9]) fails ChoiceError.not_in_plan(9)
  expect choose([14, 2, 10]) fails ChoiceError.no_checks(10)
  expect choose([10, 9, 6]) fails ChoiceError.not_in_plan(9)
}

expect "{ChoiceError.not_in_plan(9)}" == "bay 9 isn't in the plan"
expect "{ChoiceError.no_checks(10)}" == "bay 10 has no checks"

// Each check that a run about these bays takes, as "ID: NEED NEED".
fn narrowed(whole: Checklist, bays: [Int]) -> List<Text> {
  checks = Choice { bays: Set.of(bays) }.narrow(whole).checks
  checks.map(check => "{check.id}: {check.needs.map(need => checks[need].id).join(" ")}")
}

test "a run takes the chosen bays' checks and their prerequisites, at any distance" {
  whole = checks_in([(14, []), (10, []), (2, []), (6, [1]), (6, []), (2, [3, 2]), (6, [5, 0])])
  expect narrowed(whole, [10]) == ["c1: "]
  expect narrowed(whole, [14, 10]) == ["c0: ", "c1: "]
  expect narrowed(whole, [2]) == ["c1: ", "c2: ", "c3: c1", "c5: c3 c2"]
  expect Choice { bays: Set.of([6]) }.narrow(whole) == whole
}

test "with no bay chosen, a run takes every check" (sketches: List<helpers.Sketch>) {
  whole = helpers.sketched_checklist(sketches)
  expect Choice {}.narrow(whole) == whole
}
