import ./helpers { Sketch, checklist_of, outcomes_in_turn, sketched_checklist }

test "causes are traced through the skips in between, which aren't named" {
  list = checklist_of([[], [], [0], [2], [3, 1]])
  outcomes: List<Outcome> = [:failed([]), :timed_out, :unfinished, :unfinished, :unfinished]
  expect root_causes(list, outcomes) == [[], [], [0], [0], [0, 1]]
}

test "a cause that's reached by several paths is named once" {
  list = checklist_of([[], [0], [0, 0], [1, 2, 0]])
  outcomes: List<Outcome> = [:unavailable, :unfinished, :unfinished, :unfinished]
  expect root_causes(list, outcomes) == [[], [0], [0], [0]]
}

test "a failure that a check doesn't depend on isn't blamed" {
  list = checklist_of([[], [], [], [1, 2]])
  outcomes: List<Outcome> = [:failed([]), :passed, :timed_out, :unfinished]
  expect root_causes(list, outcomes) == [[], [], [], [2]]
}

test "just the checks that couldn't be sent have causes" (sketches: List<Sketch>) {
  list = sketched_checklist(sketches)
  outcomes = outcomes_in_turn(sketches)
  for index, causes in root_causes(list, outcomes) {
    expect causes.is_empty() == list.checks[index].needs.all(need => outcomes[need] is :passed)
  }
}
