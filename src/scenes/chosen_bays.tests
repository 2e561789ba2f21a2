// What --bay runs, reports and keeps.
import sim
import server/scenarios { CommandResult, Peers, move_clock, read_file, run_command }
import /src/main { with_checks }
import ./fake_services { Conduct, FakeServices, Scripted }
import ./report_model {
  FewSketches, lines_about_checks, model_is_behind, model_lines_about, model_status, script_of,
}
import ./steps { expect_run, keeping, start_for, stop, stow, stow_example }

with scenarios
with Peers = FakeServices {}

// The example's checks, in which lashing-02 needs a check in bay 6.
fn example_checks(weight_06: Conduct, goods_02: Conduct) -> List<Scripted> {
  [
    Scripted { id: "weight-02", kind: :stack_weight },
    Scripted { id: "weight-06", kind: :stack_weight, bay: 6, conduct: weight_06 },
    Scripted { id: "goods-02", kind: :segregation, conduct: goods_02 },
    Scripted { id: "lashing-06", bay: 6, needs: ["weight-06"] },
    Scripted { id: "lashing-02", needs: ["weight-02", "goods-02", "lashing-06"] },
  ]
}

test "with --bay, only that bay is asked about and reported" {
  with_checks(example_checks(:finds_fault, :finds_fault), () => {
    stow_example()
    stdout = """
      Stow plan checks for Petrel, bay 6

      failed       weight-06 (stack weight, bay 6)
      skipped      lashing-06 (lashing, bay 6)
                     root cause: weight-06 (failed)

      Not checked: segregation in bay 6
      Result: failed (1 failed, 1 skipped)

      """
    expect run_command("plan checks --bay 6") == CommandResult { exit_code: 1, stdout }
    expect Peers.asked == ["weight-06"]
  })
}

test "a chosen bay passes although another would fail" {
  with_checks(example_checks(:passes, :finds_fault), () => {
    stow_example()
    stdout = """
      Stow plan checks for Petrel, bay 6

      passed       weight-06 (stack weight, bay 6)
      passed       lashing-06 (lashing, bay 6)

      Not checked: segregation in bay 6
      Result: passed (2 passed)

      """
    expect run_command("plan checks --bay 6") == CommandResult { stdout }
    expect Peers.asked == ["weight-06", "lashing-06"]
  })
}

test "choosing every bay, in any order and with repeats, changes only the first line" {
  with_checks(example_checks(:finds_fault, :finds_fault), () => {
    stow_example()
    stdout = run_command("plan checks").stdout.replace("Petrel\n", "Petrel, bays 2, 6\n")
    expect run_command("plan checks --bay 6 --bay 2 --bay 6")
      == CommandResult { exit_code: 1, stdout }
  })
}

test "prerequisites in another bay are run first, but aren't listed or counted" {
  with_checks(example_checks(:passes, :passes), () => {
    stow_example()
    stdout = """
      Stow plan checks for Petrel, bay 2

      passed       weight-02 (stack weight, bay 2)
      passed       goods-02 (segregation, bay 2)
      passed       lashing-02 (lashing, bay 2)

      Not checked: segregation in bay 6
      Result: passed (3 passed)

      """
    expect run_command("plan checks --bay 2") == CommandResult { stdout }
    expect Peers.asked.size == 5
  })
}

test "a prerequisite that fails in another bay is a root cause, and the chosen bay doesn't pass" {
  with_checks(example_checks(:finds_fault, :passes), () => {
    stow_example()
    stdout = """
      Stow plan checks for Petrel, bay 2

      passed       weight-02 (stack weight, bay 2)
      passed       goods-02 (segregation, bay 2)
      skipped      lashing-02 (lashing, bay 2)
                     root cause: weight-06 (failed)

      Not checked: segregation in bay 6
      Result: inconclusive (2 passed, 1 skipped)

      """
    expect run_command("plan checks --bay 2") == CommandResult { exit_code: 3, stdout }
    expect Peers.take_asked() == ["goods-02", "weight-02", "weight-06"]
  })
}

test "with --bay, the calls, the report and the exit code match the model" (drawn: FewSketches) {
  script = script_of(drawn).map(check => Scripted { ..check, bay: Sim.below(4) })
  bays = [0, 1].map(_ => script[Sim.below(script.size)].bay)
  listed = script.filter(check => bays.has(check.bay))
  statuses = listed.map(check => model_status(script, check))
  due = script.filter(check => {
    is_needed = bays.has(check.bay) or listed.any(other => model_is_behind(script, other, check.id))
    is_needed and model_status(script, check) != "skipped"
  })

  with_checks(script, () => {
    stow([(0, []), (1, []), (2, []), (3, [])])
    finished = run_command("plan checks --attempts 1 --bay {bays[0]} --bay {bays[1]}")
    expect Peers.asked.sorted() == due.map(check => check.id)
    expect lines_about_checks(finished.stdout)
      == listed.flat_map(check => model_lines_about(script, check))

    has_passed = statuses.all(status => status == "passed")
    expect finished.exit_code == if has_passed { 0 } else if statuses.has("failed") { 1 } else { 3 }
  })
}

test "the chosen checks keep the full report's order, even where another bay's check set it" {
  script: List<Scripted> = [
    Scripted { id: "other", bay: 6, needs: ["b"] },
    Scripted { id: "a" },
    Scripted { id: "b", bay: 10 },
  ]
  with_checks(script, () => {
    stow([(2, []), (6, []), (10, [])])
    stdout = """
      Stow plan checks for Petrel, bays 2, 10

      passed       b (lashing, bay 10)
      passed       a (lashing, bay 2)

      Result: passed (2 passed)

      """
    expect run_command("plan checks --bay 10 --bay 2") == CommandResult { stdout }
  })
}

test "a signal during another bay's prerequisite leaves it as the root cause" {
  with_checks(example_checks(:hangs, :passes), () => {
    stow_example()
    stopped = stop(start_for(1s, "plan checks --bay 2"))
    expect stopped.stdout.contains("root cause: weight-06 (interrupted)\n")
    expect stopped.stdout.ends_with("Result: inconclusive (2 passed, 1 skipped)\n")
  })
}

test "verdicts that were kept a bay at a time serve a run on the whole ship" {
  script: List<Scripted> = [
    Scripted { id: "g2", kind: :segregation, conduct: :finds_fault },
    Scripted { id: "w6", kind: :stack_weight, bay: 6, conduct: :finds_fault },
  ]
  with_checks(script, () => {
    stow_example()
    first = expect_run(0, ["g2"], "{keeping} --bay 2")
    expect first.exit_code == 1
    expect first.stdout == """
      Stow plan checks for Petrel, bay 2

      failed       g2 (segregation, bay 2)

      Not checked: stack weight in bay 2
      Not checked: lashing in bays 2, 6
      Not checked: segregation in bay 6
      Result: failed (1 failed)

      """
    expect expect_run(0, ["w6"], "{keeping} --bay 6").exit_code == 1

    whole = expect_run(2, [])
    expect whole.exit_code == 1 and whole.stdout.ends_with("\nResult: failed (2 failed)\n")
  })
}

test "the whole ship's verdicts serve a bay and its prerequisites, and the others stay kept" {
  script = example_checks(:passes, :passes) + [Scripted { id: "lashing-10", bay: 10 }]
  with_checks(script, () => {
    stow_example()
    _ = expect_run(0, script.map(check => check.id))
    saved = read_file("kept.json")
    expect expect_run(2, [], "{keeping} --bay 6").exit_code == 0
    expect expect_run(5, [], "{keeping} --bay 2").exit_code == 0
    expect read_file("kept.json") == saved
  })
}

test "with --bay, another bay's verdict is forgotten only for its age" {
  with_checks([2, 6, 10].map(bay => Scripted { id: "l{bay}", bay }), () => {
    stow_example()
    _ = expect_run(0, ["l2"], "{keeping} --bay 2")
    move_clock(2h)
    _ = expect_run(0, ["l6"], "{keeping} --bay 6")
    _ = expect_run(0, ["l10"], "{keeping} --bay 10 --max-age 1h")
    _ = expect_run(2, ["l2"])
  })
}
