// These tests run the real main against two fake services, on a simulated network and clock.
// This file sets up the machine and tests the report. The files in scenes/ have a subject each.
import json
import server/scenarios { CommandResult, Peers, peer_address, run_command, start_command }
import ./scenes/fake_services { ChecksFile, Conduct, FakeServices, Scripted }
import ./scenes/steps { start_for, stop, stow }

with scenarios

with Peers = FakeServices {}

pub const plan_json = `{"vessel": "Petrel", "bays": [{"number": 2, "containers": []}]}`

// Runs the scene on a machine that has the files "plan" and "checks", and both addresses.
pub fn with_checks(script: List<Scripted>, scene: fn()) {
  variables: [Str] = [
    "WEIGHT_LASHING_URL={peer_address("weight")}",
    "DANGEROUS_GOODS_URL={peer_address("goods")}",
  ]
  Peers.follow(script)
  checks_json = json.encode(ChecksFile { checks: script })
  scenarios.run(
    main,
    autostart: false,
    settings: variables,
    files: [("plan", plan_json), ("checks", checks_json)],
    scene,
  )
}

// Runs the scene on a machine that has no files, and neither address.
pub fn with_nothing_set_up(scene: fn()) { scenarios.run(main, autostart: false, scene) }

test "a plan that passes every check exits with 0" {
  script: List<Scripted> = [
    Scripted { id: "rods", needs: ["weight", "apart"] },
    Scripted { id: "weight", kind: :stack_weight, delay_ms: 900 },
    Scripted { id: "apart", kind: :segregation },
  ]
  with_checks(script, () => {
    stdout = """
      Stow plan checks for Petrel

      passed       weight (stack weight, bay 2)
      passed       apart (segregation, bay 2)
      passed       rods (lashing, bay 2)

      Result: passed (3 passed)

      """
    expect run_command("plan checks") == CommandResult { stdout }
    expect Peers.asked.size == 3
  })
}

test "a failed check exits with 1, and one with no answer with 3" {
  (conduct, calls, code) =
    each((Conduct.finds_fault, 1, 1), (:hangs, 2, 3), (:is_busy, 2, 3), (:refuses, 1, 3))
  with_checks([Scripted { id: "a", conduct }, Scripted { id: "b", needs: ["a"] }], () => {
    expect run_command("plan checks --attempts 2").exit_code == code
    expect Peers.asked.size == calls
  })
}

fn answering(id: Str, conduct: Conduct, violations: Str) -> Scripted {
  Scripted { id, kind: :stack_weight, conduct, violations: json.Tree.read_json(violations) }
}

test "odd violations hide no failure and make no pass, and aren't asked for again" {
  script: List<Scripted> = [
    answering("a", :passes, "null"),
    answering("b", :finds_fault, "null"),
    answering("c", :finds_fault, `["tier 88", {"row": 1}, "row 2", 7]`),
    answering("d", :finds_fault, `"too heavy"`),
    answering("e", :passes, `[{"row": 1}]`),
    answering("f", :passes, `""`),
    Scripted { id: "g", needs: ["a", "c", "f"] },
  ]
  with_checks(script, () => {
    stow([(2, [[]])])
    stdout = """
      Stow plan checks for Petrel

      passed       a (stack weight, bay 2)
      failed       b (stack weight, bay 2)
      failed       c (stack weight, bay 2)
                     row 2
                     tier 88
                     some violations can't be read
      failed       d (stack weight, bay 2)
                     some violations can't be read
      no answer    e (stack weight, bay 2)
                     the answer can't be read
      no answer    f (stack weight, bay 2)
                     the answer can't be read
      skipped      g (lashing, bay 2)
                     root cause: c (failed)
                     root cause: f (no answer)

      Result: failed (1 passed, 3 failed, 2 no answer, 1 skipped)

      """
    expect run_command("plan checks") == CommandResult { exit_code: 1, stdout }
    expect Peers.asked.sorted() == ["a", "b", "c", "d", "e", "f"]
  })
}

test "a report that can't be written exits with 4" {
  with_checks([Scripted { id: "a" }], () => {
    process = start_command("plan checks")
    process.close_output()
    expect process.wait_for_exit(1m) == 4
  })
}

test "the report names the bays that lack a check, and the plan still passes" {
  script: List<Scripted> = [
    Scripted { id: "w2", kind: :stack_weight },
    Scripted { id: "g6", kind: :segregation, bay: 6 },
  ]
  with_checks(script, () => {
    stow([(14, [["3"]]), (2, [[]]), (10, []), (6, [["8"]])])
    stdout = """
      Stow plan checks for Petrel

      passed       w2 (stack weight, bay 2)
      passed       g6 (segregation, bay 6)

      Not checked: stack weight in bays 6, 14
      Not checked: lashing in bays 2, 6, 14
      Not checked: segregation in bay 14
      Result: passed (2 passed)

      """
    expect run_command("plan checks") == CommandResult { stdout }
  })
}

test "an interrupted run names them too, and any check covers its bay, whatever its outcome" {
  script: List<Scripted> = [
    Scripted { id: "w2", kind: :stack_weight, conduct: :hangs },
    Scripted { id: "l2", needs: ["w2"] },
    Scripted { id: "w6", kind: :stack_weight, bay: 6, conduct: :finds_fault },
    Scripted { id: "l6", bay: 6, conduct: :refuses },
  ]
  with_checks(script, () => {
    stow([(2, [[]]), (6, [[], ["5.1"]])])
    stopped = stop(start_for(1s, "plan checks"))
    expect stopped.stdout.ends_with(
      "\n\nNot checked: segregation in bay 6\n"
        + "Result: failed (1 failed, 1 no answer, 1 interrupted, 1 skipped)\n"
    )
  })
}
