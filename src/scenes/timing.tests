// How many checks run at once, their time limits, and what slow or faulty services change.
import sim
import server/scenarios { Peers, run_command, set_peer, wait }
import /src/checklist { Kind }
import /src/main { with_checks }
import ./fake_services { FakeServices, Scripted }
import ./report_model { FewSketches, lines_about_checks, model_lines, model_status, script_of }
import ./steps { start_for, stop, stow }

with scenarios
with Peers = FakeServices {}

test "as many checks run at once as --parallel allows" {
  script = List.filled_by(7, index => Scripted { id: "c{index}", delay_ms: 2_000 })
  with_checks(script, () => {
    process = start_for(1s, "plan checks --parallel 3")
    expect Peers.asked.size == 3
    wait(2s)
    expect Peers.asked.size == 6
    expect process.wait_for_exit(4s) == 0
  })
}

test "by default, 8 checks run at once for each service" {
  script = List.filled_by(18, index => Scripted {
    id: "c{index}",
    kind: if index < 9 { :lashing } else { :segregation },
    delay_ms: 2_000,
  })

  with_checks(script, () => {
    process = start_for(1s, "plan checks")
    expect Peers.asked.size == 16 and Peers.asked_at(:segregation).size == 8
    expect process.wait_for_exit(4s) == 0
  })
}

test "a service that hangs takes none of the other one's places" {
  hung = ["g1", "g2", "g3"].map(id => Scripted { id, kind: :segregation, conduct: :hangs })
  healthy = ["w1", "w2", "w3"].map(id => Scripted { id, kind: :stack_weight, delay_ms: 100 })
  with_checks(hung + healthy + [Scripted { id: "l1", needs: ["w3"], delay_ms: 100 }], () => {
    stow([(2, [[]])])
    stopped = stop(start_for(2s, "plan checks --parallel 2"))
    expect Peers.asked.sorted() == ["g1", "g2", "l1", "w1", "w2", "w3"]

    // A third call is sent only when one of the first two has been answered.
    weighed = Peers.asked_at(:stack_weight)
    expect weighed[2] - weighed[0] >= 100ms
    for id in ["g1", "g2", "g3"] { expect stopped.stdout.contains("interrupted  {id} ") }

    expect stopped.stdout.ends_with("\n\nResult: inconclusive (4 passed, 3 interrupted)\n")
  })
}

test "a check keeps its place while it waits to be tried again" {
  (kind, sharing, apart) = each(
    (Kind.stack_weight, Kind.lashing, Kind.segregation),
    (:segregation, :segregation, :lashing),
  )
  script: List<Scripted> = [
    Scripted { id: "retrying", kind, conduct: :is_busy },
    Scripted { id: "queued", kind: sharing },
    Scripted { id: "apart", kind: apart },
  ]
  with_checks(script, () => {
    expect run_command("plan checks --parallel 1").exit_code == 3
    expect Peers.asked[..2].has("apart")
    expect Peers.asked[2..] == ["retrying", "retrying", "queued"]
  })
}

test "by default, a check gets 3 attempts of 10 s each" {
  (delay_ms, calls, code) = each((9_800, 1, 0), (10_200, 3, 3))
  with_checks([Scripted { id: "a", delay_ms }], () => {
    expect run_command("plan checks").exit_code == code
    expect Peers.asked.size == calls
  })
}

test "a slow check holds up only those that need it" {
  script: List<Scripted> = [
    Scripted { id: "slow", delay_ms: 5_000 },
    Scripted { id: "after-slow", needs: ["slow"] },
    Scripted { id: "quick" },
    Scripted { id: "after-quick", needs: ["quick"] },
  ]
  with_checks(script, () => {
    process = start_for(1s, "plan checks")
    expect Peers.asked.sorted() == ["after-quick", "quick", "slow"]
    expect process.wait_for_exit(5s) == 0
    expect run_command("plan checks --timeout 4s").stdout.contains("root cause: slow (timed out)")
  })
}

test "a service that's down doesn't stop the other one's checks" {
  with_checks([Scripted { id: "apart", kind: :segregation }, Scripted { id: "rods" }], () => {
    set_peer("goods", each(:down, :drop))
    finished = run_command("plan checks --parallel 1")
    expect finished.stdout.ends_with("Result: inconclusive (1 passed, 1 no answer)\n")
    expect finished.stderr.contains("stowcheck: apart: attempt 3 of 3: ")
  })
}

test "the report is the same whether the failure or the timeout comes first" {
  // The timeout is final after about 3 s. The failure comes at once, or after about 5 s.
  delay_ms = each(0, 2_500)
  script: List<Scripted> = [
    Scripted { id: "first", delay_ms },
    Scripted { id: "weight", needs: ["first"], conduct: :finds_fault, delay_ms },
    Scripted { id: "apart", kind: :segregation, conduct: :hangs },
    Scripted { id: "rods", needs: ["apart", "weight"] },
    Scripted { id: "last", needs: ["rods"] },
  ]
  with_checks(script, () => {
    expect run_command("plan checks --timeout 3s --attempts 1").stdout == """
      Stow plan checks for Petrel

      passed       first (lashing, bay 2)
      failed       weight (lashing, bay 2)
      timed out    apart (segregation, bay 2)
      skipped      rods (lashing, bay 2)
                     root cause: weight (failed)
                     root cause: apart (timed out)
      skipped      last (lashing, bay 2)
                     root cause: weight (failed)
                     root cause: apart (timed out)

      Result: failed (1 passed, 1 failed, 1 timed out, 2 skipped)

      """
  })
}

test "the report matches a simple model, whatever the delays and the number of workers" (
  drawn: FewSketches,
) {
  script = script_of(drawn)
  with_checks(script, () => {
    finished = run_command("plan checks --attempts 1 --parallel {1 + Sim.below(4)}")
    expect lines_about_checks(finished.stdout) == model_lines(script)

    due = script.filter(check => model_status(script, check) != "skipped")
    expect Peers.asked.sorted() == due.map(check => check.id)
  })
}

test "whatever fails, only a check that its service passed is reported as passed" {
  script: List<Scripted> = [
    Scripted { id: "weight", kind: :stack_weight },
    Scripted { id: "apart", kind: :segregation },
    Scripted { id: "rods", needs: ["weight", "apart"], conduct: :finds_fault },
    Scripted { id: "last", needs: ["rods"] },
  ]
  with_checks(script, () => {
    finished = simulate(() => run_command("plan checks --attempts 2"))
    expect finished.exit_code != 0
    for check in script {
      if finished.stdout.contains("passed       {check.id}") {
        expect Peers.passed_at.has(check.id)
      }
    }

    expect run_command("plan checks").stdout.ends_with("(2 passed, 1 failed, 1 skipped)\n")
  })
}
