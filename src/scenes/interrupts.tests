// What a signal does to the calls and the report.
import sim
import unix
import server/scenarios { Peers, wait }
import /src/main { with_checks }
import ./fake_services { FakeServices, Scripted }
import ./report_model {
  FewSketches, lines_about_checks, model_end_ms, model_lines, model_status, script_of,
}
import ./steps { start_for, stop }

with scenarios
with Peers = FakeServices {}

test "a signal stops the calls at once, and the report keeps the answers so far" {
  signal = each(unix.SignalKind.int, :term, :hup)
  script: List<Scripted> = [
    Scripted { id: "good" },
    Scripted { id: "bad", conduct: :finds_fault },
    Scripted { id: "in-flight", delay_ms: 3_000 },
    Scripted { id: "retrying", conduct: :is_busy },
    Scripted { id: "queued" },
    Scripted { id: "last", needs: ["in-flight", "bad"] },
  ]
  with_checks(script, () => {
    process = start_for(2s, "plan checks --parallel 2 --attempts 9")
    calls = Peers.asked.size
    stopped = stop(process, signal)
    expect Peers.asked.size == calls
    expect stopped.stdout == """
      Stow plan checks for Petrel

      passed       good (lashing, bay 2)
      failed       bad (lashing, bay 2)
      interrupted  in-flight (lashing, bay 2)
      interrupted  retrying (lashing, bay 2)
      interrupted  queued (lashing, bay 2)
      skipped      last (lashing, bay 2)
                     root cause: bad (failed)
                     root cause: in-flight (interrupted)

      Result: failed (1 passed, 1 failed, 3 interrupted, 1 skipped)

      """
  })
}

test "whenever a signal comes, the report has just the answers that came before it" (
  drawn: FewSketches,
) {
  // Answers come on whole seconds, and the signal between two. The last check keeps the run going.
  var script =
    script_of(drawn).map(check => Scripted { ..check, delay_ms: check.delay_ms % 3 * 1_000 })
  script.push(Scripted { id: "slow", conduct: :hangs })
  signal_ms = 500 + 1_000 * Sim.below(3)
  late = script.filter(check => model_end_ms(script, check) > signal_ms).map(check => check.id)
  with_checks(script, () => {
    process = start_for(1ms * signal_ms, "plan checks --parallel 9 --attempts 1 --timeout 3s")
    expect lines_about_checks(stop(process, :term).stdout) == model_lines(script, late)

    wait(1m)
    sent = script.filter(check => model_status(script, check, late) != "skipped")
    expect Peers.asked.sorted() == sent.map(check => check.id)
  })
}

test "a signal also stops the workers that have nothing to do" {
  with_checks([Scripted { id: "a", conduct: :hangs }], () => {
    stopped = stop(start_for(1s, "plan checks --attempts 1"))
    expect stopped.stdout.ends_with("Result: inconclusive (1 interrupted)\n")
  })
}
