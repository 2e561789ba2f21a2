// Runs that use one answers file at the same time.
import sim
import server/scenarios { Peers, move_clock, read_file, run_command, start_command, write_file }
import /src/main { with_checks }
import ./fake_services { Conduct, FakeServices, Scripted }
import ./steps { expect_run, keeping, start_for, stop, two_bays, with_two_bays, write_checks }

with scenarios
with Peers = FakeServices {}

// Starts a run whose call about w6 is held for 5 s, and returns once its calls have come.
fn start_slow(command: Str, asked: List<Text> = ["w6"]) -> scenarios.HostProcess {
  Peers.follow(two_bays(w6_ms: 5_000))
  slow = start_for(1s, command)
  expect Peers.take_asked() == asked
  slow
}

test "a slower run doesn't put back a pass that another has replaced or forgotten" {
  conduct = each(Conduct.finds_fault, :refuses)
  with_two_bays(() => {
    expect expect_run(0, ["w2"], "{keeping} --bay 2").exit_code == 0
    slow = start_slow("{keeping} --bay 6")
    Peers.follow(two_bays(conduct))
    afresh = expect_run(0, ["w2"], "{keeping} --bay 2 --max-age 0s")
    expect slow.wait_for_exit(1m) == 0

    Peers.follow(two_bays(:finds_fault))
    if conduct is :finds_fault {
      expect afresh.exit_code == 1 and expect_run(1, [], "{keeping} --bay 2").exit_code == 1
    } else {
      expect afresh.exit_code == 3 and expect_run(0, ["w2"], "{keeping} --bay 2").exit_code == 1
    }
  })
}

test "two runs on different bays keep both bays' verdicts" {
  with_two_bays(() => {
    slow = start_slow("{keeping} --bay 6 {each("", "--max-age 0s")}")
    _ = expect_run(0, ["w2"], "{keeping} --bay 2")
    expect slow.wait_for_exit(1m) == 0
    _ = expect_run(2, [])
  })
}

test "the later verdict stays, although a slower run reports its own earlier one" {
  with_two_bays(() => {
    slow = start_slow(keeping, ["w2", "w6"])
    Peers.follow(two_bays(:finds_fault))
    expect expect_run(0, ["w2"], "{keeping} --bay 2").exit_code == 1
    expect slow.wait_for_exit(1m) == 0 and slow.stdout().ends_with("Result: passed (2 passed)\n")
    expect slow.stderr() == "stowcheck: 0 reused, 2 asked\n"
    expect expect_run(2, []).stdout.ends_with("Result: failed (1 passed, 1 failed)\n")
  })
}

test "runs that save at the same moment lose nothing" {
  script = ["a", "b", "c"].map(id => Scripted { id, delay_ms: 100 })
  with_checks(script, () => {
    write_checks("one", script[..1])
    write_checks("two", script[1..])
    processes = ["one", "two"].map(name => start_command("plan {name} --answers kept.json"))
    for process in processes {
      expect process.wait_for_exit(1m) == 0 and not process.stderr().contains("can't save")
    }

    _ = Peers.take_asked()
    expect expect_run(3, []).exit_code == 0
  })
}

test "a file that's spoiled during a run is left alone" {
  with_two_bays(() => {
    slow = start_slow("{keeping} --bay 6")
    write_file("kept.json", "w2 passed\n")
    expect slow.wait_for_exit(1m) == 0 and slow.stdout().ends_with("Result: passed (1 passed)\n")
    expect slow.stderr() == """
      stowcheck: can't save the answers: the file is cut short, or isn't an answers file
      stowcheck: 0 reused, 1 asked

      """
    expect read_file("kept.json") == "w2 passed\n"
  })
}

test "a file that's removed or emptied during a run gets just that run's new verdicts" {
  with_two_bays(() => {
    _ = expect_run(0, ["w2"], "{keeping} --bay 2")
    slow = start_slow(keeping)
    if each(false, true) { scenarios.remove_file("kept.json") } else { write_file("kept.json", "") }
    expect slow.wait_for_exit(1m) == 0 and slow.stderr() == "stowcheck: 1 reused, 1 asked\n"
    _ = expect_run(1, ["w2"])
  })
}

test "a run drops a verdict that it found dated in the future, even if that date has come" {
  with_two_bays(() => {
    _ = expect_run(0, ["w2"], "{keeping} --bay 2")
    move_clock(0s - 3s)
    expect start_slow("{keeping} --bay 6").wait_for_exit(1m) == 0
    _ = expect_run(1, ["w2"])
  })
}

test "a run that's interrupted adds its verdicts to the others'" {
  with_two_bays(() => {
    slow = start_slow(keeping, ["w2", "w6"])
    Peers.follow(two_bays())
    _ = expect_run(0, ["w6"], "{keeping} --bay 6")
    _ = stop(slow, limit: 1s)
    _ = expect_run(2, [])
  })
}

test "a run that's killed before it saves forgets nothing" {
  with_two_bays(() => {
    _ = expect_run(0, ["w2", "w6"])
    slow = start_slow("{keeping} --max-age 0s", ["w2", "w6"])
    _ = stop(slow, :kill, limit: 1s)
    _ = expect_run(2, [])
  })
}

test "a run that's held up at any of its file operations loses no verdict, nor does the other" {
  operation = each(1..=40)
  max_age = each("0s", "24h")
  with_two_bays(() => {
    (first, second) = sim.pause_at_file_operation(
      operation,
      2s,
      () => run_command("{keeping} --bay 6 --max-age {max_age}"),
      _ => run_command("{keeping} --bay 2"),
    )

    if operation == 40 { expect second is none }  // So no operation was left out.

    for finished in [first, second else run_command("{keeping} --bay 2")] {
      expect finished.stderr == "stowcheck: 0 reused, 1 asked\n"
    }

    _ = Peers.take_asked()
    _ = expect_run(2, [])
  })
}
