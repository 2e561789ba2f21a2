// What --answers keeps and reuses, with one run at a time.
import sim
import server/scenarios {
  Peers, move_clock, peer_address, read_file, run_command, start_command, wait, write_file,
}
import /src/main { with_checks }
import ./fake_services { FakeServices, Scripted }
import ./report_model { FewSketches, lines_about_checks, model_lines, model_status, script_of }
import ./steps { expect_run, keeping, rescript, start_for, stop, stow, stow_example }

with scenarios
with Peers = FakeServices {}

test "another kind, address or vessel makes a question new, but not another order or needs" {
  a = Scripted { id: "a", kind: :stack_weight }
  g = Scripted { id: "g", kind: :segregation }
  with_checks([a, g], () => {
    if each(false, true) { write_file("kept.json", "") }
    stow([(2, [["3", "8"]])])
    first = expect_run(0, ["a", "g"])

    stow([(2, [["8", "3"]])])
    rescript([a, Scripted { ..g, needs: ["a"] }])
    expect expect_run(2, []).stdout == first.stdout

    rescript([Scripted { ..a, kind: :lashing }, Scripted { ..g, needs: ["a"] }])
    _ = expect_run(1, ["a"])

    with_key = "DANGEROUS_GOODS_URL='{peer_address("goods")}/?key=sesame' {keeping}"
    _ = expect_run(1, ["g"], with_key)

    write_file("plan", (read_file("plan") else panic("no plan")).replace("Petrel", "Fulmar"))
    _ = expect_run(0, ["a", "g"], with_key)
    _ = expect_run(1, ["g"], with_key.replace("sesame", "barley"))
    expect scenarios.count_writes_containing("sesame") == 0
    expect read_file("kept.json") is some(saved) and not saved.contains("127.0.0.1")
  })
}

// Don't renew this file to suit the code. Planners have files like it.
test "an answers file from an earlier version is still reused, and saved as it was" {
  earlier = `{"stowcheck_answers":{`
    + `"7fe1e495784fc489575d2f2a2b2efc072b104ec2a164d12d80b164b5574d7f30":`
    + `{"verdict":"passed","given_at":"2027-03-01T09:00:00.008332Z"},`
    + `"f4dece6a683a810e4e6dc5e1f6a4dd8361b0bf9b819ff7554363880c80c54ce0":`
    + `{"verdict":"passed","given_at":"2027-03-01T09:00:00.009342Z"},`
    + `"1376c993995e26bcab85a5f0bb01fb7e036ffb964494d6ade40152cfbcbc2ce4":`
    + `{"verdict":{"failed":["too near"]},"given_at":"2027-03-01T09:00:00.009342Z"}}}`
  addresses = "WEIGHT_LASHING_URL=http://127.0.0.1:8092 DANGEROUS_GOODS_URL=http://127.0.0.1:8093"
  script: List<Scripted> = [
    Scripted { id: "w2", kind: :stack_weight },
    Scripted { id: "l6", bay: 6 },
    Scripted { id: "g2", kind: :segregation },
  ]
  with_checks(script, () => {
    stow_example()
    write_file("kept.json", earlier)
    move_clock(1h)
    stdout = expect_run(3, [], "{addresses} {keeping}").stdout
    expect stdout.contains("failed       g2 (segregation, bay 2)\n               too near\n")
    expect stdout.ends_with("Result: failed (2 passed, 1 failed)\n")
    expect read_file("kept.json") == earlier
  })
}

test "after an outage and an interrupt, only what got no verdict is asked again" {
  w1 = Scripted { id: "w1", kind: :stack_weight }
  others: List<Scripted> = [Scripted { ..w1, id: "w2" }, Scripted { id: "l2", needs: ["w2"] }]
  g = Scripted { id: "g", kind: :segregation }
  command = "{keeping} --parallel 1"
  with_checks([Scripted { ..w1, conduct: :refuses }] + others, () => {
    stow([(2, [["3", "8"]])])
    expect expect_run(0, ["w1", "w2", "l2"], command).exit_code == 3

    rescript([Scripted { ..w1, conduct: :hangs }] + others + [g])
    stopped = stop(start_for(2s, command), limit: 1s)
    expect Peers.take_asked() == ["g", "w1"]
    expect stopped.stdout.contains("interrupted  w1 ")
    expect stopped.stdout.ends_with("Result: inconclusive (3 passed, 1 interrupted)\n")
    expect stopped.stderr == "stowcheck: 2 reused, 2 asked\n"

    rescript([w1] + others + [g])
    expect expect_run(3, ["w1"], command).exit_code == 0
  })
}

test "reuse doesn't renew a verdict, and one that's too old is forgotten for good" {
  a = Scripted { id: "a", kind: :stack_weight }
  with_checks([a], () => {
    stow([(2, [["3", "8"]])])
    expect expect_run(0, ["a"]).exit_code == 0
    move_clock(23h)
    expect expect_run(1, []).exit_code == 0

    move_clock(2h)
    rescript([Scripted { ..a, conduct: :hangs }])
    hung = run_command(keeping)
    expect Peers.take_asked() == ["a", "a", "a"] and hung.stdout.contains("timed out    a ")
    expect hung.exit_code == 3 and hung.stderr.ends_with("\nstowcheck: 0 reused, 1 asked\n")

    move_clock(1h)
    rescript([Scripted { ..a, conduct: :finds_fault }])
    expect expect_run(0, ["a"], "{keeping} --max-age 48h").exit_code == 1

    move_clock(1m)
    rescript([a])
    expect expect_run(0, ["a"], "{keeping} --max-age 0s").exit_code == 0
    move_clock(1m)
    expect expect_run(1, []).exit_code == 0
  })
}

test "age counts from each answer, and a verdict that's dated in the future is forgotten" {
  with_checks([Scripted { id: "early" }, Scripted { id: "late", delay_ms: 8_000 }], () => {
    _ = expect_run(0, ["early", "late"])
    _ = expect_run(1, ["early"], "{keeping} --max-age 4s")
    move_clock(0s - 1h)
    _ = expect_run(0, ["early", "late"])
  })
}

test "a kept pass doesn't count behind a check that didn't pass, but it stays in the file" {
  rods = Scripted { id: "rods" }
  with_checks([rods], () => {
    _ = expect_run(0, ["rods"])

    rescript([
      Scripted { id: "w", conduct: each(:finds_fault, :refuses) },
      Scripted { ..rods, needs: ["w"] },
    ])
    expect expect_run(0, ["w"]).stdout.contains("skipped      rods ")

    rescript([rods])
    expect expect_run(1, []).exit_code == 0
  })
}

test "a check that's still waiting for a place at a signal doesn't count as asked" {
  with_checks(["a", "b"].map(id => Scripted { id, conduct: :hangs }), () => {
    stopped = stop(start_for(1s, "{keeping} --parallel 1"), :term, limit: 1s)
    expect stopped.stderr == "stowcheck: 0 reused, 1 asked\n"
  })
}

test "whatever an earlier run kept, the report is the same as without --answers" (
  drawn: FewSketches,
) {
  script = script_of(drawn)

  // In the earlier run nothing is skipped, and some calls get no verdict.
  earlier = script.map(check => Scripted {
    ..check,
    needs: [],
    conduct: if Sim.below(3) == 0 { :refuses } else { check.conduct },
  })

  kept = earlier.filter(check => check.conduct is :passes | :finds_fault).map(check => check.id)
  due = script.filter(check => model_status(script, check) != "skipped").map(check => check.id)
  asked = due.filter(id => not kept.has(id))
  with_checks(earlier, () => {
    _ = run_command("{keeping} --attempts 1")
    _ = Peers.take_asked()
    rescript(script)
    second = run_command("{keeping} --attempts 1 --parallel {1 + Sim.below(4)}")
    expect Peers.take_asked() == asked
    expect second.stderr.ends_with(
      "stowcheck: {due.size - asked.size} reused, {asked.size} asked\n"
    )
    expect lines_about_checks(second.stdout) == model_lines(script)

    plain = run_command("plan checks --attempts 1")
    expect second.stdout == plain.stdout and second.exit_code == plain.exit_code
  })
}

test "the answers are saved even if the report can't be written" {
  with_checks([Scripted { id: "a" }], () => {
    process = start_command(keeping)
    process.close_output()
    expect process.wait_for_exit(1m) == 4 and Peers.take_asked() == ["a"]
    expect process.stderr().starts_with("stowcheck: 0 reused, 1 asked\n")
    _ = expect_run(1, [])
  })
}

test "if the answers can't be saved, the report and the exit code stay" {
  with_checks([Scripted { id: "a", conduct: each(:passes, :finds_fault, :refuses) }], () => {
    plain = run_command("plan checks")
    file = each("kept.json", "missing/kept.json")
    if file == "kept.json" { scenarios.set_disk_fault(:full) }

    unsaved = run_command("plan checks --answers {file}")
    expect unsaved.stdout == plain.stdout and unsaved.exit_code == plain.exit_code
    expect unsaved.stderr.starts_with("stowcheck: can't save the answers: ")
    expect unsaved.stderr.ends_with("\nstowcheck: 0 reused, 1 asked\n")
  })
}

test "a signal during a slow save loses neither the answers nor the report" {
  with_checks([Scripted { id: "a", delay_ms: 1_000 }], () => {
    process = start_for(500ms, keeping)
    scenarios.set_disk_fault(:slow(300ms))
    wait(700ms)
    expect read_file("kept.json") is none
    stopped = stop(process, limit: 5s)
    expect Peers.take_asked() == ["a"]
    expect stopped.stdout.ends_with("Result: passed (1 passed)\n")
    _ = expect_run(1, [])
  })
}

test "after a signal, a disk that's too slow to save doesn't cost the report" {
  with_checks([Scripted { id: "a", conduct: :hangs }], () => {
    process = start_for(1s, keeping)
    scenarios.set_disk_fault(:slow(1m))
    stopped = stop(process, limit: 10s)
    expect stopped.stdout.ends_with("Result: inconclusive (1 interrupted)\n")
    expect stopped.stderr.contains("can't save the answers")
  })
}

test "a run that's killed leaves the old answers or the new ones, whole" {
  script = ["a", "b", "c"].map(id => Scripted { id })
  with_checks([script[0]], () => {
    _ = expect_run(0, ["a"])
    rescript(script)

    // The date may jump too, which mustn't make the first verdict too old or put it in the future.
    move_clock(100_000h)
    command = "{keeping} --max-age 200000h"
    _ = simulate(() => run_command(command))
    _ = Peers.take_asked()
    expect run_command(command).exit_code == 0 and not Peers.asked.has("a")
  })
}
