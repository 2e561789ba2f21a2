// The steps that scenes on several subjects take.
import json
import unix
import server/scenarios {
  CommandResult, HostProcess, Peers, run_command, start_command, wait, write_file,
}
import /src/main { with_checks }
import /src/plan { Bay, Container, Plan }
import ./fake_services { ChecksFile, Conduct, FakeServices, Scripted }

with Peers = FakeServices {}

// Replaces the plan. Each bay is given as its number, and the hazard classes of each container.
pub fn stow(bays: [(Size, List<List<plan.Name>>)]) {
  loaded = bays.map(((number, cargo)) => {
    containers = List.filled_by(cargo.size, row => Container {
      id: "{number}-{row}",
      row,
      tier: 82,
      weight_kg: 24_000,
      hazard_classes: cargo[row],
    })

    Bay { number, containers }
  })

  write_file("plan", json.encode(Plan { vessel: "Petrel", bays: loaded }))
}

pub fn stow_example() { stow([(2, [[], ["3"]]), (6, [[], ["5.1"]]), (10, [])]) }

pub fn write_checks(name: Str, checks: [Scripted]) {
  write_file(name, json.encode(ChecksFile { checks }))
}

// Replaces both the checks file and the services' script.
pub fn rescript(script: List<Scripted>) {
  write_checks("checks", script)
  Peers.follow(script)
}

pub const keeping = "plan checks --answers kept.json"

// Runs the command, and expects one call about each of `asked`, and no others.
pub fn expect_run(reused: Int, asked: List<Text>, command: Str = keeping) -> CommandResult {
  finished = run_command(command)
  expect Peers.take_asked() == asked.sorted()
  expect finished.stderr == "stowcheck: {reused} reused, {asked.size} asked\n"
  finished
}

// Sends the signal, and expects the run to end by it within `limit`.
pub fn stop(
  process: HostProcess,
  signal: unix.SignalKind = :int,
  limit: Duration = 100ms,
) -> CommandResult {
  exit_code = Int(signal.exit_code())
  process.signal(signal)
  expect process.wait_for_exit(limit) == exit_code
  CommandResult { exit_code, stdout: process.stdout(), stderr: process.stderr() }
}

// Starts the command, and returns once it has run for this long.
pub fn start_for(time: Duration, command: Str) -> HostProcess {
  process = start_command(command)
  wait(time)
  process
}

pub fn two_bays(w2: Conduct = :passes, w2_ms: Int = 0, w6_ms: Int = 0) -> List<Scripted> {
  [
    Scripted { id: "w2", kind: :stack_weight, conduct: w2, delay_ms: w2_ms },
    Scripted { id: "w6", kind: :stack_weight, bay: 6, delay_ms: w6_ms },
  ]
}

// Runs the scene with a stack weight check for each of bays 2 and 6.
pub fn with_two_bays(scene: fn()) {
  with_checks(two_bays(), () => {
    stow_example()
    scene()
  })
}
