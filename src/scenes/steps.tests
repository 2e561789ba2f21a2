// The steps that scenes on several subjects take.
import json
import server/scenarios { CommandResult, Peers, run_command, write_file }
import /src/plan { Bay, Container, Plan }
import ./fake_services { ChecksFile, FakeServices, Scripted }

with Peers = FakeServices {}

// Replaces the plan. Each bay is given as its number, and the hazard classes of each container.
pub fn stow(bays: [(Size, List<List<plan.Name>>)]) {
  loaded = bays.map(((number, cargo)) => {
    containers = List.filled_by(cargo.size, row => Container {
      id: "{number}-{row}",
      row,
      tier: 82,
      weight_kg: 24_000,
      hazard_classes: cargo[row],
    })

    Bay { number, containers }
  })

  write_file("plan", json.encode(Plan { vessel: "Petrel", bays: loaded }))
}

pub fn stow_example() { stow([(2, [[], ["3"]]), (6, [[], ["5.1"]]), (10, [])]) }

pub const keeping = "plan checks --answers kept.json"

pub fn rescript(script: List<Scripted>) {
  write_file("checks", json.encode(ChecksFile { checks: script }))
  Peers.follow(script)
}

// Runs the command, and expects one call about each of `asked`, and no others.
pub fn expect_run(reused: Int, asked: List<Text>, command: Str = keeping) -> CommandResult {
  finished = run_command(command)
  expect Peers.take_asked() == asked.sorted()
  expect finished.stderr == "stowcheck: {reused} reused, {asked.size} asked\n"
  finished
}
