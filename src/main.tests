// These tests run the real main against two fake services, on a simulated network and clock.
import json { Json }
import server/scenarios {
  CommandResult, FakeResponse, PeerRequest, Peers, peer_address, run_command, set_peer,
  start_command, wait, write_file,
}
import ./checklist { Kind }

with scenarios

// ## The fake services

// What a service does with every call about a check.
type Conduct = passes | finds_fault | hangs | is_busy | refuses

// A check for the checks file, and how its service treats it.
data Scripted {
  id: Text,
  kind: Kind = :lashing,
  bay: Int = 2,
  needs: List<Text> = [],
  conduct: Conduct = :passes,
  delay_ms: Int = 0,
}

Scripted is Json {
  skip conduct
  skip delay_ms
}

data ChecksFile is Json { checks: List<Scripted> }

shared type FakeServices {
  script: List<Scripted> = [],
  asked: List<Text> = [],
  passed_at: Map<Text, Moment> = Map(),  // when each check's first pass was sent
}

fn FakeServices.follow(edit self, take script: List<Scripted>) { @script = script }

FakeServices is Peers {
  fn respond(edit self, request: PeerRequest) -> FakeResponse {
    id = request.text_at("check")
    check = @script.first_where(scripted => scripted.id == id) else panic("an unknown check")
    expect request.peer == if check.kind is :segregation { "goods" } else { "weight" }
    expect request.route == ["POST", "checks", check.kind.name.replace("_", "-")]

    // No check is ever sent before all of its prerequisites have passed.
    expect check.needs.all(need => @passed_at.get(need) is some(at) and at <= request.at)

    @asked.push(id)
    answer = json.object().put("check", id)
    response = match check.conduct {
      :passes => {
        _ = @passed_at.get_or_insert(id, request.at + 1ms * check.delay_ms)
        FakeResponse { body: answer.put("verdict", "passed").finish() }
      }
      :finds_fault => FakeResponse { body: answer.put("verdict", "failed").finish() }
      :hangs => return FakeResponse {
        body: answer.put("verdict", "passed").finish(),
        delay_ms: 20_000,
      }
      :is_busy => FakeResponse { status: 503 }
      :refuses => FakeResponse { status: 400 }
    }

    FakeResponse { ..response, delay_ms: check.delay_ms }
  }
}

with Peers = FakeServices {}

// ## Running the tool

const plan_json = `{"vessel": "Petrel", "bays": [{"number": 2, "containers": []}]}`

fn with_checks(script: List<Scripted>, scene: fn()) {
  variables: [Str] = [
    "WEIGHT_LASHING_URL={peer_address("weight")}",
    "DANGEROUS_GOODS_URL={peer_address("goods")}",
  ]
  Peers.follow(script)
  checks_json = json.encode(ChecksFile { checks: script })
  scenarios.run(
    main,
    autostart: false,
    settings: variables,
    files: [("plan", plan_json), ("checks", checks_json)],
    scene,
  )
}

// ## Tests

test "a plan that passes every check exits with 0" {
  script: List<Scripted> = [
    Scripted { id: "rods", needs: ["weight", "apart"] },
    Scripted { id: "weight", kind: :stack_weight, delay_ms: 900 },
    Scripted { id: "apart", kind: :segregation },
  ]
  with_checks(script, () => {
    stdout = """
      Stow plan checks for Petrel

      passed       weight (stack weight, bay 2)
      passed       apart (segregation, bay 2)
      passed       rods (lashing, bay 2)

      Result: passed (3 passed)

      """
    expect run_command("plan checks") == CommandResult { stdout }
    expect Peers.asked.size == 3
  })
}

test "a failed check exits with 1, and one with no answer with 3" {
  (conduct, calls, code) =
    each((Conduct.finds_fault, 1, 1), (:hangs, 2, 3), (:is_busy, 2, 3), (:refuses, 1, 3))
  with_checks([Scripted { id: "a", conduct }, Scripted { id: "b", needs: ["a"] }], () => {
    expect run_command("plan checks --attempts 2").exit_code == code
    expect Peers.asked.size == calls
  })
}

test "as many checks run at once as --parallel allows" {
  script = List.filled_by(7, index => Scripted { id: "c{index}", delay_ms: 2_000 })
  with_checks(script, () => {
    process = start_command("plan checks --parallel 3")
    wait(1s)
    expect Peers.asked.size == 3
    wait(2s)
    expect Peers.asked.size == 6
    expect process.wait_for_exit(4s) == 0
  })
}

test "a slow check holds up only those that need it" {
  script: List<Scripted> = [
    Scripted { id: "slow", delay_ms: 5_000 },
    Scripted { id: "after-slow", needs: ["slow"] },
    Scripted { id: "quick" },
    Scripted { id: "after-quick", needs: ["quick"] },
  ]
  with_checks(script, () => {
    process = start_command("plan checks")
    wait(1s)
    expect Peers.asked.sorted() == ["after-quick", "quick", "slow"]
    expect process.wait_for_exit(5s) == 0
    expect run_command("plan checks --timeout 4s").stdout.contains("root cause: slow (timed out)")
  })
}

test "a service that's down doesn't stop the other one's checks" {
  with_checks([Scripted { id: "apart", kind: :segregation }, Scripted { id: "rods" }], () => {
    set_peer("goods", each(:down, :drop))
    finished = run_command("plan checks --parallel 1")
    expect finished.stdout.ends_with("Result: inconclusive (1 passed, 1 no answer)\n")
    expect finished.stderr.contains("stowcheck: apart: attempt 3 of 3: ")
  })
}

test "bad input exits with 2 before any call" {
  (arguments, message) = each(
    ("missing checks", `can't use the plan: "missing": no such file or folder`),
    ("checks checks", "can't use the plan: "),
    ("plan cycle", "can't use the checks: prerequisites form a cycle: a needs a"),
    ("plan checks --parallel 0", "--parallel"),
    ("plan checks --attempts 0", "--attempts"),
    ("plan checks --timeout 0s", "--timeout"),
  )
  with_checks([Scripted { id: "a" }], () => {
    write_file("cycle", json.encode(ChecksFile { checks: [Scripted { id: "a", needs: ["a"] }] }))
    refused = run_command(arguments)
    expect refused.exit_code == 2 and refused.stdout == "" and refused.stderr.contains(message)
    expect Peers.asked.is_empty()
  })
}

test "a report that can't be written exits with 4" {
  with_checks([Scripted { id: "a" }], () => {
    process = start_command("plan checks")
    process.close_output()
    expect process.wait_for_exit(1m) == 4
  })
}
