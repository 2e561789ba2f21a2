// Stands in for both services, and treats each check as its script says.
import json { Json }
import server/scenarios { FakeResponse, PeerRequest, Peers }
import /src/checklist { Kind }

// What a service does with every call about a check.
pub type Conduct = passes | finds_fault | hangs | is_busy | refuses

// A check for the checks file, and how its service treats it.
pub data Scripted {
  id: Text,
  kind: Kind = :lashing,
  bay: Int = 2,
  needs: List<Text> = [],
  conduct: Conduct = :passes,
  delay_ms: Int = 0,
  violations: json.Tree? = none,
}

pub Scripted is Json {
  skip conduct
  skip delay_ms
  skip violations
}

pub data ChecksFile is Json { checks: List<Scripted> }

pub shared type FakeServices {
  pub script: List<Scripted> = [],
  pub asked: List<Text> = [],
  pub arrivals: List<(Kind, MonotonicTime)> = [],
  pub passed_at: Map<Text, MonotonicTime> = Map(),  // when each check's first pass was sent
}

// Returns the id in each call since this was last asked, sorted.
pub fn FakeServices.take_asked(edit self) -> List<Text> { replace(edit @asked, []).sorted() }

pub fn FakeServices.follow(edit self, take script: List<Scripted>) { @script = script }

// When each call about a check of this kind came.
pub fn FakeServices.asked_at(self, kind: Kind) -> List<MonotonicTime> {
  @arrivals.filter(arrival => arrival.0 == kind).map(arrival => arrival.1)
}

pub FakeServices is Peers {
  fn respond(edit self, request: PeerRequest) -> FakeResponse {
    id = request.text_at("check")
    check = @script.first_where(scripted => scripted.id == id) else panic("an unknown check")
    expect request.peer == if check.kind is :segregation { "goods" } else { "weight" }
    expect request.route == ["POST", "checks", check.kind.name.replace("_", "-")]

    // No check is ever sent before all of its prerequisites have passed.
    expect check.needs.all(need => @passed_at.get(need) is some(at) and at <= Clock.monotonic())

    @asked.push(id)
    @arrivals.push((check.kind, Clock.monotonic()))
    var answer = json.object().put("check", id)
    if check.violations is some(violations) { answer = answer.put("violations", violations) }

    response = match check.conduct {
      :passes => {
        _ = @passed_at.get_or_insert(id, Clock.monotonic() + 1ms * check.delay_ms)
        FakeResponse { body: answer.put("verdict", "passed").finish() }
      }
      :finds_fault => FakeResponse { body: answer.put("verdict", "failed").finish() }
      :hangs => return FakeResponse {
        body: answer.put("verdict", "passed").finish(),
        delay_ms: 20_000,
      }
      :is_busy => FakeResponse { status: 503 }
      :refuses => FakeResponse { status: 400 }
    }

    FakeResponse { ..response, delay_ms: check.delay_ms }
  }
}
