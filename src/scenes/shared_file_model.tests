// Compares any overlap of runs with a model of the answers file that they share.
import sim
import server/scenarios { Peers, read_file, start_command, wait }
import /src/answers
import ./fake_services { Conduct, FakeServices }
import ./steps { keeping, two_bays, with_two_bays }

with scenarios
with Peers = FakeServices {}

// A generated run, and what the service does with its calls about w2 and w6.
data Sharer { pause: u8, bay: u8, max_age: u8, calls: [Held; 2] }
data Held { seconds: u8, conduct: Answering }
type Answering = Conduct where it is not :hangs
type FewSharers = List<Sharer> where 2 <= it.size <= 4

// The model counts in tenths of a second. Its lists are for w2 and w6.
data Given { tenth: Int, has_passed: Bool }
data ModelRun { start: Int, end: Int, max_age: Int, own: List<Given?> }

fn ModelRun.finds_fresh(self, kept: Given?) -> Bool {
  kept is some(given) and (given.tenth > @start or @start - given.tenth < @max_age)
}

fn ModelRun.save(self, edit file: List<Given?>) {
  for index, edit kept in file {
    if not @finds_fresh(kept) { kept = none }
    if @own[index] is some(given) and given.tenth > (kept?.tenth else -1) { kept = given }
  }
}

// Starts the run on a whole second. Its answers come in tenths that no other run's do.
fn Sharer.start(self, number: Int, start: Int, file: [Given?]) -> ModelRun {
  max_age = [0, 20, 1_000][@max_age % 3]
  bay = ["", "--bay 2", "--bay 6"][@bay % 3]
  var model = ModelRun { start, end: start, max_age, own: [none, none] }, script = two_bays()
  for index, edit check in script {
    tenths = 10 * Int(@calls[index].seconds % 5) + 1 + 2 * number + index
    check.conduct = @calls[index].conduct
    check.delay_ms = 100 * tenths
    is_chosen = bay == "" or bay == "--bay {check.bay}"
    if not is_chosen or model.finds_fresh(file[index]) { continue }

    model.end = max(model.end, start + tenths)
    if check.conduct is :passes | :finds_fault {
      model.own[index] = Given { tenth: start + tenths, has_passed: check.conduct is :passes }
    }
  }

  Peers.follow(script)
  _ = start_command("{keeping} --attempts 1 --max-age {100 * max_age}ms {bay}")
  model
}

fn kept_since(began: Moment) -> List<Given> {
  stored = answers.parse(read_file("kept.json") else "")
  kept = stored.by_question.map((_, answer) => Given {
    tenth: (answer.given_at - began).ms() / 100,
    has_passed: answer.verdict is :passed,
  })

  kept.sorted_by(given => given.tenth)
}

test "however runs overlap, the file has the latest verdicts that weren't dropped for age" (
  sharers: FewSharers,
) {
  sim.set_max_delay(0ms)
  with_two_bays(() => {
    began = Clock.now()
    var file: List<Given?> = [none, none], runs = List<ModelRun>(), next_start = 0, tenth = 0
    while runs.size < sharers.size or runs.any(model => model.end >= tenth) {
      if tenth == next_start and sharers.get(runs.size) is some(sharer) {
        runs.push(sharer.start(runs.size, tenth, file))
        next_start += 10 * (1 + Int(sharer.pause % 2))
      }

      for model in runs {
        if model.end == tenth { model.save(edit file) }
      }

      wait(90ms)
      expect kept_since(began) == file.filter_map(kept => kept).sorted_by(given => given.tenth)
      wait(10ms)
      tenth += 1
    }
  })
}
