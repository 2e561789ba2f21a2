// Reads the answers file before a run's calls, and adds the run's verdicts to it afterward.
import io
import tasks
import ./answers { Answers, Expiry }
import ./checklist { Checklist }
import ./fingerprint { Fingerprint }
import ./outcome { Outcome }
import ./plan { Plan }
import ./schedule { Results }
import ./services { Services }

// How long a save may take after a signal. It's less than main's `stop_grace`, so that a slow disk
// doesn't cost the report.
const save_grace = 4s

// The file as a run found it.
pub type AnswersFile {
  pub readonly path: Path,
  pub readonly known: Answers,  // the verdicts that are young enough to reuse
  pub readonly expiry: Expiry,  // what to drop from it when saving
}

pub fn load(path: Path, started_at: Moment, max_age: Duration) -> AnswersFile {
  claim if succeeds {
    any answers.parse returned stored {
      any Clock.now returned now {
        result.known.is_fresh_part_of(stored, now, max_age)
          and result.expiry.postdated.is_future_part_of(stored, now)
      }
    }
  }

  claim if succeeds {
    result.expiry.started_at == started_at and result.expiry.max_age == max_age
  }

  source = io.read(path) catch io.Error { reason: :missing, .. } { [] }
  var known = answers.parse(source)

  // The clock is read last, or what another run has just saved might seem to be in the future.
  now = Clock.now()
  expiry = Expiry { started_at, max_age, postdated: known.dated_after(now) }
  known.forget_old(now, max_age)
  AnswersFile { path, known, expiry }
}

// Gives a run the verdicts that it may reuse, and keeps its new ones. Without a file, it has none
// to give and keeps nothing.
pub type Keeper {
  pub readonly kept: List<Outcome?>,  // each check's verdict, if any, in the checklist's order
  pub readonly destination: Destination?,
}

// Where a run's verdicts go, and the question that each check's is filed under.
pub data Destination { file: AnswersFile, questions: List<Fingerprint> }

pub fn Keeper.new(
  take loaded: AnswersFile?,
  both: Services,
  stow_plan: Plan,
  list: Checklist,
) -> Keeper {
  claim result.kept.size == list.checks.size
  claim (result.destination is none) == (loaded is none)
  claim if loaded is none {
    every verdict in result.kept { verdict is none }
  }

  // Each check is offered just the verdict that's kept for its own question.
  claim if loaded is some(file) and result.destination is some(to) {
    identical(to.file.expiry, file.expiry)
      and to.questions == fingerprint.of_checks(both, stow_plan, list)
      and every index, question in to.questions {
        result.kept[index] == file.known.recall(question)
      }
  }

  file = take loaded else return Keeper { kept: list.checks.map(_ => none), destination: none }
  questions = fingerprint.of_checks(both, stow_plan, list)
  kept = questions.map(question => file.known.recall(question))
  Keeper { kept, destination: Destination { file, questions } }
}

// Saves the run's verdicts, and prints how many it reused. A save that fails is only logged.
pub fn Keeper.keep(self, results: Results) {
  claim never uses files except [save]
  claim save.calls.size == if @destination is none { 0 } else { 1 }

  // It saves each verdict that came by a call, and none that it only read.
  claim before save(_, saved, dropped) {
    @destination is some(to)
      and saved.is_record_of(to.questions, results)
      and identical(dropped, to.file.expiry)
  }

  to = @destination else return
  own = answers.from_calls(to.questions, results)
  save(to.file.path, own, to.file.expiry) catch e {
    Log.line("stowcheck: can't save the answers: {e}")
  }

  Log.line("stowcheck: {results.reused_count()} reused, {results.asked_count()} asked")
}

// A signal cancels the task, which stops a save. So if one comes before or during this, the save is
// made where the cancel can't reach it.
fn save(path: Path, own: Answers, expiry: Expiry) {
  claim update called
  claim before update(_, added, dropped) { identical(added, own) and identical(dropped, expiry) }
  claim never uses files except [update]

  if tasks.is_canceled() { return update_after_signal(path, own, expiry) }

  update(path, own, expiry) catch e {
    if not tasks.is_canceled() { fail e }
    update_after_signal(path, own, expiry)
  }
}

fn update_after_signal(path: Path, own: Answers, expiry: Expiry) {
  tasks.uncanceled(save_grace, () => update(path, own, expiry))
}

// Adds this run's own verdicts to the file as it is now. Another run waits only while this does.
fn update(path: Path, own: Answers, expiry: Expiry) {
  claim io.update called
  claim before answers.updated(_, added, dropped) {
    identical(added, own) and identical(dropped, expiry)
  }

  claim never uses files except [io.update]

  io.update(path, contents => answers.updated(contents else [], own, expiry))
}
