// Runs the checks in parallel, each as soon as it's ready and its service has a free place.
import tasks
import ./call_queue { CallQueue, Permits }
import ./causes { is_possible }
import ./checklist { Checklist, service_count }
import ./outcome { Outcome }
import ./plan { Plan }
import ./retries
import ./schedule { Results, Schedule }
import ./services { Services }

// How many checks may run at once for each service. NOTES.md says how many open files that takes.
pub type Parallelism = Int where 1 <= it <= 256

shared port Board = Schedule { start_next, finish, has_next, is_over, results_of }

// `kept` has each check's verdict from an earlier run, if any, in the checklist's order.
pub fn run_checks(
  both: Services,
  stow_plan: Plan,
  list: Checklist,
  places: Parallelism,
  kept: List<Outcome?>,
) -> Results {
  claim is_possible(list, result.outcomes) and result.stem_from(list, kept)

  // There's one schedule, and it gives each service this many places.
  claim Schedule.new.calls.size == 1
  claim before Schedule.new(_, given, _) { given == places }

  // It returns what the schedule recorded, and only the workers call a service or change that.
  claim Schedule.results_of returned result
  claim before run_next(worker_services, worker_plan, worker_list, _) {
    worker_services == both and worker_plan == stow_plan and worker_list == list
  }

  claim never uses network except [run_next]
  claim never uses Board.start_next except [run_next]
  claim never uses Board.finish except [run_next]

  changed = tasks.Notify.new()
  with Board = Schedule(list, places, kept), CallQueue = Permits() {
    // With a worker for every place, a free place always has a free worker.
    workers = places * service_count
    tasks.each_index(workers, _ => while run_next(both, stow_plan, list, changed) {})
    Board.results_of(list, kept)
  }
}

// Gives the next check its turn. Returns false if this worker has nothing more to do.
fn run_next(both: Services, stow_plan: Plan, list: Checklist, changed: tasks.Notify) -> Bool {
  claim never uses network except [retries.ask]

  // It asks about just the check that was handed out, and only once.
  claim Board.start_next.calls.size <= 1 and retries.ask.calls.size <= 1
  claim before retries.ask(asked, asked_plan, check) {
    last Board.start_next returned some(index)
      and list.checks.get(index) == check
      and asked == both
      and asked_plan == stow_plan
  }

  // What came of that is recorded, under that check.
  claim before Board.finish(index, ending, _) {
    last Board.start_next returned some(started)
      and started == index
      and last retries.ask returned :asked(given)
      and given == ending
  }

  claim after Board.start_next returned some(_) { retries.ask called }
  claim after retries.ask returned :asked(_) { Board.finish called }

  index = wait_for_next(changed) else return false

  // A check that a signal stopped before its first call isn't recorded, or it would count as asked.
  :asked(ending) = retries.ask(both, stow_plan, list.checks[index]) else return false
  Board.finish(index, ending, Clock.now())
  changed.wake_all()
  true
}

// Returns none once no more checks can become ready, or the task is canceled.
fn wait_for_next(changed: tasks.Notify) -> Size? {
  has_news = changed.wait_until(() => Board.has_next() or Board.is_over())
  if has_news and not tasks.is_canceled() { Board.start_next() } else { none }
}
