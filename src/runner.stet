// Runs the checks in parallel, each as soon as it's ready and a worker is free.
import tasks
import ./causes { is_possible }
import ./checklist { Checklist }
import ./outcome { Outcome }
import ./plan { Plan }
import ./schedule { Schedule }
import ./services { Services }

// Each call needs a connection, and this many for each service fit in the usual 1,024 open files.
pub type Parallelism = Int where 1 <= it <= 256

shared port Board = Schedule { start_next, finish, has_ready, is_over, outcomes_of }

// Returns each check's outcome, in the checklist's order.
pub fn run_checks(
  both: Services,
  stow_plan: Plan,
  list: Checklist,
  workers: Parallelism,
) -> List<Outcome> {
  claim is_possible(list, result)

  changed = tasks.Notify.new()
  with Board = Schedule(list) {
    tasks.each_index(workers, _ => {
      while wait_for_next(changed) is some(index) {
        ending = both.run(stow_plan, list.checks[index])
        Board.finish(index, ending)
        changed.wake_all()
      }
    })

    Board.outcomes_of(list)
  }
}

// Returns none once no more checks can become ready, or the task is canceled.
fn wait_for_next(changed: tasks.Notify) -> Size? {
  has_news = changed.wait_until(() => Board.has_ready() or Board.is_over())
  if has_news and not tasks.is_canceled() { Board.start_next() } else { none }
}
