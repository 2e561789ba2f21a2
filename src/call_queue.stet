// Prepares each service's calls one at a time. Once they've begun, they run side by side.
//
// Without this queue, all of the checks that became ready together would begin their calls before a
// signal could be noticed, and each call would spend its time limit on sending the others'.
import cores
import semaphore { Semaphore }
import tasks
import ./checklist { Check, Service, service_count }
import ./plan { Plan }
import ./protocol

pub shared port CallQueue = Permits { handle }

// Each service has one permit, which a check holds while it prepares a call.
pub type Permits { by_service: [Semaphore; service_count] }

pub fn Permits.new() -> Permits { Permits { by_service: [Semaphore(1); service_count] } }

fn Permits.handle(edit self, service: Service, request: semaphore.Request) -> semaphore.Response {
  @by_service[Int(service)].handle(request)
}

// Returns the question once its call may begin, or none if the task is canceled.
pub fn prepare(stow_plan: Plan, check: Check) -> Text? {
  semaphore.with_permit_from(
    request => CallQueue.handle(check.kind.service, request),
    () => {
      // The calls in flight share this thread and their time is running, so another does the work.
      question = try cores.compute(() => protocol.question(stow_plan, check))

      // A signal is noticed only while tasks wait, and `compute` doesn't wait for a small question.
      // This sleep lets a signal that has already come cancel the task before its call begins.
      _ = tasks.sleep(0s)
      if tasks.is_canceled() { none } else { some(question) }
    },
  ) catch tasks.CancelReason(_) {
    none
  }
}
