// Asks a service about one check, and tries again after a timeout or a temporary error.
import system
import tasks
import web
import ./attempt { classify, is_failure, is_pass, is_timeout }
import ./call_queue
import ./checklist { Check }
import ./outcome { Outcome }
import ./plan { Plan }
import ./services { Services }

const first_delay = 500ms
const max_delay = 8s

// A service that asks for a longer wait than this counts as unavailable.
const max_retry_after = 60s

// The report calls a check interrupted whether or not it had been sent when the signal came. But
// the counts on standard error only call it asked if it had, so the two are kept apart here.
pub type Inquiry =
  | not_asked       // the task was canceled before the first call began
  | asked(Outcome)  // this is `:unfinished` if it was canceled after that

// This doesn't use `web.Retry`, which reports just the last attempt. The outcome would then depend
// on whether a timeout came before another error or after it.
pub fn ask(both: Services, stow_plan: Plan, check: Check) -> Inquiry {
  // A check that never got an answer can't count as passed.
  claim if result is :asked(:passed) {
    any web.Client.send returned sent { is_pass(sent, check.id) }
  }

  // Nor is a pass ever thrown away.
  claim every web.Client.send returned sent {
    result is :asked(:passed) or not is_pass(sent, check.id)
  }

  // A fault that a service found is never hidden, and none is made up.
  claim (result is :asked(:failed(_)))
    == any web.Client.send returned sent { is_failure(sent, check.id) }

  // If the attempts run out, it doesn't matter which of them timed out.
  claim if result is :asked(:timed_out | :unavailable) {
    (result is :asked(:timed_out)) == any web.Client.send returned sent { is_timeout(sent) }
  }

  // It's asked within the limits, by calls that the client may not repeat.
  claim web.Client.send.calls.size <= both.max_attempts
  claim before web.Client.send(_, _, call) { call.effect is :once and call.timeout == both.timeout }
  claim never uses network except [web.Client.send]

  // A check counts as asked exactly when an attempt has begun.
  claim (result is :asked(_)) == (web.Client.send called)
  claim if result is :not_asked { call_queue.prepare returned none }

  // No call shares a connection, through which another check's timing could reach this one.
  claim before web.Client.send(service, _, _) { service.network?.reuse is some(:never) }

  var if_canceled = Inquiry.not_asked, has_timed_out = false, delay = first_delay
  for number in 1..=both.max_attempts {
    // A retry joins the queue too, since many may be due at once.
    question = call_queue.prepare(stow_plan, check) else return if_canceled
    sent = both.send(check.kind, question)
    if_canceled = :asked(:unfinished)

    match classify(sent, check.id) {
      :settled(ending) => return :asked(ending)
      :timed_out => has_timed_out = true
      :temporary_error => {}
    }

    problem = system.unquoted_line(sent.describe())
    Log.line("stowcheck: {check.id}: attempt {number} of {both.max_attempts}: {problem}")

    asked_wait = retry_after(sent) else 0s
    if number == both.max_attempts or asked_wait > max_retry_after { break }
    if tasks.sleep(max(with_jitter(delay), asked_wait)) is not :woke { return if_canceled }
    delay = min(delay * 2, max_delay)
  }

  :asked(if has_timed_out { :timed_out } else { :unavailable })
}

fn retry_after(sent: web.SendResult) -> Duration? {
  if sent is :response(response) { response.retry_after(Clock.now()) } else { none }
}

// Takes up to half off a delay, so that checks which failed together don't all retry together.
fn with_jitter(delay: Duration) -> Duration { delay * (50 + Random.below(51)) / 100 }
