// Calls the two services, with a time limit on each attempt and retries after temporary errors.
import system
import tasks
import web
import ./attempt { classify, is_failure, is_pass, is_timeout }
import ./call_queue { prepare }
import ./checklist { Check, Kind, Service }
import ./outcome { Outcome }
import ./plan { Plan }

const first_delay = 500ms
const max_delay = 8s

// A service that asks for a longer wait than this counts as unavailable.
const max_retry_after = 60s

pub type Attempts = Int where it >= 1, "must be at least 1"

pub data Services {
  weight_lashing: web.Site,
  dangerous_goods: web.Site,
  timeout: Duration,  // for each attempt
  max_attempts: Attempts,
}

// Asks the check's service about it. If the task is canceled, the outcome is `:unfinished`, or none
// if no attempt had begun.
//
// This doesn't use `web.Retry`, which reports just the last attempt. The outcome would then depend
// on whether a timeout came before another error or after it.
pub fn Services.run(self, stow_plan: Plan, check: Check) -> Outcome? {
  // A check that never got an answer can't count as passed.
  claim if result is some(:passed) {
    any web.Client.send returned sent { is_pass(sent, check.id) }
  }

  // Nor is a pass ever thrown away.
  claim every web.Client.send returned sent {
    result is some(:passed) or not is_pass(sent, check.id)
  }

  // A fault that a service found is never hidden, and none is made up.
  claim (result is some(:failed(_)))
    == any web.Client.send returned sent { is_failure(sent, check.id) }

  // If the attempts run out, it doesn't matter which of them timed out.
  claim if result is some(:timed_out | :unavailable) {
    (result is some(:timed_out)) == any web.Client.send returned sent { is_timeout(sent) }
  }

  // It's asked within the limits, by calls that the client may not repeat.
  claim web.Client.send.calls.size <= @max_attempts
  claim before web.Client.send(_, _, call) { call.effect is :once and call.timeout == @timeout }
  claim never uses network except [web.Client.send]

  // A check has an outcome, and so counts as asked, exactly when an attempt has begun.
  claim (result is not none) == (web.Client.send called)
  claim if result is none { prepare returned none }

  // No call shares a connection, through which another check's timing could reach this one.
  claim before web.Client.send(service, _, _) { service.network?.reuse is some(:never) }

  var has_timed_out = false, delay = first_delay
  for number in 1..=@max_attempts {
    // A retry joins the queue too, since many may be due at once.
    question = prepare(stow_plan, check) else return if number == 1 { none } else { :unfinished }
    sent = @send(check.kind, question)
    match classify(sent, check.id) {
      :settled(ending) => return ending
      :timed_out => has_timed_out = true
      :temporary_error => {}
    }

    problem = system.unquoted_line(sent.describe())
    Log.line("stowcheck: {check.id}: attempt {number} of {@max_attempts}: {problem}")

    asked_wait = retry_after(sent) else 0s
    if number == @max_attempts or asked_wait > max_retry_after { break }
    if tasks.sleep(max(with_jitter(delay), asked_wait)) is not :woke { return :unfinished }
    delay = min(delay * 2, max_delay)
  }

  if has_timed_out { :timed_out } else { :unavailable }
}

fn Services.site(self, service: Service) -> web.Site {
  match service {
    :weight_lashing => @weight_lashing
    :dangerous_goods => @dangerous_goods
  }
}

// Returns where the service's calls go. That may hold a key, so it mustn't be shown or saved.
pub fn Services.address(self, service: Service) -> Text {
  site = @site(service)
  base = site.address_of("/checks") else panic("any site may have this path")
  "{base}?{site.own_query()}"
}

fn Services.send(self, kind: Kind, question: Str) -> web.SendResult {
  call = web.Request {
    method: "POST",
    body: :json(question),
    effect: :once,  // Only `run` may repeat the call, since it counts and logs the attempts.
    timeout: @timeout,
    truncate_body: true,  // This keeps an error's status and Retry-After if its body breaks off.
    allow_close_delimited: true,  // An answer's JSON shows whether it's whole.
  }

  site = @site(kind.service)

  // Without `connect_timeout`, a TLS handshake would get only 10 s.
  service = web.Client { site, network: web.Network { reuse: :never, connect_timeout: @timeout } }
  match kind {
    :stack_weight => service.send("/checks/stack-weight", call)
    :lashing => service.send("/checks/lashing", call)
    :segregation => service.send("/checks/segregation", call)
  }
}

fn retry_after(sent: web.SendResult) -> Duration? {
  if sent is :response(response) { response.retry_after(Clock.now()) } else { none }
}

// Takes up to half off a delay, so that checks which failed together don't all retry together.
fn with_jitter(delay: Duration) -> Duration { delay * (50 + Random.below(51)) / 100 }
