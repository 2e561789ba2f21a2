// Judges what came of one call: whether it settles its check, or is worth trying again.
import json
import web
import ./outcome { Outcome }
import ./protocol

const byte_order_mark = "\u{feff}"

// How one attempt ended. Only a settled one isn't worth repeating.
pub type Attempt = settled(Outcome) | timed_out | temporary_error

// Whether this is a whole 200 response which says that the check with this id passed.
pub spec fn is_pass(sent: web.SendResult, id: Str) -> Bool {
  sent is :response(response)
    and response.status == 200
    and not response.truncated
    and protocol.says_passed(response.body, id)
}

// Whether it's one which says that the check failed.
pub spec fn is_failure(sent: web.SendResult, id: Str) -> Bool {
  sent is :response(response)
    and response.status == 200
    and not response.truncated
    and protocol.says_failed(response.body, id)
}

// Whether the time ran out while connecting, waiting for a status or reading a 200's body.
pub spec fn is_timeout(sent: web.SendResult) -> Bool {
  sent is :timed_out | :not_sent(:timed_out) | :truncated(200, :timed_out | :stalled | :out_of_time)
}

pub fn classify(sent: web.SendResult, id: Str) -> Attempt {
  claim (result is :settled(:passed)) == is_pass(sent, id)
  claim (result is :settled(:failed(_))) == is_failure(sent, id)
  claim (result is :timed_out) == is_timeout(sent)
  claim result is not :settled(:timed_out | :unavailable)

  // A status other than 200 means the same, whatever became of the rest of its response.
  claim if sent is not :canceled(_) and sent.status() is some(status) and status != 200 {
    if is_temporary(status) { result is :temporary_error } else { result is :settled(:error(_)) }
  }

  match sent {
    :canceled(_) => :settled(:unfinished)
    :response(response) if response.status != 200 => classify_status(response.status)
    :truncated(status, _) | :too_large(status, _) if status != 200 => classify_status(status)
    :response(response) => classify_answer(response, id)
    :timed_out | :not_sent(:timed_out) => :timed_out
    :truncated(_, :timed_out | :stalled | :out_of_time) => :timed_out
    :not_sent(reason) if reason.is_lasting() => :settled(:error(sent.describe()))
    :not_sent(_) | :lost(_) | :truncated(_, _) => :temporary_error
    :too_large(_, _) | :invalid(_) => :settled(:error(sent.describe()))
  }
}

fn classify_answer(response: web.Response, id: Str) -> Attempt {
  if response.truncated {
    return :settled(:error("the answer is too large or incomplete"))
  }

  answer = protocol.read_answer(response.body, id)
  if answer is :error(_) and was_cut_off(response) { :temporary_error } else { :settled(answer) }
}

fn classify_status(status: u16) -> Attempt {
  if is_temporary(status) { return :temporary_error }
  :settled(:error("the service responded with status {status}"))
}

fn is_temporary(status: u16) -> Bool { status is 408 | 429 | 500 | 502 | 503 | 504 }

// If a body has no stated length, a broken connection only shows in a JSON object that doesn't end.
fn was_cut_off(response: web.Response) -> Bool {
  if not response.maybe_truncated { return false }

  text = response.body.trim_partial_char().utf8_lossy()
  start = text.trim_prefix(byte_order_mark).trim_start()
  if not start.starts_with("\{") { return start.is_empty() }
  json.complete_partial(start) is some(closed) and not start.starts_with(closed)
}
