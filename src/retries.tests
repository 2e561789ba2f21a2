import semaphore
import sim
import ./attempt { each_answer, unsized }
import ./call_queue { CallQueue, Permits }
import ./checklist { Kind }
import ./helpers { one_bay_plan }
import ./services { Attempts }

fn pass() -> web.SendResult { web.reply(200, `{"check": "a", "verdict": "passed"}`) }

fn busy(seconds: Str) -> web.SendResult {
  :response(web.Response { status: 429, headers: web.Headers.of([("retry-after", seconds)]) })
}

data Trial { ending: Outcome, urls: List<Text>, elapsed: Duration }

fn ask_about(kind: Kind, max_attempts: Attempts) -> Inquiry {
  both = Services {
    weight_lashing: web.site("https://weight.example"),
    dangerous_goods: web.site("https://goods.example"),
    timeout: 1s,
    max_attempts,
  }

  ask(both, one_bay_plan(), Check { id: "a", kind, bay: 2, needs: [] })
}

// Runs one check against a service that gives these replies.
fn trial(
  take replies: List<web.SendResult>,
  kind: Kind = :lashing,
  max_attempts: Attempts = 3,
) -> Trial {
  sim.set_max_delay(0ms)
  started = Clock.monotonic()
  var http = web.FakeHttp { replies }
  ending = with Http = edit http, CallQueue = Permits() {
    :asked(outcome) = ask_about(kind, max_attempts) else panic("it wasn't asked")
    outcome
  }

  Trial {
    ending,
    urls: http.sent.map(request => request.url),
    elapsed: Clock.monotonic() - started,
  }
}

test "each kind of check goes to its own service and path" {
  expect trial([pass()], :stack_weight).urls == ["https://weight.example/checks/stack-weight"]
  expect trial([pass()], :lashing).urls == ["https://weight.example/checks/lashing"]
  expect trial([pass()], :segregation).urls == ["https://goods.example/checks/segregation"]
}

test "a temporary error is tried again, after a growing wait" {
  problem = each(
    web.reply(each(408, 429, 500, 502, 503, 504)),
    :timed_out,
    :lost(:no_response),
    :not_sent(:peer_closed),
    :truncated(200, :ended_early),
    unsized(`{"che`),
  )
  run = trial([problem, problem, pass()])
  expect run.ending == :passed and run.urls.size == 3
  expect 750ms <= run.elapsed <= 1500ms
}

// A source of random numbers that always gives the lowest one, or the highest.
type Extreme = lowest | highest

Extreme is Random {
  forward bytes
  fn below(self, limit: Int) -> Int {
    if self is :lowest { 0 } else { limit - 1 }
  }
}

test "the wait starts at 0.5 s and doubles up to 8 s, less up to half" {
  (draw, percent) = each((Extreme.highest, 100), (:lowest, 50))
  var total = 0s
  for done, wait in [500ms, 1s, 2s, 4s, 8s, 8s, 8s] {
    total += wait * percent / 100
    attempts = done + 2
    run = with Random = draw {
      trial(List.filled(attempts, web.reply(503)), max_attempts: attempts)
    }

    expect run.urls.size == attempts and run.elapsed == total
  }
}

test "a failed check or a lasting error isn't tried again" {
  failure = web.reply(200, `{"check": "a", "verdict": "failed"}`)
  expect trial([failure, pass()]).ending == :failed([])

  problem = each(
    web.reply(each(202, 302, 400, 404, 501), `{"check": "a", "verdict": "passed"}`),
    web.reply(200, "<html>"),
    unsized("<html>Please sign in</html>"),
    :not_sent(:tls_mismatch),
    :invalid("a bad header"),
    :response(web.Response {
      status: 200,
      body: copy `{"check": "a", "verdict": "passed"}`.bytes,
      truncated: true,
    }),
  )
  run = trial([problem, pass()])
  expect run.ending is :error(_) and run.urls.size == 1
}

test "a status other than 200 decides, even if the rest of its response is broken" {
  moved = trial([:truncated(302, each(:ended_early, :timed_out)), pass()])
  expect moved.ending == :error("the service responded with status 302")
  expect trial([:too_large(503, :headers), pass()]).ending == :passed
}

test "a body that wasn't cut off means the same with or without a stated length" (text: Text) {
  // No more bytes could turn any of these into an answer, if it isn't one already.
  body = each(each("<", "OK", "[", `"`, `{'check': 'a'}`, `{"check": a}`), each_answer([])) + text
  expect trial([unsized(body), pass()]) == trial([web.reply(200, body), pass()])
}

test "a check that runs out of attempts has timed out if any of them did" {
  var replies: List<web.SendResult> = [web.reply(503), :lost(:no_response), web.reply(500), pass()]
  expect trial(replies).ending == :unavailable

  replies[each(0..3)] = each(:timed_out, :not_sent(:timed_out), :truncated(200, :timed_out))
  expect trial(replies).ending == :timed_out
}

test "Retry-After is obeyed for up to a minute" {
  patient = trial([busy("60"), pass()])
  expect patient.ending == :passed and patient.elapsed == 60s

  too_long = trial([busy("61"), pass()])
  expect too_long.ending == :unavailable and too_long.elapsed == 0s
}

test "a canceled call leaves the check unfinished" {
  expect trial([:timed_out, :canceled(200), pass()]).ending == :unfinished
}

test "a check waits in just its own service's queue, and isn't asked if it's canceled first" {
  (kind, expected) = each((Kind.segregation, Inquiry.not_asked), (:lashing, :asked(:passed)))
  with Http = web.FakeHttp { replies: [pass()] }, CallQueue = Permits() {
    inquiry = semaphore.with_permit_from(
      request => CallQueue.handle(:dangerous_goods, request),
      () => tasks.limit_waits(1m, () => ask_about(kind, 3)),
    )
    expect inquiry == expected and Http.sent.is_empty() == (inquiry is :not_asked)
  }
}

test "a check that's canceled while its retry is in the queue still counts as asked" {
  with Http = web.FakeHttp { replies: [web.reply(503), pass()] }, CallQueue = Permits() {
    (inquiry, _) = tasks.all(
      () => tasks.limit_waits(1m, () => ask_about(:lashing, 3)),
      () => {
        _ = tasks.sleep(100ms)
        semaphore.with_permit_from(
          request => CallQueue.handle(:weight_lashing, request),
          () => tasks.sleep(2m),
        )
      },
    )
    expect inquiry == :asked(:unfinished) and Http.sent.size == 1
  }
}
