const noon = Moment.from_seconds(1_799_236_800)

test "passes and failures are kept through a save, and no other outcome is" (ending: Outcome) {
  var known = Answers()
  known.keep("q", ending, noon + 1us)
  reread = parse(known.encode())
  expect reread == known and reread.recall("other") is none
  expect reread.recall("q") == if ending is :passed | :failed(_) { some(ending) } else { none }
}

test "a verdict is forgotten once it's as old as the limit, or if it's dated in the future" {
  (age, max_age, is_kept) = each(
    (0s, 24h, true),
    (24h - 1us, 24h, true),
    (24h, 24h, false),
    (0s - 1us, 24h, false),
    (0s - 1_000_000h, forever, false),
    (0s, 0s, false),
  )
  var known = Answers()
  known.keep("q", each(:passed, :failed([])), noon - age)
  known.forget_old(noon, max_age)
  expect (known.recall("q") is not none) == is_kept
}

test "an empty file has no verdicts, and one that's cut short anywhere else is refused" {
  expect parse("") == Answers()

  var known = Answers()
  known.keep("p", :passed, noon)
  known.keep("q", :failed(["row 1"]), noon)
  saved = known.encode().into_bytes()
  for size in 1..saved.size { expect parse(saved[..size]) fails NotAnswers {} }
}

test "any other kind of file is refused" {
  source = each(
    "w2 passed\n",
    "\n",
    "null",
    "[]",
    `{}`,
    `{"checks": []}`,
    `{"stowcheck_answers": null}`,
    `{"stowcheck_answers": {}, "vessel": "Petrel"}`,
    `{"stowcheck_answers": {"q": {"verdict": "passed"}}}`,
    `{"stowcheck_answers": {}} x`,
  )
  expect parse(source) fails NotAnswers {}
}

fn just(ending: Outcome, given_at: Moment) -> Answers {
  var known = Answers()
  known.keep("q", ending, given_at)
  known
}

test "the later verdict stays, or the failure at a tie, whichever is saved first" {
  pass = just(:passed, noon)
  failure = just(:failed(["row 1"]), noon)
  (loser, winner) = each(
    (pass, failure),
    (pass, just(:passed, noon + 1us)),
    (pass, just(:failed([]), noon + 1us)),
    (failure, just(:passed, noon + 1us)),
  )
  (first, second) = each((loser, winner), (winner, loser))
  expiry = Expiry { started_at: noon - 1h, max_age: each(0s, 24h), postdated: Answers() }
  expect parse(updated(updated("", first, expiry), second, expiry)) == winner
}

test "a save drops what was too old at the start, and nothing that was given after it" {
  (age, max_age, is_kept) = each(
    (24h - 1us, 24h, true),
    (24h, 24h, false),
    (0s, 0s, false),
    (0s - 1us, 0s, true),
    (1_000_000h, 2_000_000h, true),
  )
  expiry = Expiry { started_at: noon, max_age, postdated: Answers() }
  saved = parse(updated(just(:passed, noon - age).encode(), Answers(), expiry))
  expect (saved.recall("q") is not none) == is_kept
}

test "a verdict that was found dated in the future is dropped, but not one that replaced it" {
  found = just(:passed, noon + 1h)
  expiry = Expiry { started_at: noon, max_age: 24h, postdated: found.dated_after(noon) }
  expect parse(updated(found.encode(), Answers(), expiry)) == Answers()

  since = just(each(:passed, :failed([])), noon + 1s)
  expect parse(updated(found.encode(), since, expiry)) == since
  expect parse(updated(since.encode(), Answers(), expiry)) == since
}
