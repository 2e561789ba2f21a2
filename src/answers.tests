const noon = Moment.from_seconds(1_799_236_800)

test "passes and failures are kept through a save, and no other outcome is" (ending: Outcome) {
  var known = Answers()
  known.keep("q", ending, noon + 1us)
  reread = parse(known.encode())
  expect reread == known and reread.recall("other") is none
  expect reread.recall("q") == if ending is :passed | :failed(_) { some(ending) } else { none }
}

test "a verdict is forgotten once it's as old as the limit, or if it's dated in the future" {
  (age, max_age, is_kept) = each(
    (0s, 24h, true),
    (24h - 1us, 24h, true),
    (24h, 24h, false),
    (0s - 1us, 24h, false),
    (0s - 1_000_000h, forever, false),
    (0s, 0s, false),
  )
  var known = Answers()
  known.keep("q", each(:passed, :failed([])), noon - age)
  known.forget_old(noon, max_age)
  expect (known.recall("q") is not none) == is_kept
}

test "an empty file has no verdicts, and one that's cut short anywhere else is refused" {
  expect parse("") == Answers()

  var known = Answers()
  known.keep("p", :passed, noon)
  known.keep("q", :failed(["row 1"]), noon)
  saved = known.encode().into_bytes()
  for size in 1..saved.size { expect parse(saved[..size]) fails json.Error { .. } }
}

test "any other kind of file is refused" {
  source = each(
    "w2 passed\n",
    "\n",
    "null",
    "[]",
    `{}`,
    `{"checks": []}`,
    `{"stowcheck_answers": null}`,
    `{"stowcheck_answers": {}, "vessel": "Petrel"}`,
    `{"stowcheck_answers": {"q": {"verdict": "passed"}}}`,
    `{"stowcheck_answers": {}} x`,
  )
  expect parse(source) fails json.Error { .. }
}
