// The verdicts that are kept between runs, and the form of their file.
import json { Json }
import ./fingerprint { Fingerprint }
import ./outcome { Outcome }
import ./schedule { Results }

pub type KeptVerdict = passed | failed(details: List<Text>)
pub data KeptAnswer { verdict: KeptVerdict, given_at: Moment }
pub data Answers { by_question: Map<Fingerprint, KeptAnswer> }

// The field has no default, so that no other JSON is taken for an answers file and overwritten.
pub Answers is Json {
  is_saved = true
  by_question as "stowcheck_answers"
}

pub fn Answers.new() -> Answers { Answers { by_question: Map() } }

pub data NotAnswers {}

pub NotAnswers is Shown {
  fn text(self) -> LogLine { "the file is cut short, or isn't an answers file" }
}

pub fn parse(source: [u8]) -> Answers {
  claim if source.size == 0 { succeeds and result.by_question.size == 0 }

  // What was saved is read back as it was.
  claim every saved: Answers {
    if source.size > 0 and json.spells(source, saved) { succeeds and result == saved }
  }

  if source.is_empty() { return Answers() }
  json.decode_saved<Answers>(source) catch _ { fail NotAnswers {} }
}

// Nothing follows the last brace, so a file that's cut short at any byte isn't JSON.
pub fn Answers.encode(self) -> Text {
  claim json.spells(result, self)

  json.encode(self)
}

// Whether the answer is younger than `max_age`, and isn't dated in the future.
pub spec fn KeptAnswer.is_fresh(self, now: Moment, max_age: Duration) -> Bool {
  @given_at <= now and now - @given_at < max_age
}

// Whether the outcome is just this verdict, with the same lines of detail.
pub spec fn KeptAnswer.says(self, ending: Outcome) -> Bool {
  match @verdict {
    :passed => ending is :passed
    :failed(details) => ending is :failed(lines) and lines == details
  }
}

// Whether these are all of the fresh answers in `whole`, and no others.
pub spec fn Answers.is_fresh_part_of(self, whole: Answers, now: Moment, max_age: Duration) -> Bool {
  every question: Fingerprint {
    if whole.by_question.get(question) is some(answer) and answer.is_fresh(now, max_age) {
      @by_question.get(question) == answer
    } else {
      not @by_question.has(question)
    }
  }
}

pub fn Answers.forget_old(edit self, now: Moment, max_age: Duration) {
  claim @is_fresh_part_of(old self, now, max_age)

  @by_question.retain((_, answer) => 0s <= now - answer.given_at < max_age)
}

// Returns the verdict that's kept for this question, as the outcome that it was.
pub fn Answers.recall(self, question: Fingerprint) -> Outcome? {
  claim match @by_question.get(question) {
    some(answer) => result is some(ending) and answer.says(ending)
    none => result is none
  }

  match (try @by_question.get(question)).verdict {
    :passed => Outcome.passed
    :failed(details) => Outcome.failed(details)
  }
}

// Keeps what came of asking this question, if that's a verdict.
fn Answers.keep(edit self, question: Fingerprint, ending: Outcome, given_at: Moment) {
  claim every other: Fingerprint {
    if other == question and ending is :passed | :failed(_) {
      @by_question.get(other) is some(answer)
        and answer.says(ending)
        and answer.given_at == given_at
    } else {
      @by_question.get(other) == (old @by_question).get(other)
    }
  }

  verdict: KeptVerdict = match ending {
    :passed => :passed
    :failed(details) => :failed(details)
    :timed_out | :unavailable | :error(_) | :unfinished => return
  }

  @by_question[question] = KeptAnswer { verdict, given_at }
}

// Whether each verdict is as a call about it ended, and none that came by a call is left out.
pub spec fn Answers.is_record_of(self, questions: [Fingerprint], results: Results) -> Bool {
  every question: Fingerprint {
    if @by_question.get(question) is some(answer) {
      any index, asked in questions {
        asked == question
          and results.sources.get(index) is some(:asked(time))
          and time == answer.given_at
          and results.outcomes.get(index) is some(ending)
          and answer.says(ending)
      }
    }
  }
    and every index, asked in questions {
      if results.sources.get(index) is some(:asked(_))
          and results.outcomes.get(index) is some(:passed | :failed(_)) {
        @by_question.has(asked)
      }
    }
}

// Returns the verdicts that came by a run's own calls, and none that it reused.
pub fn from_calls(questions: [Fingerprint], results: Results) -> Answers {
  claim result.is_record_of(questions, results)

  var own = Answers()
  for index, question in questions {
    if results.sources[index] is :asked(time) { own.keep(question, results.outcomes[index], time) }
  }

  own
}

// Whether these are all of the answers in `whole` that are dated after `now`, and no others.
pub spec fn Answers.is_future_part_of(self, whole: Answers, now: Moment) -> Bool {
  every question: Fingerprint {
    if whole.by_question.get(question) is some(answer) and answer.given_at > now {
      @by_question.get(question) == answer
    } else {
      not @by_question.has(question)
    }
  }
}

pub fn Answers.dated_after(self, now: Moment) -> Answers {
  claim result.is_future_part_of(self, now)

  var later = Answers()
  for question, answer in @by_question {
    if answer.given_at > now { later.by_question[question] = answer }
  }

  later
}

// What a run drops from the file when it saves. `postdated` has what it found dated in the future,
// since dates alone can't tell those from the verdicts that other runs have been given since.
pub data Expiry { started_at: Moment, max_age: Duration, postdated: Answers }

fn Expiry.drops(self, question: Fingerprint, answer: KeptAnswer) -> Bool {
  claim if @postdated.by_question.get(question) == answer {
    result
  } else if answer.given_at <= @started_at {
    result == not answer.is_fresh(@started_at, @max_age)
  } else {
    // A verdict that was given after the run started is never dropped for its age.
    not result or @max_age < 0s
  }

  @started_at - answer.given_at >= @max_age or @postdated.by_question.get(question) == answer
}

// Whether it was given later than the other, or is a failure that ties with a pass.
fn KeptAnswer.beats(self, other: KeptAnswer) -> Bool {
  claim if @given_at != other.given_at { result == (@given_at > other.given_at) }
  claim if @given_at == other.given_at {
    result == (@verdict is not :passed and other.verdict is :passed)
  }

  (@given_at, @verdict is :failed(_)) > (other.given_at, other.verdict is :failed(_))
}

// Whether this is what a run with these verdicts of its own may leave in place of `stored`.
spec fn Answers.is_merge_of(self, stored: Answers, own: Answers, expiry: Expiry) -> Bool {
  // A verdict in the file is lost only for its date, or to one that beats it.
  every question: Fingerprint {
    if stored.by_question.get(question) is some(answer) and not expiry.drops(question, answer) {
      @by_question.get(question) is some(kept) and (kept == answer or kept.beats(answer))
    }
  }
    // The run's own is left out only if it doesn't beat the one that stays.
    and every question: Fingerprint {
      if own.by_question.get(question) is some(answer) {
        @by_question.get(question) is some(kept) and not answer.beats(kept)
      }
    }
    // Nothing else gets in, and nothing that has expired stays.
    and every question: Fingerprint {
      if @by_question.get(question) is some(kept) {
        own.by_question.get(question) == kept
          or (stored.by_question.get(question) == kept and not expiry.drops(question, kept))
      }
    }
}

fn Answers.merge(edit self, own: Answers, expiry: Expiry) {
  claim @is_merge_of(old self, own, expiry)

  @by_question.retain((question, answer) => not expiry.drops(question, answer))
  spec unexpired = @by_question
  for question, answer in own.by_question {
    invariant every other: Fingerprint {
      if not _rest.has(other)
          and own.by_question.get(other) is some(given)
          and not (unexpired.get(other) is some(stored) and not given.beats(stored)) {
        @by_question.get(other) == given
      } else {
        @by_question.get(other) == unexpired.get(other)
      }
    }

    if @by_question.get(question) is some(stored) and not answer.beats(stored) { continue }
    @by_question[question] = answer
  }
}

// Returns what a run saves in place of a file with these contents.
pub fn updated(source: [u8], own: Answers, expiry: Expiry) -> List<u8> {
  claim before parse(given) { given == source }
  claim succeeds == (parse returned _)
  claim if succeeds {
    any parse returned stored {
      any Answers.encode(merged) returned _ {
        json.spells(result, merged) and merged.is_merge_of(stored, own, expiry)
      }
    }
  }

  var stored = parse(source)
  stored.merge(own, expiry)
  stored.encode().into_bytes()
}
