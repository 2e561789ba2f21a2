// The verdicts that are kept between runs, and the form of their file.
import json { Json }
import ./fingerprint { Fingerprint }
import ./outcome { Outcome }
import ./schedule { Results }

pub type Verdict = passed | failed(details: List<Text>)
pub data Answer { verdict: Verdict, given_at: Moment }
pub data Answers { by_question: Map<Fingerprint, Answer> }

// The field has no default, so that no other JSON is taken for an answers file and overwritten.
pub Answers is Json {
  is_saved = true
  by_question as "stowcheck_answers"
}

pub fn Answers.new() -> Answers { Answers { by_question: Map() } }

pub fn parse(source: [u8]) -> Answers {
  claim if source.size == 0 { succeeds and result.by_question.size == 0 }

  // What was saved is read back as it was.
  claim every saved: Answers {
    if source.size > 0 and json.spells(source, saved) { succeeds and result == saved }
  }

  if source.is_empty() { Answers() } else { json.decode_saved<Answers>(source) }
}

// Nothing follows the last brace, so a file that's cut short at any byte isn't JSON.
pub fn Answers.encode(self) -> Text {
  claim json.spells(result, self)

  json.encode(self)
}

// Whether the answer is younger than `max_age`, and isn't dated in the future.
pub spec fn Answer.is_fresh(self, now: Moment, max_age: Duration) -> Bool {
  @given_at <= now and now - @given_at < max_age
}

// Whether the outcome is just this verdict, with the same lines of detail.
pub spec fn Answer.says(self, ending: Outcome) -> Bool {
  match @verdict {
    :passed => ending is :passed
    :failed(details) => ending is :failed(lines) and lines == details
  }
}

// Whether these are all of the fresh answers in `whole`, and no others.
pub spec fn Answers.is_fresh_part_of(self, whole: Answers, now: Moment, max_age: Duration) -> Bool {
  every question: Fingerprint {
    if whole.by_question.get(question) is some(answer) and answer.is_fresh(now, max_age) {
      @by_question.get(question) == answer
    } else {
      not @by_question.has(question)
    }
  }
}

pub fn Answers.forget_old(edit self, now: Moment, max_age: Duration) {
  claim @is_fresh_part_of(old self, now, max_age)

  @by_question.retain((_, answer) => 0s <= now - answer.given_at < max_age)
}

// Returns the verdict that's kept for this question, as the outcome that it was.
pub fn Answers.recall(self, question: Fingerprint) -> Outcome? {
  claim match @by_question.get(question) {
    some(answer) => result is some(ending) and answer.says(ending)
    none => result is none
  }

  match (try @by_question.get(question)).verdict {
    :passed => Outcome.passed
    :failed(details) => Outcome.failed(details)
  }
}

// Keeps what came of asking this question, if that's a verdict.
pub fn Answers.keep(edit self, question: Fingerprint, ending: Outcome, given_at: Moment) {
  claim every other: Fingerprint {
    if other == question and ending is :passed | :failed(_) {
      @by_question.get(other) is some(answer)
        and answer.says(ending)
        and answer.given_at == given_at
    } else {
      @by_question.get(other) == (old @by_question).get(other)
    }
  }

  verdict: Verdict = match ending {
    :passed => :passed
    :failed(details) => :failed(details)
    :timed_out | :unavailable | :error(_) | :unfinished => return
  }

  @by_question[question] = Answer { verdict, given_at }
}

// Whether no verdict was lost, old or new, and each is as it was or as a call about it ended.
pub spec fn Answers.is_update_of(
  self,
  earlier: Answers,
  questions: [Fingerprint],
  results: Results,
) -> Bool {
  every question: Fingerprint {
    @by_question.get(question) == earlier.by_question.get(question)
      or (@by_question.get(question) is some(answer) and any index, asked in questions {
        asked == question
          and results.ended_at.get(index) is some(some(time))
          and time == answer.given_at
          and results.outcomes.get(index) is some(ending)
          and answer.says(ending)
      })
  }
    and every index, asked in questions {
      if results.ended_at.get(index) is some(some(_))
          and results.outcomes.get(index) is some(:passed | :failed(_)) {
        @by_question.has(asked)
      }
    }
}

// Keeps the verdicts that came by a call. One that was reused keeps its date.
pub fn Answers.keep_all(edit self, questions: [Fingerprint], results: Results) {
  claim @is_update_of(old self, questions, results)

  for index, question in questions {
    if results.ended_at[index] is some(time) { @keep(question, results.outcomes[index], time) }
  }
}
