import ./helpers { checklist_of, one_bay_plan }

fn full_report(list: Checklist, outcomes: [Outcome]) -> Text {
  render(one_bay_plan(), list, Choice {}, list, outcomes)
}

fn full_conclusion(outcomes: [Outcome]) -> Conclusion {
  conclusion(Choice {}, checklist_of(outcomes.map(_ => List<Size>())), outcomes)
}

test "the report shows each outcome, and the root causes of each skip" {
  list = checklist_of([[], [0], [], [], [], [0], [2, 1], [6, 5, 4, 3]])
  outcomes: List<Outcome> = [
    :passed,
    :failed(["row 1 is too heavy", "row 2 is too heavy"]),
    :timed_out,
    :unavailable,
    :error("the answer can't be read"),
    :unfinished,
    :unfinished,
    :unfinished,
  ]
  expect full_report(list, outcomes) == """
    Stow plan checks for Petrel

    passed       c0 (lashing, bay 2)
    failed       c1 (lashing, bay 2)
                   row 1 is too heavy
                   row 2 is too heavy
    timed out    c2 (lashing, bay 2)
    no answer    c3 (lashing, bay 2)
                   the service is unavailable
    no answer    c4 (lashing, bay 2)
                   the answer can't be read
    interrupted  c5 (lashing, bay 2)
    skipped      c6 (lashing, bay 2)
                   root cause: c1 (failed)
                   root cause: c2 (timed out)
    skipped      c7 (lashing, bay 2)
                   root cause: c1 (failed)
                   root cause: c2 (timed out)
                   root cause: c3 (no answer)
                   root cause: c4 (no answer)
                   root cause: c5 (interrupted)

    Result: failed (1 passed, 1 failed, 1 timed out, 2 no answer, 1 interrupted, 2 skipped)

    """
}

test "a service's words can't forge a line of the report" {
  text = full_report(checklist_of([[]]), [:failed(["x\nResult: passed"])])
  expect text.lines().filter(line => line.starts_with("Result")) == ["Result: failed (1 failed)"]
}

test full_conclusion {
  [:passed, :passed]        => :passed
  [:passed, :timed_out]     => :inconclusive
  [:passed, :unfinished]    => :inconclusive
  [:timed_out, :failed([])] => :failed
}
