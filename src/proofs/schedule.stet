// What the schedule's proofs know about its queues.
part of schedule

// Whether each check's stage agrees with the outcomes, and it's in the queue for that stage, once.
// The `loose` checks are waiting, but in no queue.
spec fn Queues.is_accurate(self, list: Checklist, outcomes: [Outcome], loose: [Size]) -> Bool {
  outcomes.size == list.checks.size
    and @stages.size == list.checks.size
    and @lanes.size == list.checks.size
    and @waiting_for.size == list.checks.size
    and @has_true_stages(list, outcomes)
    and @has_every_check(list, loose)
    and @has_no_strays(list, outcomes, loose)
}

// Whether each check has its own lane, and one with a kept verdict only ever ends with that
// verdict.
spec fn Queues.follows(self, list: Checklist, kept: [Outcome?], outcomes: [Outcome]) -> Bool {
  kept.size == list.checks.size and every index, earlier in kept {
    @lanes.get(index) == lane_of(list.checks[index], earlier)
      and if earlier is some(verdict) {
        @stages.get(index) is not some(:running)
          and if @stages.get(index) is some(:finished) { outcomes.get(index) == verdict }
      }
  }
}

spec fn Queues.has_true_stages(self, list: Checklist, outcomes: [Outcome]) -> Bool {
  every index, check in list.checks {
    match @stages.get(index) {
      some(:waiting(cleared)) => outcomes.get(index) is some(:unfinished)
        and every at, need in check.needs { at >= cleared or has_passed(outcomes, need) }
      some(:ready | :running) =>
        outcomes.get(index) is some(:unfinished) and is_ready(list, outcomes, index)
      some(:finished) => is_ready(list, outcomes, index)
      none => false
    }
  }
}

// Whether every check that hasn't started is in its queue, or else is loose.
spec fn Queues.has_every_check(self, list: Checklist, loose: [Size]) -> Bool {
  every index, stage in @stages {
    match stage {
      :waiting(_) => loose.has(index)
        or (@awaited(list, index) is some(need)
          and @waiting_for.get(need) is some(waiters)
          and waiters.has(index))
      :ready => @lanes.get(index) is some(lane) and @ready[lane].items().has(index)
      :running | :finished => true
    }
  }
}

// Whether no check is in two places, or in one where it doesn't belong.
spec fn Queues.has_no_strays(self, list: Checklist, outcomes: [Outcome], loose: [Size]) -> Bool {
  is_distinct(loose)
    and every index in loose { @stages.get(index) is some(:waiting(_)) }
    and every at, queue in @ready {
      is_distinct(queue.items()) and every index in queue {
        @stages.get(index) is some(:ready) and @lanes.get(index) is some(lane) and lane == at
      }
    }
    and every need, waiters in @waiting_for {
      is_distinct(waiters) and every index in waiters {
        @awaited(list, index) == need and not has_passed(outcomes, need) and not loose.has(index)
      }
    }
}

// The prerequisite that a check is waiting for.
spec fn Queues.awaited(self, list: Checklist, index: Int) -> Size? {
  :waiting(cleared) = try @stages.get(index) else return none
  (try list.checks.get(index)).needs.get(cleared)
}

// Whether the same checks are running, and the same ones have finished.
spec fn has_same_turns(before: [Stage], after: [Stage]) -> Bool {
  after.size == before.size and every index, stage in before {
    (stage is :running) == (after[index] is :running)
      and (stage is :finished) == (after[index] is :finished)
  }
}

// Whether the only change in turns and outcomes is that checks with kept verdicts have finished.
spec fn has_same_calls(
  kept: [Outcome?],
  before: [Stage],
  after: [Stage],
  old_outcomes: [Outcome],
  outcomes: [Outcome],
) -> Bool {
  every index, earlier in kept {
    (before.get(index) is some(:running)) == (after.get(index) is some(:running))
      and (before.get(index) is not some(:finished) or after.get(index) is some(:finished))
      and if earlier is none {
        (before.get(index) is some(:finished)) == (after.get(index) is some(:finished))
          and old_outcomes.get(index) == outcomes.get(index)
      }
  }
}

spec fn is_distinct(indexes: [Size]) -> Bool {
  every later in 0..indexes.size {
    every earlier in 0..later { indexes[earlier] != indexes[later] }
  }
}

// The induction for `order_is_ignored`: whether a check gets a turn depends only on earlier ones.
proof fn agree_up_to(one: Schedule, other: Schedule, count: Int) {
  require one.list == other.list,
    one.is_complete(),
    other.is_complete(),
    0 <= count <= one.list.checks.size
  require has_same_answers(one, other)

  claim every index in 0..count { one.outcomes[index] == other.outcomes[index] }

  if count > 0 { agree_up_to(one, other, count - 1) }
}
