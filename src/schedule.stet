// Decides which check may run next. It makes no calls and doesn't know the time.
import ./causes { has_passed, is_ready }
import ./checklist { Checklist }
import ./outcome { Outcome }

// A check that hasn't started, and how many of its first prerequisites are known to have passed.
data Waiter { index: Size, cleared: Size }

spec fn is_accurate(list: Checklist, outcomes: [Outcome], waiter: Waiter) -> Bool {
  waiter.index < list.checks.size and every at, need in list.checks[waiter.index].needs {
    if at < waiter.cleared { has_passed(outcomes, need) }
  }
}

// A check waits for one prerequisite at a time, and moves on to the next when that passes. So a
// whole run takes linear time, and a check behind one that doesn't pass just stays where it is.
pub type Schedule {
  pub readonly list: Checklist,
  pub readonly outcomes: List<Outcome>,
  waiting_for: List<List<Waiter>>,
  ready: Deque<Size> = Deque(),
  running: Size = 0,
}
  claim @outcomes.size == @list.checks.size and @waiting_for.size == @list.checks.size
  claim every index in @ready { is_ready(@list, @outcomes, index) }
  claim every waiters in @waiting_for {
    every waiter in waiters { is_accurate(@list, @outcomes, waiter) }
  }

pub fn Schedule.new(list: Checklist) -> Schedule {
  claim result.list == list
  claim every initial in result.outcomes { initial is :unfinished }

  count = list.checks.size
  var schedule = Schedule {
    list,
    outcomes: List.filled(count, Outcome.unfinished),
    waiting_for: List.filled(count, List<Waiter>()),
  }

  for index in 0..count { schedule.advance(Waiter { index, cleared: 0 }) }

  schedule
}

// Hands out the check that has been ready for longest, or none if none is ready just now.
pub fn Schedule.start_next(edit self) -> Size? {
  // A check only starts after all of its prerequisites have passed.
  claim if result is some(index) { is_ready(@list, @outcomes, index) }
  claim @list == old @list and @outcomes == old @outcomes

  index = try @ready.pop_front()
  @running += 1
  index
}

// Records the outcome of a check that `start_next` handed out.
pub fn Schedule.finish(edit self, index: Size, ending: Outcome) {
  require @running > 0, @outcomes.get(index) is some(:unfinished)

  // No other outcome changes, so the order in which checks finish leaves no trace.
  claim @list == old @list and @outcomes == (old @outcomes).with_item_at(index, ending)

  @running -= 1
  @outcomes[index] = ending
  if ending is :passed {
    for waiter in replace(edit @waiting_for[index], []) { @advance(waiter) }
  }
}

pub fn Schedule.has_ready(self) -> Bool { not @ready.is_empty() }

pub fn Schedule.is_over(self) -> Bool { @ready.is_empty() and @running == 0 }

pub fn Schedule.all_outcomes(self) -> List<Outcome> { @outcomes }

// Has the check wait for its next prerequisite that hasn't passed, or else makes it ready.
fn Schedule.advance(edit self, waiter: Waiter) {
  proved require is_accurate(@list, @outcomes, waiter)
  claim @list == old @list and @outcomes == old @outcomes

  needs = @list.checks[waiter.index].needs
  for at in waiter.cleared..needs.size {
    if @outcomes[needs[at]] is not :passed {
      @waiting_for[needs[at]].push(Waiter { ..waiter, cleared: at })
      return
    }
  }

  @ready.push_back(waiter.index)
}
