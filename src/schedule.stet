// Decides which check may run next, and when a kept verdict counts. It makes no calls and reads no
// clock.
part proofs/schedule

import ./causes { has_passed, is_possible, is_ready }
import ./checklist { Check, Checklist, Service, service_count }
import ./outcome { Outcome }

// How many checks each service may have running at once.
pub type Places = Int where it >= 1

type Stage =
  | waiting(cleared: Size)  // its first `cleared` prerequisites are known to have passed
  | ready
  | running
  | finished

// The queue that a check joins when it's ready. Each service has one, and kept verdicts the last.
type Lane = Int where 0 <= it <= reuse_lane

const reuse_lane = service_count
const lane_count = service_count + 1

fn lane_of(check: Check, kept: Outcome?) -> Lane {
  if kept is none { Int(check.kind.service) } else { reuse_lane }
}

// Where each check is. It's a type of its own because a check is briefly in no queue as it moves.
type Queues {
  stages: List<Stage>,
  lanes: List<Lane>,
  waiting_for: List<List<Size>>,                             // the checks that wait for each check
  ready: [Deque<Size>; lane_count] = [Deque(); lane_count],  // for each lane
}

// A check waits for one prerequisite at a time, and moves on to the next when that passes. So a
// whole run takes linear time, and a check behind one that doesn't pass just stays where it is.
pub type Schedule {
  pub readonly list: Checklist,
  pub readonly places: Places,
  pub readonly kept: List<Outcome?>,  // each check's verdict from an earlier run
  pub readonly outcomes: List<Outcome>,
  pub readonly ended_at: List<Moment?>,  // when each check's calls ended, if it had any
  queues: Queues,
  running: [Size; service_count] = [0; service_count],  // for each service
}
  claim @queues.is_accurate(@list, @outcomes, [])
  claim @queues.follows(@list, @kept, @outcomes) and @queues.ready[reuse_lane].size == 0
  claim @ended_at.size == @kept.size and every index, earlier in @kept {
    (@ended_at[index] is not none) == (earlier is none and @has_finished(index))
  }
  claim every service: Service { @running[Int(service)] == @running_at(service) }
  // Neither service ever has more checks running than it has places.
  claim every service: Service { @running_at(service) <= @places }
  // A check that has been handed out stays that way.
  claim every pub method {
    @list == old @list and @places == old @places and every index in 0..@list.checks.size {
      if (old self).has_started(index) { @has_started(index) }
    }
  }

// Where a check's outcome came from.
pub type Source =
  | asked(ended_at: Moment)  // its own calls, whatever came of them
  | reused                   // a kept verdict
  | neither                  // it was skipped, or a signal came before its first call

// What came of each check, in the checklist's order.
pub data Results { outcomes: List<Outcome>, sources: List<Source> }

pub fn Results.asked_count(self) -> Int { @sources.count(source => source is :asked(_)) }

pub fn Results.reused_count(self) -> Int { @sources.count(source => source is :reused) }

// Whether each kept verdict took the place of its check's calls, if its prerequisites passed.
pub spec fn Results.stem_from(self, list: Checklist, kept: [Outcome?]) -> Bool {
  is_possible(list, @outcomes)
    and reuses(list, kept, @outcomes)
    and @sources.size == kept.size
    and every index, earlier in kept {
      match @sources[index] {
        :asked(_) => earlier is none
        :reused => earlier is some(verdict) and @outcomes[index] == verdict
        :neither => @outcomes[index] is :unfinished
      }
    }
}

pub spec fn Schedule.is_running(self, index: Int) -> Bool {
  @queues.stages.get(index) is some(:running)
}

pub spec fn Schedule.has_finished(self, index: Int) -> Bool {
  @queues.stages.get(index) is some(:finished)
}

pub spec fn Schedule.has_started(self, index: Int) -> Bool {
  @is_running(index) or @has_finished(index)
}

// Whether all of the check's prerequisites have passed, and it hasn't been handed out.
pub spec fn Schedule.is_due(self, index: Int) -> Bool {
  is_ready(@list, @outcomes, index) and not @has_started(index)
}

// How many of the service's checks are running.
pub spec fn Schedule.running_at(self, service: Service) -> Int {
  range_list(0, @list.checks.size)
    .count(index => @is_running(index) and @list.checks[index].kind.service == service)
}

// Whether the check is due, and its own service has a free place. The other one has no say in that.
pub spec fn Schedule.can_start(self, index: Int) -> Bool {
  @is_due(index) and @running_at(@list.checks[index].kind.service) < @places
}

// Whether the checks that have finished are just those whose prerequisites passed.
pub spec fn Schedule.is_complete(self) -> Bool {
  every index in 0..@list.checks.size { @has_finished(index) == is_ready(@list, @outcomes, index) }
}

// Whether each kept verdict counts exactly when all of its check's prerequisites have passed.
pub spec fn reuses(list: Checklist, kept: [Outcome?], outcomes: [Outcome]) -> Bool {
  kept.size == outcomes.size and every index, earlier in kept {
    if earlier is some(verdict) {
      outcomes[index] == if is_ready(list, outcomes, index) { verdict } else { :unfinished }
    }
  }
}

pub fn Schedule.new(list: Checklist, places: Places, kept: List<Outcome?>) -> Schedule {
  require kept.size == list.checks.size
  claim result.list == list and result.places == places and result.kept == kept
  claim reuses(list, kept, result.outcomes)
  claim every index, earlier in kept {
    if earlier is none {
      result.outcomes[index] is :unfinished and not result.has_started(index)
    }
  }

  count = list.checks.size
  var outcomes = List.filled(count, Outcome.unfinished)
  var queues = Queues {
    stages: List.filled(count, Stage.waiting(0)),
    lanes: List.filled_by(count, index => lane_of(list.checks[index], kept[index])),
    waiting_for: List.filled(count, List<Size>()),
  }

  queues.advance_all(list, outcomes, List.filled_by(count, index => Size(index)))
  queues.reuse_all(list, kept, edit outcomes)
  Schedule { list, places, kept, outcomes, ended_at: List.filled(count, none), queues }
}

// Hands out the check that has been ready for longest at a service with a free place, if any.
pub fn Schedule.start_next(edit self) -> Size? {
  // A check only starts after all of its prerequisites have passed.
  claim if result is some(index) { is_ready(@list, @outcomes, index) }
  claim @list == old @list and @outcomes == old @outcomes

  // A check that has a kept verdict is never handed out, so it takes no place.
  claim if result is some(index) { @kept[index] is none }

  // No check is handed out twice, and none is held back while its own service has a free place.
  claim if result is some(index) { not (old self).has_started(index) and @is_running(index) }
  claim (result is none) == every index in 0..@list.checks.size { not (old self).can_start(index) }

  // No other check counts as handed out.
  claim every index in 0..@list.checks.size {
    @is_running(index) == ((old self).is_running(index) or result == index)
      and @has_finished(index) == (old self).has_finished(index)
  }

  service = try @next_service()
  index = try @queues.ready[Int(service)].pop_front()
  @queues.stages[index] = :running
  @running[Int(service)] += 1

  // Without this step, the claim that `running` is the true count needs the prover's long search.
  prove every each_service: Service {
    @running[Int(each_service)] == @running_at(each_service)
  } by {
    count_differs_at(
      range_list(0, @list.checks.size),
      index,
      other => @is_running(other) and @list.checks[other].kind.service == each_service,
      other => (old self).is_running(other) and @list.checks[other].kind.service == each_service,
    )
  }

  index
}

// Records the outcome of a check that `start_next` handed out, and reuses the verdicts that it
// frees.
pub fn Schedule.finish(edit self, index: Size, ending: Outcome, now: Moment) {
  require @queues.stages.get(index) is some(:running)

  // A kept verdict counts at once, whether or not there's a free place.
  claim @list == old @list and @kept == old @kept and reuses(@list, @kept, @outcomes)

  claim @ended_at == (old @ended_at).with_item_at(index, some(now))

  // No other outcome changes, so the order in which checks finish leaves no trace.
  claim @outcomes[index] == ending and every other, earlier in @kept {
    if earlier is none and other != index { @outcomes[other] == (old @outcomes)[other] }
  }

  // Of the checks that need a call, just this one counts as having had its turn.
  claim every other, earlier in @kept {
    if earlier is none {
      @has_finished(other) == ((old self).has_finished(other) or other == index)
        and @has_started(other) == (old self).has_started(other)
    }
  }

  @running[Int(@list.checks[index].kind.service)] -= 1
  @ended_at[index] = now
  @queues.record(@list, edit @outcomes, index, ending)
  @queues.reuse_all(@list, @kept, edit @outcomes)
}

pub fn Schedule.has_next(self) -> Bool {
  claim result == any index in 0..@list.checks.size { @can_start(index) }

  @next_service() is not none
}

// Returns a service that has both a ready check and a free place.
fn Schedule.next_service(self) -> Service? {
  for service in Service.all {
    if @running[Int(service)] < @places and not @queues.ready[Int(service)].is_empty() {
      return service
    }
  }

  none
}

pub fn Schedule.is_over(self) -> Bool {
  // It's over as soon as every check whose prerequisites passed has had its turn, and no sooner.
  claim result == @is_complete()

  @queues.ready.all(queue => queue.is_empty()) and @running == [0; service_count]
}

// It's given the list and the kept verdicts because a proof can't tell which ones a schedule that
// tasks share was made from.
pub fn Schedule.results_of(self, list: Checklist, kept: List<Outcome?>) -> Results {
  require list == @list and kept == @kept
  claim result.outcomes == @outcomes and result.stem_from(list, kept)
  claim every index, source in result.sources {
    @ended_at[index] == if source is :asked(time) { some(time) } else { none }
  }

  Results { outcomes: @outcomes, sources: List.filled_by(kept.size, index => @source_of(index)) }
}

fn Schedule.source_of(self, index: Size) -> Source {
  if @ended_at[index] is some(time) { return :asked(time) }
  if @queues.stages[index] is :finished { :reused } else { :neither }
}

// Whether each check that has finished in both ended the same way.
pub spec fn has_same_answers(one: Schedule, other: Schedule) -> Bool {
  every index in 0..one.list.checks.size {
    if one.has_finished(index) and other.has_finished(index) {
      one.outcomes.get(index) == other.outcomes.get(index)
    }
  }
}

// Given the same answers, which checks get a turn doesn't depend on the order in which they came.
pub proof fn order_is_ignored(one: Schedule, other: Schedule) {
  require one.list == other.list, one.is_complete(), other.is_complete()
  require has_same_answers(one, other)

  claim one.outcomes == other.outcomes

  agree_up_to(one, other, one.list.checks.size)
}

// If each kept verdict is the one that a call gives, reusing it changes no outcome.
pub proof fn reuse_is_ignored(reusing: Schedule, asking: Schedule) {
  require reusing.list == asking.list, reusing.is_complete(), asking.is_complete()
  require every index, earlier in reusing.kept {
    if reusing.has_finished(index) and asking.has_finished(index) {
      asking.outcomes[index] == (earlier else reusing.outcomes[index])
    }
  }

  claim reusing.outcomes == asking.outcomes

  order_is_ignored(reusing, asking)
}

// Gives each ready check that has a kept verdict that outcome, which may make others ready.
fn Queues.reuse_all(edit self, list: Checklist, kept: [Outcome?], edit outcomes: List<Outcome>) {
  proved require @is_accurate(list, outcomes, []) and @follows(list, kept, outcomes)
  claim @is_accurate(list, outcomes, []) and @follows(list, kept, outcomes)
  claim @ready[reuse_lane].size == 0
  claim has_same_calls(kept, old @stages, @stages, old outcomes, outcomes)

  while @ready[reuse_lane].pop_front() is some(index) {
    invariant @is_accurate(list, outcomes, []) and @follows(list, kept, outcomes)

    verdict = kept[index] else panic("only a check with a kept verdict is in this lane")
    @stages[index] = :running
    @record(list, edit outcomes, index, verdict)
  }
}

// Ends a running check. If it passed, those that were waiting for it move on.
fn Queues.record(
  edit self,
  list: Checklist,
  edit outcomes: List<Outcome>,
  index: Size,
  ending: Outcome,
) {
  proved require @is_accurate(list, outcomes, []) and @stages.get(index) is some(:running)
  claim @is_accurate(list, outcomes, []) and @lanes == old @lanes
  claim outcomes == (old outcomes).with_item_at(index, ending)
  claim has_same_turns((old @stages).with_item_at(index, :finished), @stages)

  @stages[index] = :finished
  outcomes[index] = ending
  if ending is :passed {
    released = replace(edit @waiting_for[index], [])
    @advance_all(list, outcomes, released)
  }
}

// Puts each of these checks, which are in no queue, in the one where it belongs.
fn Queues.advance_all(edit self, list: Checklist, outcomes: [Outcome], loose: [Size]) {
  proved require @is_accurate(list, outcomes, loose)
  claim @is_accurate(list, outcomes, []) and has_same_turns(old @stages, @stages)

  for done, index in loose {
    // The checks that the loop hasn't reached are the only ones that are still in no queue.
    invariant @is_accurate(list, outcomes, loose[done..]) and has_same_turns(old @stages, @stages)

    @advance(list, outcomes, index, proof_only(loose[done + 1..]))
  }
}

// Has the check wait for its next prerequisite that hasn't passed, or else makes it ready.
fn Queues.advance(
  edit self,
  list: Checklist,
  outcomes: [Outcome],
  index: Size,
  still_loose: ProofOnly<List<Size>>,
) {
  proved require @is_accurate(list, outcomes, [index] + still_loose)
  claim @is_accurate(list, outcomes, still_loose) and has_same_turns(old @stages, @stages)

  :waiting(cleared) = @stages[index] else panic("only a check that's waiting is in no queue")
  needs = list.checks[index].needs
  for at in cleared..needs.size {
    if outcomes[needs[at]] is not :passed {
      @stages[index] = :waiting(at)
      @waiting_for[needs[at]].push(index)
      return
    }
  }

  @stages[index] = :ready
  @ready[@lanes[index]].push_back(index)
}
