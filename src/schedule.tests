import sim
import ./helpers { Sketch, checklist_of, outcomes_in_turn, sketched_checklist }

const now = Moment.epoch()

fn afresh(list: Checklist, places: Places) -> Schedule {
  Schedule(list, places, List.filled(list.checks.size, none))
}

fn Schedule.start_all(edit self) -> List<Size> {
  var started = List<Size>()
  while @start_next() is some(index) { started.push(index) }

  started
}

test "a check waits for the last of its prerequisites, whichever that is" {
  (first, last) = each((Size(0), Size(1)), (Size(1), Size(0)))
  var schedule = afresh(checklist_of([[], [], [0, 1, 0]]), 8)
  expect schedule.start_all() == [0, 1]

  schedule.finish(first, :passed, now)
  expect not schedule.has_next() and not schedule.is_over()

  schedule.finish(last, :passed, now)
  expect schedule.start_all() == [2]
}

test "nothing but a pass lets the next check start" {
  var schedule = afresh(checklist_of([[], [0]]), 8)
  expect schedule.start_all() == [0]

  schedule.finish(
    0,
    each(Outcome.failed([]), :timed_out, :unavailable, :error(""), :unfinished),
    now,
  )
  expect schedule.is_over()
}

test "in any order, each check whose prerequisites pass starts once, as soon as they have" (
  sketches: List<Sketch>,
) {
  list = sketched_checklist(sketches)
  var schedule = afresh(list, sketches.size + 1), started = List<Size>(), running = List<Size>()
  while not schedule.is_over() {
    batch = schedule.start_all()
    started.extend(batch)
    running.extend(batch)
    for index, check in list.checks {
      is_due = check.needs.all(need => schedule.outcomes[need] is :passed)
      expect started.count(other => other == index) == if is_due { 1 } else { 0 }
    }

    finished = running.swap_remove(Sim.below(running.size))
    schedule.finish(finished, sketches[finished].outcome(), now)
  }

  expect running.is_empty()
  expect schedule.outcomes == outcomes_in_turn(sketches)
}

test "with few places, each service runs as many of its due checks as fit, and no more" (
  sketches: List<Sketch>,
) {
  list = sketched_checklist(sketches)
  places = 1 + Sim.below(3)
  var schedule = afresh(list, places), running = List<Size>(), finished = List<Size>()
  while not schedule.is_over() {
    running.extend(schedule.start_all())
    for is_goods in [false, true] {
      var due = List<Size>()
      for index, check in list.checks {
        is_ours = (check.kind is :segregation) == is_goods and not finished.has(index)
        if is_ours and check.needs.all(need => schedule.outcomes[need] is :passed) {
          due.push(index)
        }
      }

      expect running.count(index => due.has(index)) == min(due.size, places)
    }

    index = running.swap_remove(Sim.below(running.size))
    schedule.finish(index, sketches[index].outcome(), now)
    finished.push(index)
  }

  expect running.is_empty()
  expect schedule.outcomes == outcomes_in_turn(sketches)
}

test "a kept verdict counts as soon as its prerequisites pass, though every place is taken" {
  kept: List<Outcome?> = [none, none, :passed, :failed(["loose"]), :passed, :passed]
  var schedule = Schedule(checklist_of([[], [], [0], [2], [3], []]), 1, kept)
  expect schedule.start_all() == [0]
  expect schedule.outcomes[2..] == [:unfinished, :unfinished, :unfinished, :passed]

  schedule.finish(0, :passed, now)
  expect schedule.outcomes[2..] == [:passed, :failed(["loose"]), :unfinished, :passed]
  expect schedule.start_all() == [1]
  expect schedule.results_of(schedule.list, kept).sources
    == [:asked(now), :neither, :reused, :reused, :neither, :reused]
}

test "whichever outcomes are kept, the rest are asked for, and it ends the same" (
  drawn: List<(Sketch, Bool)>,
) {
  sketches = drawn.map(((sketch, _)) => sketch)
  kept = drawn.map(((sketch, is_kept)) => if is_kept { some(sketch.outcome()) } else { none })
  var schedule = Schedule(sketched_checklist(sketches), 1 + Sim.below(3), kept)
  var running = List<Size>()
  while not schedule.is_over() {
    running.extend(schedule.start_all())
    index = running.swap_remove(Sim.below(running.size))
    expect kept[index] is none
    schedule.finish(index, sketches[index].outcome(), now)
  }

  expect schedule.outcomes == outcomes_in_turn(sketches)
}
