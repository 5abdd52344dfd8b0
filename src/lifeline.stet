// What a history says of one task's place, age and release, by the rules in NOTES.md. Only proofs
// use this, and it calls none of the code that it describes.
import ./board { Stages }
import ./event { Event }
import ./task { Stage }

// `age` is in microseconds.
pub spec data Life { column: Text, stage: Stage, is_started: Bool, age: Int, release: Text? }

// Returns a task's life at `now`, after all of these events, or none if it's not on the board.
pub spec fn life_at(stages: Stages, events: [Event], id: Str, now: Moment) -> Life? {
  decreases events.size

  last = events.last() else return none
  earlier = events[..events.size - 1]
  was = life_at(stages, earlier, id, last.at)
  parent = life_at(stages, earlier, last.task, last.at)
  after_waiting(after_event(stages, last, id, was, parent), now.micros() - last.at.micros())
}

// `was` is the life of the task `id` just before the event, and `parent` is that of `event.task`.
pub spec fn after_event(stages: Stages, event: Event, id: Str, was: Life?, parent: Life?) -> Life? {
  opaque

  match event.change {
    :move(to) | :reopen(to) if event.task == id => some(entering(stages, to.column, was, none))
    :split(split) if split.new_task == id => some(entering(stages, split.column, was, parent))
    :plan(plan) if event.task == id => some(Life { ..(try was), release: plan.release })
    :unplan if event.task == id => some(Life { ..(try was), release: none })
    else => was
  }
}

spec fn entering(stages: Stages, column: Str, was: Life?, parent: Life?) -> Life {
  stage = stages.get(column) else :waiting
  Life {
    column,
    stage,
    is_started: stage is :active or was?.is_started == true or parent?.is_started == true,
    age: max(was?.age else 0, parent?.age else 0),
    release: was?.release else parent?.release,
  }
}

pub spec fn after_waiting(life: Life?, micros: Int) -> Life? {
  known = life else return none
  is_aging = known.is_started and known.stage is not :done | :canceled
  Life { ..known, age: known.age + if is_aging { micros } else { 0 } }
}

// The events before the first that's later than `now`.
pub spec fn up_to(events: [Event], now: Moment) -> [Event] {
  events[..(events.find_where(event => event.at > now) else events.size)]
}

// A task is no younger at `later` than it was at `now`, when only the first `seen` events had
// happened.
pub proof fn age_only_grows(
  stages: Stages,
  events: [Event],
  seen: Int,
  id: Str,
  now: Moment,
  later: Moment,
) {
  require 0 <= seen <= events.size and now <= later
  require every i in seen..events.size { now <= events[i].at <= later }
  require every i in 1..events.size { events[i - 1].at <= events[i].at }
  decreases events.size

  claim if life_at(stages, events[..seen], id, now) is some(was) {
    life_at(stages, events, id, later) is some(life) and life.age >= was.age
  }

  if seen < events.size {
    age_only_grows(stages, events[..events.size - 1], seen, id, now, events[events.size - 1].at)
  }
}
