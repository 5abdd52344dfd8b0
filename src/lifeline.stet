// What a history says of one task's place, ages, finishes and release, by the rules in NOTES.md.
// Only proofs use this, and it calls none of the code that it describes.
import ./board { Stages }
import ./event { Event, Move }
import ./task { Stage }

// The ages are in microseconds.
pub spec data Life {
  column: Text,
  stage: Stage,
  is_started: Bool,
  age: Int,
  own_age: Int?,
  finished_at: Moment?,
  first_finished_at: Moment?,
  release: Text?,
}

// Returns a task's life at `now`, after all of these events, or none if it's not on the board.
pub spec fn life_at(stages: Stages, events: [Event], id: Str, now: Moment) -> Life? {
  decreases events.size

  claim if result?.finished_at is not none { result?.stage is some(:done) }

  last = events.last() else return none
  earlier = events[..events.size - 1]
  was = life_at(stages, earlier, id, last.at)
  parent = life_at(stages, earlier, last.task, last.at)
  after_waiting(after_event(stages, last, id, was, parent), now.micros() - last.at.micros())
}

// `was` is the life of the task `id` just before the event, and `parent` is that of `event.task`.
pub spec fn after_event(stages: Stages, event: Event, id: Str, was: Life?, parent: Life?) -> Life? {
  opaque

  match event.change {
    :move(to) | :reopen(to) if event.task == id =>
      some(entering(stages, to.column, event.at, was, none))
    :split(split) if split.new_task == id =>
      some(entering(stages, split.column, event.at, was, parent))
    :plan(plan) if event.task == id => some(Life { ..(try was), release: plan.release })
    :unplan if event.task == id => some(Life { ..(try was), release: none })
    else => was
  }
}

spec fn entering(stages: Stages, column: Str, at: Moment, was: Life?, parent: Life?) -> Life {
  stage = stages.get(column) else :waiting
  finished_at: Moment? = match (was?.stage else :waiting, stage) {
    (:waiting | :active, :done) => at
    (:done, :done) => was?.finished_at
    else => none
  }

  Life {
    column,
    stage,
    is_started: stage is :active or was?.is_started == true or parent?.is_started == true,
    age: max(was?.age else 0, parent?.age else 0),
    own_age: was?.own_age else if stage is :active { some(0) } else { none },
    finished_at,
    first_finished_at: was?.first_finished_at else finished_at,
    release: was?.release else parent?.release,
  }
}

pub spec fn after_waiting(life: Life?, micros: Int) -> Life? {
  known = life else return none
  is_aging = known.is_started and known.stage is not :done | :canceled
  if not is_aging { return known }
  own_age = if known.own_age is some(own) { some(own + micros) } else { none }
  Life { ..known, age: known.age + micros, own_age }
}

// The events before the first that's later than `now`.
pub spec fn up_to(events: [Event], now: Moment) -> [Event] {
  events[..(events.find_where(event => event.at > now) else events.size)]
}

// A task is no younger at `later` than it was at `now`, when only the first `seen` events had
// happened.
pub proof fn age_only_grows(
  stages: Stages,
  events: [Event],
  seen: Int,
  id: Str,
  now: Moment,
  later: Moment,
) {
  require 0 <= seen <= events.size and now <= later
  require every i in seen..events.size { now <= events[i].at <= later }
  require every i in 1..events.size { events[i - 1].at <= events[i].at }
  decreases events.size

  claim if life_at(stages, events[..seen], id, now) is some(was) {
    life_at(stages, events, id, later) is some(life) and life.age >= was.age
  }

  if seen < events.size {
    age_only_grows(stages, events[..events.size - 1], seen, id, now, events[events.size - 1].at)
  }
}

// Whether `dropped` is `events` with one more at `position`, which puts a task in a canceled
// column.
pub spec fn adds_a_drop(stages: Stages, events: [Event], dropped: [Event], position: Int) -> Bool {
  0 <= position < dropped.size
    and identical(events, dropped[..position] + dropped[position + 1..])
    and dropped[position].placement() is some(to)
    and stages.get(to.column) is some(:canceled)
}

// Wherever a drop falls in a history, a task that's finished would have had that finish without it.
pub proof fn drop_adds_no_finish(
  stages: Stages,
  events: [Event],
  dropped: [Event],
  position: Int,
  id: Str,
  now: Moment,
) {
  require adds_a_drop(stages, events, dropped, position)
  decreases dropped.size

  spec with_drop = life_at(stages, dropped, id, now)
  spec without = life_at(stages, events, id, now)
  claim if with_drop?.finished_at is some(at) { without?.finished_at == at }

  // So it goes on, since a task that could be finished next could have been without the drop too.
  claim if (with_drop?.stage else :waiting) is :waiting | :active {
    without?.stage == with_drop?.stage
  }

  if position < events.size {
    drop_adds_no_finish(
      stages,
      events[..events.size - 1],
      dropped[..dropped.size - 1],
      position,
      id,
      events[events.size - 1].at,
    )
  }
}

// Whether `moves` is `events` with a plain move of its new task in place of each split.
pub spec fn has_moves_for_splits(events: [Event], moves: [Event]) -> Bool {
  moves.size == events.size and every i, event in events { moves[i] == unsplit(event) }
}

spec fn unsplit(event: Event) -> Event {
  :split(split) = event.change else return event
  Event { at: event.at, task: split.new_task, change: :move(Move { column: split.column }) }
}

// Whether a task's own age is the age that it has in its `plain` life, with the same finish.
pub spec fn has_plain_age(actual: Life?, plain: Life?) -> Bool {
  opaque

  life = plain else return actual is none
  actual?.stage == life.stage
    and actual?.finished_at == life.finished_at
    and if life.is_started {
      actual?.is_started == true and actual?.own_age == life.age and life.age >= 0
    } else {
      actual?.own_age is none and life.age == 0
    }
}

// A task's own age is the age that it would have had if every split had been a plain move.
pub proof fn own_age_ignores_splits(
  stages: Stages,
  events: [Event],
  moves: [Event],
  id: Str,
  now: Moment,
) {
  require has_moves_for_splits(events, moves)
  require every i in 1..events.size { events[i - 1].at <= events[i].at }
  require if events.last() is some(last) { last.at <= now }
  decreases events.size

  claim has_plain_age(life_at(stages, events, id, now), life_at(stages, moves, id, now))

  last = events.last() else return
  (earlier, earlier_moves) = (events[..events.size - 1], moves[..moves.size - 1])
  own_age_ignores_splits(stages, earlier, earlier_moves, id, last.at)
  event_keeps_plain_age(
    stages,
    last,
    id,
    life_at(stages, earlier, id, last.at),
    life_at(stages, earlier, last.task, last.at),
    life_at(stages, earlier_moves, id, last.at),
    life_at(stages, earlier_moves, unsplit(last).task, last.at),
    now.micros() - last.at.micros(),
  )
}

proof fn event_keeps_plain_age(
  stages: Stages,
  event: Event,
  id: Str,
  was: Life?,
  parent: Life?,
  plain: Life?,
  plain_parent: Life?,
  micros: Int,
) {
  require has_plain_age(was, plain) and micros >= 0

  claim has_plain_age(
    after_waiting(after_event(stages, event, id, was, parent), micros),
    after_waiting(after_event(stages, unsplit(event), id, plain, plain_parent), micros),
  )
}
