// Decides which tasks are unusually old.
import ./board { Board, Stages }
import ./event { Event }
import ./lifeline { up_to }
import ./percentile
import ./task { Task }

const recent = 84 * 24h
const min_samples = 10
const default_limit = 14 * 24h

pub type Basis = recent_tasks | default

// A task is unusually old once it's past `age`. `samples` is how many recent tasks there were to
// go by.
pub data Limit { age: Duration, basis: Basis, samples: Int }

// The limit is the age by which 85% of recent tasks were finished, each at its own age. A task that
// never entered an active column says nothing about how long work takes, so it's left out.
pub fn limit(board: Board, now: Moment) -> Limit {
  spec samples = board.tasks.values().filter_map(task => sample_of(task, now))
  claim result.samples == samples.size
  claim (result.basis is :default) == (samples.size < 10)
  claim if result.basis is :default { result.age == 14 * 24h }

  // At least 85% of them were finished by that age, and by no lower one.
  claim if result.basis is :recent_tasks {
    100 * samples.count(each => each <= result.age) >= 85 * samples.size
      and 100 * samples.count(each => each < result.age) < 85 * samples.size
  }

  var ages = List<Duration>()
  for _, task in board.tasks {
    if task.has_been_active and task.finished_at is some(at) and now - at <= recent {
      ages.push(task.own_age)
    }
  }

  prove ages == samples
  if ages.size < min_samples {
    return Limit { age: default_limit, basis: :default, samples: ages.size }
  }

  sorted = ages.sorted()
  age = percentile.of_sorted(sorted, 85)
  prove sorted.count(each => each <= age) == ages.count(each => each <= age)
  prove sorted.count(each => each < age) == ages.count(each => each < age)
  Limit { age, basis: :recent_tasks, samples: ages.size }
}

spec fn sample_of(task: Task, now: Moment) -> Duration? {
  if task.has_been_active and task.finished_at is some(at) and now - at <= 84 * 24h {
    task.own_age
  } else {
    none
  }
}

// The age that a split passes on never affects the limit. It takes a task just if that would have
// been started, and recently finished, had every split been a plain move, and at the age that it
// would then have had.
pub proof fn limit_ignores_splits(
  stages: Stages,
  events: [Event],
  moves: [Event],
  now: Moment,
  id: Str,
) {
  require lifeline.has_moves_for_splits(events, moves)
  require every i in 1..events.size { events[i - 1].at <= events[i].at }

  claim if board.rebuild(stages, events, now) returns actual {
    if board.rebuild(stages, moves, now) returns plain {
      (if actual.tasks.get(id) is some(task) { sample_of(task, now) } else { none })
        == if plain.tasks.get(id) is some(moved)
            and moved.is_started
            and moved.finished_at is some(at)
            and now - at <= 84 * 24h {
              some(moved.age)
            } else {
              none
            }
    }
  }

  lifeline.own_age_ignores_splits(stages, up_to(events, now), up_to(moves, now), id, now)
}

// Returns the ids of the tasks in progress that are older than `age`, oldest first.
pub fn older_than(board: Board, age: Duration) -> List<Text> {
  claim every id: Text {
    result.has(id)
      == (board.tasks.get(id) is some(task)
        and task.is_started
        and task.stage is not :done | :canceled
        and task.age > age)
  }

  // The oldest is first, ties go by id, and none is listed twice.
  claim every i in 1..result.size {
    (above, below) = (board.tasks[result[i - 1]].age, board.tasks[result[i]].age)
    above > below or (above == below and result[i - 1] < result[i])
  }

  var ids =
    board.tasks.keys().filter(id => board.tasks[id].is_in_progress() and board.tasks[id].age > age)
  ids.sort_by(id => (-board.tasks[id].age, id[..]))
  ids
}
