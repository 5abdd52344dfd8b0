// Decides which tasks are unusually old.
import ./board { Board }
import ./percentile

const recent = 84 * 24h
const min_samples = 10
const default_limit = 14 * 24h

pub type Basis = recent_tasks | default

// A task is unusually old once it's past `age`. `samples` is how many recent tasks there were to
// go by.
pub data Limit { age: Duration, basis: Basis, samples: Int }

// The limit is the age by which 85% of recent tasks were finished. A task that wasn't in progress
// when it was finished says nothing about how long work takes, so it's left out.
pub fn limit(board: Board, now: Moment) -> Limit {
  var ages = List<Duration>()
  for _, task in board.tasks {
    if task.was_started_before_finish and task.finished_at is some(at) and now - at <= recent {
      ages.push(task.age)
    }
  }

  if ages.size < min_samples {
    return Limit { age: default_limit, basis: :default, samples: ages.size }
  }

  Limit { age: percentile.of_sorted(ages.sorted(), 85), basis: :recent_tasks, samples: ages.size }
}

// Returns the ids of the tasks in progress that are older than `age`, oldest first.
pub fn older_than(board: Board, age: Duration) -> List<Text> {
  claim every id: Text {
    result.has(id)
      == (board.tasks.get(id) is some(task)
        and task.is_started
        and task.stage is not :done
        and task.age > age)
  }

  var ids =
    board.tasks.keys().filter(id => board.tasks[id].is_in_progress() and board.tasks[id].age > age)
  ids.sort_by(id => (-board.tasks[id].age, id[..]))
  ids
}
