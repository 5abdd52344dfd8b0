// A replay that counts one release's tasks and finishes as it goes, for that release's history.
part tally_proofs

import ./board { Board, Stages }
import ./counts { Counts }
import ./event { Event }
import ./task { Task }

// `counts` has the tasks that are in the release now. `finishes` has, by task, each finish that
// still stands, if the task was in the release at the end of that day.
pub type ReleaseTally {
  board: Board,
  release: Text,
  pub readonly counts: Counts = Counts {},
  pub readonly finishes: Map<Text, Moment> = Map(),
}
  // It has each of the release's tasks in its column, and as many by stage as by column.
  claim every column: Text {
    (@counts.columns.get(column) else 0) == in_column(@board.tasks, @release, column)
  }
  claim @counts.columns.values().sum()
    == @counts.waiting + @counts.active + @counts.done + @counts.canceled

  // It has no finish that has been undone.
  claim every id, at in @finishes { @board.tasks.get(id)?.finished_at == at }

spec fn in_column(tasks: Map<Text, Task>, release: Text, column: Text) -> Int {
  tasks.values().count(task => is_in(task, release, column))
}

spec fn is_in(task: Task?, release: Text, column: Text) -> Bool {
  task is some(known) and known.release == release and known.column == column
}

pub fn ReleaseTally.new(stages: Stages, release: Str) -> ReleaseTally {
  ReleaseTally { board: Board(stages), release }
}

// `day_start` is when the day that's being counted began.
pub fn ReleaseTally.apply(edit self, event: Event, day_start: Moment) {
  id = event.changed_task()
  if @board.tasks.get(id) is some(was) and was.release == @release { @counts.add(was, -1) }
  spec before = @board.tasks
  @board.apply(event)
  prove every column: Text {
    in_column(@board.tasks, @release, column) - Int(is_in(@board.tasks.get(id), @release, column))
      == in_column(before, @release, column) - Int(is_in(before.get(id), @release, column))
  } by {
    others_count_the_same(before, @board.tasks, id, task => is_in(task, @release, column))
  }

  task = @board.tasks[id]
  if task.release == @release { @counts.add(task, 1) }

  match task.finished_at {
    // Once its day is over, no plan or unplan changes whether a finish is the release's.
    some(at) if at < day_start => {}
    some(at) if task.release == @release => @finishes[id] = at
    else => _ = @finishes.swap_remove(id)
  }
}
