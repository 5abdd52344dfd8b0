// How many tasks are in each column and stage.
import ./task { Task }

// `in_progress` and `blocked` overlap the four stages. A column stays in `columns` once it's empty.
pub data Counts {
  columns: Map<Text, Int> = Map(),
  waiting: Int = 0,
  active: Int = 0,
  done: Int = 0,
  canceled: Int = 0,
  in_progress: Int = 0,
  blocked: Int = 0,
}

// Counts a task in, with an `amount` of 1, or back out, with -1.
pub fn Counts.add(edit self, task: Task, amount: Int) {
  @columns[task.column] = (@columns.get(task.column) else 0) + amount
  match task.stage {
    :waiting => @waiting += amount
    :active => @active += amount
    :done => @done += amount
    :canceled => @canceled += amount
  }

  if task.is_in_progress() { @in_progress += amount }
  if task.blocked_by is not none { @blocked += amount }
}
