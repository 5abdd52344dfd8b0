// What a board tells us.
import json { Json }

// These are in bytes, since they bound the memory that it takes to replay a team's events.
pub type TaskId = Text where 1 <= it.size <= 100
pub type Column = Text where 1 <= it.size <= 100
pub type ReleaseName = Text where 1 <= it.size <= 100
pub type Reason = Text where it.size <= 1024

pub data Move { column: Column }
pub data Block { reason: Reason = "" }
pub data Split { new_task: TaskId, column: Column }
pub data Plan { release: ReleaseName }

// A task's first move puts it on the board. A split leaves its task where it is, and puts
// `new_task` in `column`.
pub type Change =
  | move(Move)
  | block(Block)
  | unblock
  | split(Split)
  | reopen(Move)
  | plan(Plan)
  | unplan

pub Change is Json { tag = :member("type") }

pub data Event { at: Moment, task: TaskId, change: Change }

// An event changes one task, which for a split is the new one.
pub fn Event.changed_task(self) -> Str {
  if @change is :split(split) { split.new_task } else { @task }
}

pub data Placement { task: Text, column: Text }

// Returns the task that this event puts in a column, if there is one.
pub fn Event.placement(self) -> Placement? {
  match @change {
    :move(to) | :reopen(to) => Placement { task: @task, column: to.column }
    :split(split) => Placement { task: split.new_task, column: split.column }
    :block(_) | :unblock | :plan(_) | :unplan => none
  }
}
