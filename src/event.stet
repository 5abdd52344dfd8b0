// What a board tells us.
import json { Json }

pub type TaskId = Text where 1 <= it.char_count() <= 100
pub type Column = Text where 1 <= it.char_count() <= 100
pub type Title = Text where 1 <= it.char_count() <= 200
pub type Reason = Text where it.char_count() <= 200

pub data Move { column: Column }
pub data Block { reason: Reason = "" }
pub data Split { new_task: TaskId, column: Column }

// A task's first move puts it on the board. A split leaves its task where it is, and puts
// `new_task` in `column`.
pub type Change = move(Move) | block(Block) | unblock | split(Split) | reopen(Move)
pub Change is Json { tag = :member("type") }

// A title is for the task that the event puts in a column.
pub data Event { at: Moment, task: TaskId, change: Change, title: Title? = none }

pub data Placement { task: Text, column: Text }

// Returns the task that this event puts in a column, if there is one.
pub fn Event.placement(self) -> Placement? {
  match @change {
    :move(to) | :reopen(to) => Placement { task: @task, column: to.column }
    :split(split) => Placement { task: split.new_task, column: split.column }
    :block(_) | :unblock => none
  }
}
