// Short ways to write a board's history in tests.
import ./board { Stages }
import ./event { Block, Event, Move, Plan, Split }

pub const stages: Stages = Map.of_pairs([
  ("Backlog", :waiting),
  ("Doing", :active),
  ("Review", :waiting),
  ("Done", :done),
  ("Archive", :done),
  ("Dropped", :canceled),
])

// Day 0 is Monday 2027-01-04, in UTC.
pub fn day(number: Int) -> Moment { Moment.from_seconds(1_799_020_800) + number * 24h }

pub fn moved(at: Moment, task: Str, column: Str) -> Event {
  Event { at, task, change: :move(Move { column }) }
}

pub fn reopened(at: Moment, task: Str, column: Str) -> Event {
  Event { at, task, change: :reopen(Move { column }) }
}

pub fn blocked(at: Moment, task: Str) -> Event { Event { at, task, change: :block(Block {}) } }

pub fn unblocked(at: Moment, task: Str) -> Event { Event { at, task, change: :unblock } }

pub fn split(at: Moment, task: Str, new_task: Str, column: Str) -> Event {
  Event { at, task, change: :split(Split { new_task, column }) }
}

pub fn planned(at: Moment, task: Str, release: Str) -> Event {
  Event { at, task, change: :plan(Plan { release }) }
}

pub fn unplanned(at: Moment, task: Str) -> Event { Event { at, task, change: :unplan } }
