// The route that takes a board's events.
import error
import format { Flat }
import json { Json }
import server/http { Request, Response, SignedIn }
import server/private_rows { Private }
import server/verbs { Verbs }
import ./access { Poster }
import ./board
import ./event { Change, Event, TaskId }
import ./state { database, EventId, EventKey, SavedEvent, State, Title }

// An earlier time is most likely a board's placeholder, and would make a task decades old.
const earliest_time = Moment.from_seconds(946_684_800)  // 2000-01-01

// How far a board's clock may be ahead of ours.
const max_clock_skew = 5m

pub fn add_routes(edit router: http.Router<Text>) {
  options = http.Options { max_body: 4 << 20, cpu: 2s, caller_kinds: ["_", "team_key"] }
  router.with(options, group => group.write("POST /teams/:team/events", post))
}

data Posted is Json { id: EventId, at: Moment, task: TaskId, title: Title?, change: Flat<Change> }
type PostedList = List<Posted> where it.size <= 1000, "can have at most 1,000 events"
data Batch is Json { events: PostedList }
data Receipt is Json { saved: Int = 0, repeated: Int = 0 }

// Saves all of a batch, or none of it.
fn post(caller: SignedIn<Text>, request: Request, team: Str, batch: Batch) -> Response {
  database.write(request, caller, (state, tx) => {
    poster = access.admit_poster(state, tx, caller, team)
    http.json_of(200, record(edit state, poster, team, batch.events, tx.now))
  })
}

fn record(edit state: State, poster: Poster, team: Str, events: [Posted], now: Moment) -> Receipt {
  proved require poster.team_id() == team

  claim keeps_events(old state, state)
  claim adds_in_place(old state, state, team)
  claim if succeeds { result.saved + result.repeated == events.size }

  // A receipt means that the team has each event as it was sent, and `saved` of them are new.
  claim if succeeds {
    every posted in events { has_event(state, team, posted) }
  }

  claim if succeeds {
    state.events.size() == (old state).events.size() + result.saved
  }

  stages = poster.stages(state)
  var receipt = Receipt {}

  // A task has to be on the board before it can be blocked, so take them in time order.
  order = List.filled_by(events.size, i => i).sorted_by(i => events[i].at)
  for done, index in order {
    invariant every i in order[..done] { has_event(state, team, events[i]) }

    Posted { id, at, task, title, change } = events[index]
    event = Event { at, task, change: change.value }
    sent = SavedEvent { id, event, title }
    if poster.event(state, id) is some((_, earlier)) {
      as_sent = SavedEvent { ..earlier, is_withdrawn: false }
      if as_sent != sent { fail refusal_error(:id_reused, index) }
      receipt.repeated += 1
      continue
    }

    key: EventKey = (copy team, at, state.events.count_under(team))
    if refusal(state, key, stages, event, now) is some(why) { fail refusal_error(why, index) }
    save(edit state, key, sent)
    receipt.saved += 1
  }

  receipt
}

spec fn keeps_events(before: State, after: State) -> Bool {
  every key: EventKey {
    if before.events.row(key) is some(row) { identical(after.events.row(key), some(row)) }
  }
}

spec fn has_event(state: State, team: Str, posted: Posted) -> Bool {
  event = Event { at: posted.at, task: posted.task, change: posted.change.value }
  any key: EventKey {
    key.0 == team
      and state.event_at(key) is some(saved)
      and (saved.id == posted.id and saved.event == event and saved.title == posted.title)
  }
}

spec fn adds_in_place(before: State, after: State, team: Str) -> Bool {
  every key: EventKey {
    if before.events.row(key) is none and after.events.row(key) is not none {
      key.0 == team and after.remaining_at(key) is not none and after.is_in_place(key)
    }
  }
}

table Refusal        | status: u16 | field: Str | message: Literal {
  id_reused          | 409         | "id"       | "is already the id of a different event"
  too_early          | 400         | "at"       | "is before the year 2000"
  in_the_future      | 400         | "at"       | "is in the future"
  split_into_itself  | 400         | "new_task" | "is the task that's being split"
  unknown_task       | 409         | "task"     | "hadn't been moved to any column by then"
  reopened_into_done | 409         | "column"   | "is a done column"
}

fn refusal_error(why: Refusal, index: Int) -> error.Error {
  failure = error.new(why.status, "{why.message}", code: "{why}")
  error.with_field(failure, "events[{index}].{why.field}")
}

// Events may come late and in any order, so this asks nothing about where a task is. It only has to
// be on the board, which no later event can undo, and no withdrawal may.
fn refusal(
  state: State,
  key: EventKey,
  stages: board.Stages,
  event: Event,
  now: Moment,
) -> Refusal? {
  if event.at < earliest_time { return :too_early }
  if event.at > now + max_clock_skew { return :in_the_future }
  match event.change {
    :move(_) => return none
    :split(split) => if split.new_task == event.task { return :split_into_itself }
    :reopen(to) => if board.stage_of(stages, to.column) is :done { return :reopened_into_done }
    :block(_) | :unblock | :plan(_) | :unplan => {}
  }

  if state.is_on_board(event.task, key) { none } else { :unknown_task }
}

fn save(edit state: State, key: EventKey, take saved: SavedEvent) {
  proved require saved.event.at == key.1 and not saved.is_withdrawn
  proved require saved.event.change is :move(_) or state.was_placed(saved.event.task, key)

  claim (old state).events.row(key) is none
    and state.events.differs_only_at((old state).events, key)
  claim state.events.size() == (old state).events.size() + 1
  claim state.event_at(key) == some(old saved) and state.is_in_place(key)
  claim every other: EventKey {
    if (old state).is_in_place(other) { state.is_in_place(other) }
  }

  spec before = state
  team = key.0
  if saved.event.placement() is some(placed) and not state.columns.has((team, placed.column)) {
    state.columns.insert((team, placed.column), saved.event.at)
  }

  state.events.insert(key, Private(team, saved))
  prove every task: Text {
    every other: EventKey {
      if before.was_placed(task, other) { state.was_placed(task, other) }
    }
  }
}
