// These tests break each rule in `State.rules` on purpose. The routes never break most of them, so
// nothing else would notice if one were weakened or removed.
import ./sample { blocked, day, moved, reopened, split, unblocked }

const red_team = Team { name: "Red", time_zone: "UTC" }

// Returns whether the rules let `user_id` make this edit, starting from a State in which Ann leads
// the team "red" and Bo is a member of it. It has one event.
fn is_allowed(user_id: Str, make_edit: fn(edit State)) -> Bool {
  var before = State {}
  before.teams.insert("red", Private("red", red_team))
  before.seats.insert(("red", "ann"), :lead)
  before.seats.insert(("red", "bo"), :member)
  add_event(edit before, 0)
  var after = copy before, tx = saved_state.fake_tx(user_id, Moment.epoch())
  make_edit(edit after)
  saved_state.run_rules(before, after, edit tx)
  tx.broken_rule is none
}

fn add_event(edit state: State, number: Int, column: Str = "Doing", owner: Str = "red") {
  saved = SavedEvent { id: "{number}", event: moved(day(0), "a", column) }
  state.events.put(("red", day(0), number), Private(owner, saved))
}

test "a saved event is never changed or removed" {
  expect not is_allowed("ann", state => add_event(edit state, 0, "Done"))
  expect not is_allowed("ann", state => state.events.remove(("red", day(0), 0)))
}

fn file_event(edit state: State, key: EventKey, event: Event) {
  state.events.insert(key, Private(key.0, SavedEvent { id: "{key.2}", event }))
}

// Each kind of event that needs its task to be on the board.
fn change_to(task: Str, at: Moment) -> Event {
  each(
    blocked(at, task),
    unblocked(at, task),
    reopened(at, task, "Doing"),
    split(at, task, "part", "Doing"),
  )
}

test "an event that isn't a move is saved only if its task is on the board by then" {
  for (key, task, is_fair) in [
    (("red", day(0), 1), "a", true),
    (("red", day(0), 1), "b", false),
    (("red", day(-1), 1), "a", false),
    (("red", day(0), -1), "a", false),  // It's at the move's time, but is replayed before it.
  ] {
    event = change_to(task, key.1)
    expect is_allowed("ann", state => file_event(edit state, key, event)) == is_fair
  }
}

test "a task that a split makes is on the board, but not in time for that split" {
  expect is_allowed("ann", state => {
    file_event(edit state, ("red", day(1), 1), split(day(1), "a", "b", "Doing"))
    file_event(edit state, ("red", day(1), 2), blocked(day(1), "b"))
  })

  own_parent = split(day(1), "b", "b", "Doing")
  expect not is_allowed("ann", state => file_event(edit state, ("red", day(1), 1), own_parent))
}

test "an event is filed under its own time, so that the replay never goes back" {
  early = moved(day(-1), "a", "Done")
  expect is_allowed("ann", state => file_event(edit state, ("red", day(-1), 1), early))
  expect not is_allowed("ann", state => file_event(edit state, ("red", day(1), 1), early))
}

test "only a team's board or lead adds to its events" {
  expect is_allowed("ann", state => add_event(edit state, 1))
  expect not is_allowed("ann", state => add_event(edit state, 1, owner: "blue"))
  expect not is_allowed(each("bo", "cy", "key:1", ""), state => add_event(edit state, 1))
}

fn use_columns(edit state: State, count: Int) {
  for i in 0..count { state.columns.insert(("red", "{i}"), day(0)) }
}

test "a board uses at most 200 columns" {
  expect is_allowed("ann", state => use_columns(edit state, 200))
  expect not is_allowed("ann", state => use_columns(edit state, 201))
}

test "a team's row stays its own" {
  expect is_allowed("ann", state => state.teams.put("red", Private("red", red_team)))
  expect not is_allowed("ann", state => state.teams.put("red", Private("blue", red_team)))
  expect not is_allowed("ann", state => state.teams.insert("blue", Private("red", red_team)))
  expect not is_allowed("ann", state => state.teams.remove("red"))
}

test "only a lead changes a team" {
  renamed = Private("red", Team { ..red_team, name: "Crimson" })
  expect is_allowed("ann", state => state.teams.put("red", renamed))
  expect not is_allowed(each("bo", "cy", ""), state => state.teams.put("red", renamed))
}

test "a team's time zone never changes" {
  in_tokyo = Team { ..red_team, time_zone: "Asia/Tokyo" }
  expect is_allowed("ann", state => state.teams.insert("blue", Private("blue", in_tokyo)))
  expect not is_allowed("ann", state => state.teams.put("red", Private("red", in_tokyo)))
}

test "only a lead changes who's in a team, though anyone may leave" {
  expect is_allowed("ann", state => state.seats.put(("red", "cy"), :member))
  expect is_allowed("bo", state => state.seats.remove(("red", "bo")))
  expect not is_allowed("bo", state => state.seats.put(("red", "bo"), :lead))
  expect not is_allowed("cy", state => state.seats.put(("red", "cy"), :member))
  expect not is_allowed("cy", state => state.seats.remove(("red", "bo")))
}

test "a team has a lead" {
  expect not is_allowed("ann", state => state.seats.remove(("red", "ann")))
  expect not is_allowed("ann", state => state.seats.put(("red", "ann"), :member))
}

fn add_members(edit state: State, count: Int) {
  for i in 0..count { state.seats.insert(("red", "{i}"), :member) }
}

test "a team has at most 500 members" {
  expect is_allowed("ann", state => add_members(edit state, 498))
  expect not is_allowed("ann", state => add_members(edit state, 499))
}

fn found_teams(edit state: State, count: Int) {
  for i in 0..count { state.founders.insert(("ann", "{i}"), Moment.epoch()) }
}

test "a member creates at most 20 teams" {
  expect is_allowed("ann", state => found_teams(edit state, 20))
  expect not is_allowed("ann", state => found_teams(edit state, 21))
}
