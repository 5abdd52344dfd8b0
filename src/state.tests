// These tests break each rule in `State.rules` on purpose. The routes never break most of them, so
// nothing else would notice if one were weakened or removed.
import ./sample { blocked, day, moved, planned, reopened, split, unblocked, unplanned }

const red_team = Team { name: "Red", time_zone: "UTC" }

// Ann leads the team "red", and Bo is a member of it. It has one event.
fn red_state() -> State {
  var state = State {}
  state.teams.insert("red", Private("red", red_team))
  state.seats.insert(("red", "ann"), :lead)
  state.seats.insert(("red", "bo"), :member)
  add_event(edit state, 0)
  state
}

fn is_allowed(user_id: Str, make_edit: fn(edit State)) -> Bool {
  is_allowed_from(red_state(), user_id, make_edit)
}

// Returns whether the rules let `user_id` make this edit.
fn is_allowed_from(before: State, user_id: Str, make_edit: fn(edit State)) -> Bool {
  var after = copy before, tx = saved_state.fake_tx(user_id, Moment.epoch())
  make_edit(edit after)
  saved_state.run_rules(before, after, edit tx)
  tx.broken_rule is none
}

fn add_event(edit state: State, number: Int, column: Str = "Doing", owner: Str = "red") {
  saved = SavedEvent { id: "{number}", event: moved(day(0), "a", column) }
  state.events.put(("red", day(0), number), Private(owner, saved))
}

fn set_withdrawn(edit state: State, key: EventKey, is_withdrawn: Bool = true) {
  stored = state.events.get(key) else panic("the test saved it")
  saved = stored.read(private_rows.read_as(key.0)) else panic("the team owns it")
  state.events.put(key, Private(key.0, SavedEvent { ..saved, is_withdrawn }))
}

const first_key: EventKey = ("red", day(0), 0)

test "a saved event is never removed, and changes only to withdrawn" {
  expect is_allowed("ann", state => set_withdrawn(edit state, first_key))
  expect not is_allowed("ann", state => add_event(edit state, 0, "Done"))
  expect not is_allowed("ann", state => state.events.remove(first_key))
  expect not is_allowed("ann", state => {
    add_event(edit state, 0, "Done")
    set_withdrawn(edit state, first_key)
  })
}

test "a withdrawn event never comes back" {
  var before = red_state()
  set_withdrawn(edit before, first_key)
  expect not is_allowed_from(before, "ann", state => set_withdrawn(edit state, first_key, false))
  expect not is_allowed_from(before, "ann", state => state.events.remove(first_key))
}

fn file_event(edit state: State, key: EventKey, event: Event) {
  state.events.insert(key, Private(key.0, SavedEvent { id: "{key.2}", event }))
}

// Each kind of event that needs its task to be on the board.
fn change_to(task: Str, at: Moment) -> Event {
  each(
    blocked(at, task),
    unblocked(at, task),
    reopened(at, task, "Doing"),
    split(at, task, "part", "Doing"),
    planned(at, task, "2.0"),
    unplanned(at, task),
  )
}

test "an event that isn't a move is saved only if its task is on the board by then" {
  for (key, task, is_fair) in [
    (("red", day(0), 1), "a", true),
    (("red", day(0), 1), "b", false),
    (("red", day(-1), 1), "a", false),
    (("red", day(0), -1), "a", false),  // It's at the move's time, but is replayed before it.
  ] {
    event = change_to(task, key.1)
    expect is_allowed("ann", state => file_event(edit state, key, event)) == is_fair
  }
}

test "a task that a split makes is on the board, but not in time for that split" {
  expect is_allowed("ann", state => {
    file_event(edit state, ("red", day(1), 1), split(day(1), "a", "b", "Doing"))
    file_event(edit state, ("red", day(1), 2), blocked(day(1), "b"))
  })

  own_parent = split(day(1), "b", "b", "Doing")
  expect not is_allowed("ann", state => file_event(edit state, ("red", day(1), 1), own_parent))
}

test "a move is withdrawn only if each remaining event still has its task on the board" {
  var before = red_state()
  needy: EventKey = ("red", day(2), 1)
  file_event(edit before, needy, change_to("a", day(2)))
  expect not is_allowed_from(before, "ann", state => set_withdrawn(edit state, first_key))
  expect is_allowed_from(before, "ann", state => {
    set_withdrawn(edit state, first_key)
    set_withdrawn(edit state, needy)
  })

  // Another move will do, unless it's replayed too late.
  at = day(each(1, 2, 3))
  file_event(edit before, ("red", at, 2), moved(at, "a", "Doing"))
  expect is_allowed_from(before, "ann", state => set_withdrawn(edit state, first_key))
    == (at < day(2))
}

test "an event is filed under its own time, so that the replay never goes back" {
  early = moved(day(-1), "a", "Done")
  expect is_allowed("ann", state => file_event(edit state, ("red", day(-1), 1), early))
  expect not is_allowed("ann", state => file_event(edit state, ("red", day(1), 1), early))
}

test "only a team's board or lead posts or withdraws its events" {
  expect is_allowed("ann", state => add_event(edit state, 1))
  expect not is_allowed("ann", state => add_event(edit state, 1, owner: "blue"))
  expect not is_allowed(each("bo", "cy", "key:1", ""), state => add_event(edit state, 1))
  expect not is_allowed(
    each("bo", "cy", "key:1", ""),
    state => set_withdrawn(edit state, first_key),
  )
}

fn use_columns(edit state: State, count: Int) {
  for i in 0..count { state.columns.insert(("red", "{i}"), day(0)) }
}

test "a board uses at most 200 columns" {
  expect is_allowed("ann", state => use_columns(edit state, 200))
  expect not is_allowed("ann", state => use_columns(edit state, 201))
}

test "a team's row stays its own" {
  expect is_allowed("ann", state => state.teams.put("red", Private("red", red_team)))
  expect not is_allowed("ann", state => state.teams.put("red", Private("blue", red_team)))
  expect not is_allowed("ann", state => state.teams.insert("blue", Private("red", red_team)))
  expect not is_allowed("ann", state => state.teams.remove("red"))
}

test "only a lead changes a team" {
  renamed = Private("red", Team { ..red_team, name: "Crimson" })
  expect is_allowed("ann", state => state.teams.put("red", renamed))
  expect not is_allowed(each("bo", "cy", ""), state => state.teams.put("red", renamed))
}

test "a team's time zone never changes" {
  in_tokyo = Team { ..red_team, time_zone: "Asia/Tokyo" }
  expect is_allowed("ann", state => state.teams.insert("blue", Private("blue", in_tokyo)))
  expect not is_allowed("ann", state => state.teams.put("red", Private("red", in_tokyo)))
}

test "only a lead changes who's in a team, though anyone may leave" {
  expect is_allowed("ann", state => state.seats.put(("red", "cy"), :member))
  expect is_allowed("bo", state => state.seats.remove(("red", "bo")))
  expect not is_allowed("bo", state => state.seats.put(("red", "bo"), :lead))
  expect not is_allowed("cy", state => state.seats.put(("red", "cy"), :member))
  expect not is_allowed("cy", state => state.seats.remove(("red", "bo")))
}

test "a team has a lead" {
  expect not is_allowed("ann", state => state.seats.remove(("red", "ann")))
  expect not is_allowed("ann", state => state.seats.put(("red", "ann"), :member))
}

fn add_members(edit state: State, count: Int) {
  for i in 0..count { state.seats.insert(("red", "{i}"), :member) }
}

test "a team has at most 500 members" {
  expect is_allowed("ann", state => add_members(edit state, 498))
  expect not is_allowed("ann", state => add_members(edit state, 499))
}

fn found_teams(edit state: State, count: Int) {
  for i in 0..count { state.founders.insert(("ann", "{i}"), Moment.epoch()) }
}

test "a member creates at most 20 teams" {
  expect is_allowed("ann", state => found_teams(edit state, 20))
  expect not is_allowed("ann", state => found_teams(edit state, 21))
}
