// The stored data, and the rules that every change to it has to pass.
import tzdata
import zone { Zone }
import server/api_keys
import server/private_rows { Private }
import server/saved_state { Tx }
import server/store
import ./board { Stages }
import ./event { Event }
import ./release { Releases }

pub const max_columns = 200
pub const max_events = 250_000

pub type TeamName = Text where 1 <= it.char_count() <= 100

// `time_zone` is an IANA name. It decides where the team's days and weeks begin.
pub data Team {
  name: TeamName,
  time_zone: Text,
  stages: Stages = Map(),
  releases: Releases = Map(),
}

pub fn Team.zone(self) -> Zone {
  tzdata.load(@time_zone) else panic("a team's zone was checked when it was created")
}

pub type Role = lead | member

pub data SeatIndexes { member: store.Index<Text>, leads: store.Index<Text> }

pub SeatIndexes is store.Indexes<(Text, Text), Role> {
  fn add_keys(edit self, key: (Text, Text), role: Role) {
    @member.add(key.1)
    if role is :lead { @leads.add(key.0) }
  }
}

// The board chooses an event's id, so that it can safely send the event again.
pub type EventId = Text where 1 <= it.size <= 100
pub type Title = Text where 1 <= it.size <= 1024

// The title is kept apart from the event, so that a replay doesn't copy it. A split's is for the
// new task. A withdrawn event is in no figure, and is kept so that it can't be posted again.
pub data SavedEvent { id: EventId, event: Event, title: Title? = none, is_withdrawn: Bool = false }

// The team, the event's time, and how many events the team had before it, which breaks ties. So a
// team's rows are in the order that they're replayed in.
pub type EventKey = (Text, Moment, Int)

// Each is by team too, and only `id` has the withdrawn events. `placed` has those that put a task
// in a column, and `column` has the same by that column. `needs` has those that need a task to be
// on the board already, and `titled` has those that give it a title.
pub data EventIndexes {
  id: store.Index<(Text, Text)>,
  placed: store.Index<(Text, Text)>,
  column: store.Index<(Text, Text)>,
  needs: store.Index<(Text, Text)>,
  titled: store.Index<(Text, Text)>,
}

pub EventIndexes is store.Indexes<EventKey, Private<SavedEvent>> {
  fn add_keys(edit self, key: EventKey, stored: Private<SavedEvent>) {
    saved = stored.read_for_index(@id)
    @id.add_unique((key.0, saved.id))
    if saved.is_withdrawn { return }

    if saved.event.placement() is some(placed) {
      @placed.add((key.0, placed.task))
      @column.add((key.0, placed.column))
    }

    if saved.event.change is not :move(_) { @needs.add((key.0, saved.event.task)) }
    if saved.title is not none {
      @titled.add((key.0, saved.event.placement()?.task else saved.event.task))
    }
  }
}

// Each key begins with the team's id, and each `Private` row is owned by that team.
pub type State {
  pub teams: store.Table<Text, Private<Team>> = store.Table(),
  pub seats: store.Table<(Text, Text), Role, store.InMemory, SeatIndexes> = store.Table(),
  pub events: store.Table<EventKey, Private<SavedEvent>, store.InMemory, EventIndexes> =
    store.Table(),

  // Each column that the team's events name, with the time of the first such event to arrive. This
  // is for the quota, so a withdrawal takes none away.
  pub columns: store.Table<(Text, Text), Moment> = store.Table(),

  // Who created each team, by member and team. A quota on seats would let others use it up.
  pub founders: store.Table<(Text, Text), Moment> = store.Table(),
}

pub State is store.Tables

pub const database = saved_state.Database<State>.new()

fn State.is_lead(self, team: Str, user_id: Str) -> Bool {
  @seats.get((team, user_id)) is some(:lead)
}

// Whether the change is made with one of the team's keys.
fn is_board(tx: Tx, team: Str) -> Bool {
  id = tx.user_id.strip_prefix("key:") else return false
  api_keys.list(tx.members, :team(team)).any(key => key.id == id)
}

// Whether a remaining event that's replayed before the one at `key` puts the task in a column.
pub fn State.is_on_board(self, task: Str, key: EventKey) -> Bool {
  claim result == @was_placed(task, key)

  first = @events.all_with_key(it => it.placed, (key.0, task)).limit(1).keys()
  first is [placed] and placed < key
}

// Returns the first remaining event that needs this task, if the task isn't on the board by then.
// If it is, it's there for the later ones too.
pub fn State.first_stranded(self, team: Str, task: Str) -> EventKey? {
  claim if result is some(key) { @is_stranded(team, task, key) } else { @strands_none(team, task) }

  [first] = @events.all_with_key(it => it.needs, (team, task)).limit(1).keys() else return none
  if @is_on_board(task, first) { none } else { some(first) }
}

pub spec fn State.event_at(self, key: EventKey) -> SavedEvent? {
  stored = try @events.row(key)
  stored.read(private_rows.read_as(stored.owner))
}

pub spec fn State.remaining_at(self, key: EventKey) -> Event? {
  saved = try @event_at(key)
  if saved.is_withdrawn { none } else { some(saved.event) }
}

pub spec fn State.has_remaining(self, team: Str, event: Event) -> Bool {
  any key: EventKey { key.0 == team and @remaining_at(key) == some(event) }
}

// This goes by what the events say, and not by the index that the code looks them up in.
pub spec fn State.was_placed(self, task: Str, key: EventKey) -> Bool {
  any earlier: EventKey {
    earlier.0 == key.0 and earlier < key and @remaining_at(earlier)?.placement()?.task == task
  }
}

// Whether a remaining event of the team's, at `key`, needs this task before it's on the board.
pub spec fn State.is_stranded(self, team: Str, task: Str, key: EventKey) -> Bool {
  event = @remaining_at(key) else return false
  key.0 == team
    and event.task == task
    and event.change is not :move(_)
    and not @was_placed(task, key)
}

pub spec fn State.strands_none(self, team: Str, task: Str) -> Bool {
  every key: EventKey { not @is_stranded(team, task, key) }
}

// Whether the event at `key`, if one remains, is filed under its own team and time, and is a move
// or has a task that's on the board by then.
pub spec fn State.is_in_place(self, key: EventKey) -> Bool {
  event = @remaining_at(key) else return true
  @events.row(key)?.owner == some(key.0)
    and event.at == key.1
    and (event.change is :move(_) or @was_placed(event.task, key))
}

// Whether every team's remaining events can be replayed. Each change is proved to keep this true.
pub spec fn State.is_replayable(self) -> Bool {
  every key: EventKey { @is_in_place(key) }
}

pub proof fn new_state_is_replayable() { claim State {}.is_replayable() }

pub State is saved_state.Stored {
  keeps_members = true

  fn rules(before: State, after: State, edit tx: Tx) {
    // A new table won't compile until it's listed here.
    State { teams, seats, events, columns, founders } = after

    history_is_fixed = events.all_changes(before.events, (key, was, row) => {
      reader = private_rows.read_as(key.0)
      saved = (was else return true).read(reader) else return false
      row?.read(reader) == some(SavedEvent { ..saved, is_withdrawn: true })
    })

    kept_history = tx.keeps_rule(
      "a saved event is never removed, and changes only to withdrawn",
      history_is_fixed,
    )
    proved require kept_history

    // An event that the replay panics on would end a team's figures.
    replayable = events.all_changes(before.events, (key, _, row) => {
      stored = row else return true
      saved = stored.read(private_rows.read_as(key.0)) else return false
      event = saved.event
      if saved.is_withdrawn {
        placed = event.placement() else return true
        return after.first_stranded(key.0, placed.task) is none
      }

      event.at == key.1 and (event.change is :move(_) or after.is_on_board(event.task, key))
    })

    kept_replayable = tx.keeps_rule("the remaining events can be replayed", replayable)
    proved require kept_replayable

    // That rule looks only at the events that changed, and this says that those are enough.
    if not tx.skips_proof {
      proved require if before.is_replayable() { after.is_replayable() }
    }

    own_events = events.all_changes(before.events, ((team, _, _), _, row) => {
      row?.owner == some(team) and (before.is_lead(team, tx.user_id) or is_board(tx, team))
    })

    tx.guard_rule("only a team's board or lead posts or withdraws its events", own_events)

    owns_itself = teams.all_changes(before.teams, (id, _, row) => row?.owner == some(id))
    kept_owner = tx.keeps_rule("a team's row stays its own", owns_itself)
    proved require kept_owner

    led = teams.all_changes(before.teams, (id, was, _) => {
      was is none or before.is_lead(id, tx.user_id)
    })

    kept_led = tx.keeps_rule("only a lead changes a team", led)
    proved require kept_led

    // Another zone would move every past day and week, and `Team.zone` relies on the first check.
    same_zone = teams.all_changes(before.teams, (id, was, row) => {
      reader = private_rows.read_as(id)
      was is none or was?.read(reader)?.time_zone == row?.read(reader)?.time_zone
    })

    kept_zone = tx.keeps_rule("a team's time zone never changes", same_zone)
    proved require kept_zone

    seated = seats.all_changes(before.seats, ((team, member), _, role) => {
      is_leaving = member == tx.user_id and role is none
      is_leaving or not before.teams.has(team) or before.is_lead(team, tx.user_id)
    })

    kept_seated =
      tx.keeps_rule("only a lead changes who's in a team, though anyone may leave", seated)
    proved require kept_seated

    // A request may break the rules that have a message, and then gets 409.
    has_lead = seats.all_changes(before.seats, ((team, _), _, _) => {
      seats.count_by(it => it.leads, team) > 0
    })

    tx.guard_rule("a team has a lead", has_lead, message: "A team needs at least one lead.")

    has_room = seats.all_changes(before.seats, ((team, _), _, _) => seats.count_under(team) <= 500)
    tx.guard_rule("a team's size", has_room, message: "A team can have at most 500 members.")

    few_events = events.all_changes(before.events, ((team, _, _), _, _) => {
      events.count_under(team) <= max_events
    })

    tx.guard_rule("a team's events", few_events, message: "A team can have at most 250,000 events.")

    few_columns = columns.all_changes(before.columns, ((team, _), _, _) => {
      columns.count_under(team) <= max_columns
    })

    tx.guard_rule("a team's columns", few_columns, message: "A board can use at most 200 columns.")

    few_teams = founders.count_under(tx.user_id) <= 20
    tx.guard_rule("a member's teams", few_teams, message: "You can create at most 20 teams.")
  }
}
