// Who may do what. Handlers look inside rows only through these functions, and don't test the
// caller themselves.
import error
import server/api_keys
import server/http { SignedIn }
import server/private_rows { Private, Reader }
import server/saved_state { Tx }
import ./board { Stages }
import ./event { Event }
import ./state { EventId, EventKey, Role, SavedEvent, State, Team }

pub type Action = see_figures | post_events | manage_team

table may(role: Role, action: Action) -> Bool {
  :lead   | _            => true
  :member | :see_figures => true
  _       | _            => false
}

// Someone who is in a team. The reader is private, so that handlers can't read a row themselves.
pub check Viewer { reader: Reader, pub readonly role: Role }

// Someone else's team gets 404, as if it didn't exist.
pub fn admit(state: State, caller: SignedIn<Text>, team: Str, action: Action) -> Viewer {
  claim if succeeds { result.reader.owner == team }
  claim if succeeds { state.seats.row((team, caller.id)) == some(result.role) }
  claim if succeeds and action is not :see_figures { result.role is :lead }

  // A lead is always let in, and a member may look. An outsider gets the same refusal whatever the
  // team has, and whether or not it exists.
  spec seat = state.seats.row((team, caller.id))
  claim succeeds == (seat is some(:lead) or (seat is some(:member) and action is :see_figures))
  claim if seat is none {
    fails error.Error(refusal) and identical(refusal, error.not_found())
  }

  role = error.found(state.seats.get((team, caller.id)))
  if not may(role, action) {
    fail error.forbidden("only a lead may do that", code: "lead_only")
  }

  Viewer { reader: private_rows.read_as(team), role }
}

// `admit`, for a change to a team or its members. The rules are about `tx.user_id`, and their
// proofs only know that it's the caller because of this.
pub fn admit_writer(
  state: State,
  tx: Tx,
  caller: SignedIn<Text>,
  team: Str,
  action: Action,
) -> Viewer {
  if tx.user_id != caller.id { panic("a route's change is made for its caller") }
  admit(state, caller, team, action)
}

// A lead may remove anyone, and anyone may leave.
pub fn admit_to_remove(
  state: State,
  tx: Tx,
  caller: SignedIn<Text>,
  team: Str,
  member: Str,
) -> Viewer {
  admit_writer(
    state,
    tx,
    caller,
    team,
    if member == caller.id { :see_figures } else { :manage_team },
  )
}

pub fn Viewer.team_id(self) -> Str { @reader.owner }

pub fn Viewer.team(self, state: State) -> Team { read_team(state, @reader) }

// Returns the team's events that aren't withdrawn, in time order.
pub fn Viewer.events(self, state: State) -> List<Event> {
  claim every event in result { state.has_remaining(@team_id(), event) }
  claim every key: EventKey {
    if key.0 == @team_id() and state.remaining_at(key) is some(event) { result.has(event) }
  }

  var events = List<Event>()
  for row in state.events.all().under(@team_id()) {
    invariant every event in events { state.has_remaining(@team_id(), event) }
    invariant every key: EventKey {
      if key.0 == @team_id() and state.remaining_at(key) is some(event) {
        events.has(event) or _rest.rows_left().get(key) is not none
      }
    }

    saved = read_event(row.value(), @reader)
    if not saved.is_withdrawn { events.push(saved.event) }
  }

  events
}

// Returns the latest time among the events that count at `now`.
pub fn Viewer.last_event_at(self, state: State, now: Moment) -> Moment? {
  for row in state.events.all().under(@team_id()).through((@team_id(), now)).reversed() {
    saved = read_event(row.value(), @reader)
    if not saved.is_withdrawn { return saved.event.at }
  }

  none
}

// Returns the latest title that the board had given a task by `now`.
pub fn Viewer.title(self, state: State, task: Str, now: Moment) -> Text? {
  titled = state.events.all_with_key(it => it.titled, (@team_id(), task))
  [latest] = titled.through((@team_id(), now)).reversed().limit(1).values() else return none
  read_event(latest, @reader).title.map(title => copy title)
}

fn read_event(stored: Private<SavedEvent>, reader: Reader) -> read SavedEvent {
  stored.read(reader) else panic("a team owns its events")
}

fn read_team(state: State, reader: Reader) -> Team {
  stored = state.teams.get(reader.owner) else panic("a seat's or a key's team exists")
  stored.read(reader) else panic("a team owns its row")
}

// A team's board or one of its leads. It can see only what it takes to check an event or a
// withdrawal.
pub check Poster { reader: Reader }

pub fn admit_poster(state: State, tx: Tx, caller: SignedIn<Text>, team: Str) -> Poster {
  claim if succeeds {
    result.reader.owner == team
      and (api_keys.team_of(tx.members, caller) == team
        or state.seats.row((team, caller.id)) is some(:lead))
  }

  if api_keys.team_of(tx.members, caller) != team { _ = admit(state, caller, team, :post_events) }
  Poster { reader: private_rows.read_as(team) }
}

pub spec fn Poster.team_id(self) -> Str { @reader.owner }

pub fn Poster.stages(self, state: State) -> Stages { read_team(state, @reader).stages }

// Returns the team's event that has this id, even if it's withdrawn.
pub fn Poster.event(self, state: State, id: Str) -> (EventKey, SavedEvent)? {
  claim if result is some((key, saved)) {
    key.0 == @team_id()
      and state.events.row(key)?.owner == some(key.0)
      and state.event_at(key) == some(saved)
      and saved.id == id
  }

  (key, stored) = try state.events.find(it => it.id, (@reader.owner, id))
  (key, read_event(stored, @reader))
}

pub fn Poster.id_at(self, state: State, key: EventKey) -> EventId {
  read_event(state.events.get(key) else panic("the key is from an index"), @reader).id
}
