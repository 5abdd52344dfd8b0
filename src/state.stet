// The stored data, and the rules that every change to it has to pass.
import server/private_rows { Private }
import server/saved_state { Tx }
import server/store
import ./board { Stages }

pub const max_columns = 200

pub type TeamName = Text where 1 <= it.char_count() <= 100

// `time_zone` is an IANA name. It decides where the team's days and weeks begin.
pub data Team { name: TeamName, time_zone: Text, stages: Stages = Map() }

pub type Role = lead | member

pub data SeatIndexes { member: store.Index<Text>, leads: store.Index<Text> }

pub SeatIndexes is store.Indexes<(Text, Text), Role> {
  fn add_keys(edit self, key: (Text, Text), role: Role) {
    @member.add(key.1)
    if role is :lead { @leads.add(key.0) }
  }
}

// Each key begins with the team's id, and each `Private` row is owned by that team.
pub type State {
  pub teams: store.Table<Text, Private<Team>> = store.Table(),
  pub seats: store.Table<(Text, Text), Role, store.InMemory, SeatIndexes> = store.Table(),

  // Who created each team, by member and team. A quota on seats would let others use it up.
  pub founders: store.Table<(Text, Text), Moment> = store.Table(),
}

pub State is store.Tables

pub const database = saved_state.Database<State>.new()

fn State.is_lead(self, team: Str, user_id: Str) -> Bool {
  @seats.get((team, user_id)) is some(:lead)
}

pub State is saved_state.Stored {
  keeps_members = true

  fn rules(before: State, after: State, edit tx: Tx) {
    State { teams, seats, founders } = after  // A new table won't compile until it's listed here.

    owns_itself = teams.all_changes(before.teams, (id, _, row) => row?.owner == some(id))
    tx.guard_rule("a team's row stays its own", owns_itself)

    led = teams.all_changes(before.teams, (id, was, _) => {
      was is none or before.is_lead(id, tx.user_id)
    })

    tx.guard_rule("only a lead changes a team", led)

    seated = seats.all_changes(before.seats, ((team, member), _, role) => {
      is_leaving = member == tx.user_id and role is none
      is_leaving or not before.teams.has(team) or before.is_lead(team, tx.user_id)
    })

    tx.guard_rule("only a lead changes who's in a team, though anyone may leave", seated)

    // A request may break the rules that have a message, and then gets 409.
    has_lead = seats.all_changes(before.seats, ((team, _), _, _) => {
      seats.count_by(it => it.leads, team) > 0
    })

    tx.guard_rule("a team has a lead", has_lead, message: "A team needs at least one lead.")

    has_room = seats.all_changes(before.seats, ((team, _), _, _) => seats.count_under(team) <= 500)
    tx.guard_rule("a team's size", has_room, message: "A team can have at most 500 members.")

    few_teams = founders.count_under(tx.user_id) <= 20
    tx.guard_rule("a member's teams", few_teams, message: "You can create at most 20 teams.")
  }
}
