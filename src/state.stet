// The stored data, and the rules that every change to it has to pass.
import server/private_rows { Private }
import server/saved_state { Tx }
import server/store

pub type TeamName = Text where 1 <= it.char_count() <= 100

// `time_zone` is an IANA name. It decides where the team's days and weeks begin.
pub data Team { name: TeamName, time_zone: Text }

// Each `Private` row is owned by its team.
pub type State { pub teams: store.Table<Text, Private<Team>> = store.Table() }
pub State is store.Tables

pub const database = saved_state.Database<State>.new()

pub State is saved_state.Stored {
  keeps_members = true

  fn rules(before: State, after: State, edit tx: Tx) {
    State { teams } = after  // A new table won't compile until it's listed here.

    owns_itself = teams.all_changes(before.teams, (id, _, row) => row?.owner == some(id))
    tx.guard_rule("a team's row stays its own", owns_itself)
  }
}
