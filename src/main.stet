// Standup Flow Figures turns a task board's events into daily counts, aging warnings and finish
// dates. NOTES.md lists the rules that must always hold.

import cores
import settings
import system
import server/auth
import server/config
import server/http
import server/members
import server/private_rows
import server/saved_state
import ./access
import ./accounts
import ./board_keys
import ./columns
import ./digest
import ./events
import ./forecasts
import ./history
import ./join_code
import ./releases
import ./state { database }
import ./task_list
import ./teams
import ./withdrawals

// A team's rows can only be read for someone who is in that team, or has its board's key. The
// rules read the rows that a change saves, and show them to nobody.
claim never uses private_rows.read_as except [access.admit, access.admit_poster, state.State.rules]

// `accounts.join` checks the join code, and package.stet rules out other ways to make an account.
claim never uses members.sign_up_by_name except [accounts.join]

fn add_routes(edit router: http.Router<Text>) {
  accounts.add_routes(edit router)
  teams.add_routes(edit router)
  columns.add_routes(edit router)
  releases.add_routes(edit router)
  board_keys.add_routes(edit router)
  events.add_routes(edit router)
  withdrawals.add_routes(edit router)
  router.with(
    http.Options { slow: :cut, cpu: 5s, memory: 1 << 30 },
    group => add_figure_routes(edit group),
  )
  router.health("/healthz", () => true)
}

// These replay a team's whole history, so they go on behind other work if that takes a while.
// Their limits leave room for the largest history that a team can save.
fn add_figure_routes(edit router: http.Router<Text>) {
  task_list.add_routes(edit router)
  history.add_routes(edit router)
  forecasts.add_routes(edit router)
  releases.add_figure_routes(edit router)
  digest.add_routes(edit router)
}

fn sign_in(request: http.SignInRequest) -> auth.SignIn<Text> {
  members.identify_caller(request, database.members())
}

fn main() {
  system.private_file_modes()  // so that this machine's other users can't read what it saves
  host = settings.host("HOST") else "127.0.0.1"
  port = settings.port("PORT") else 8080
  http_config = http.Config { max_body: 65_536, logged_params: ["team", "member"] }

  // Check the settings first, since opening the data may upgrade it, and that can't be undone.
  http_config.validate(host)
  code = join_code.from_settings()
  with saved_state.Store = database.open(), settings.Given = settings.give(code) {
    cores.each(config.core_count(port), _ => {
      http.serve(
        host,
        port,
        http_config,
        sign_in,
        http.coded_errors,
        add_routes,
        store: database.upkeep(),
      )
    })
  }
}
