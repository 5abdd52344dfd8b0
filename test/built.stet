// What the scripts that fill the built server have in common.
import exec
import json { Json }
import settings
import web

pub const max_events = 250_000
pub const batch_size = 1000
pub const max_columns = 200

data Joined is Json { token: Text }
data Team is Json { id: Text }
pub data Receipt is Json { saved: Int }

// Starts the server, and waits until it says that it's ready.
pub fn start() -> exec.Child {
  program = settings.program("PROGRAM") else panic("PROGRAM isn't set")
  options = exec.Start { output: :pipe, error: :inherit, overrides: exec.any_environment() }
  :started(server) = exec.start(program, options) else panic("the server didn't start")
  if Exec.stream(server, :output)?.next() is none { panic("the server didn't start") }
  server
}

pub fn longest_name(number: Int) -> Text { "{number}".pad_end(100, 'x') }

pub fn put_columns(api: web.Client, team: Str, body: Str) {
  _ = api.request("/teams/{team}/columns", web.Request { method: "PUT", body: :json(body) })
}

// Even columns have this stage, and odd ones are done.
pub fn map_columns(api: web.Client, team: Str, even_stage: Str) {
  stages = Map.of(List.filled_by(max_columns, i => i), i => {
    (longest_name(i), if i % 2 == 0 { copy even_stage } else { "done" })
  })

  put_columns(api, team, json.object().put("columns", stages).finish())
}

// Returns a client who has joined the running server.
pub fn join() -> web.Client {
  url = settings.url("URL") else panic("URL isn't set")
  var api = web.Client { site: web.site(url), timeout: 60s }
  token = api.post_json<Joined>("/join", `{"name":"ann","password":"a long password"}`).token
  api.auth = web.bearer_from_secret(copy token, url)
  api
}

pub fn new_team(api: web.Client) -> Text { api.post_json<Team>("/teams", `{"name":"Red"}`).id }
