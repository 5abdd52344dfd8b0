// Fills a team of the built server to its limits, kills the server, and then asks for every figure.
// It also withdraws events and cancels half the tasks at those limits, and forecasts the most
// releases for another full team.
// It runs in an empty folder, with the program's path in PROGRAM and its address in URL.
import exec
import json { Json }
import settings
import time
import web

const max_events = 250_000
const batch_size = 1000
const max_columns = 200
const max_releases = 20

// Starts the server, and waits until it says that it's ready.
fn start() -> exec.Child {
  program = settings.program("PROGRAM") else panic("PROGRAM isn't set")
  options = exec.Start { output: :pipe, error: :inherit, overrides: exec.any_environment() }
  :started(server) = exec.start(program, options) else panic("the server didn't start")
  if Exec.stream(server, :output)?.next() is none { panic("the server didn't start") }
  server
}

fn longest_name(number: Int) -> Text { "{number}".pad_end(100, 'x') }

// Even columns have this stage, and odd ones are done.
fn map_columns(api: web.Client, team: Str, even_stage: Str) {
  stages = Map.of(List.filled_by(max_columns, i => i), i => {
    (longest_name(i), if i % 2 == 0 { copy even_stage } else { "done" })
  })

  body = json.object().put("columns", stages).finish()
  _ = api.request("/teams/{team}/columns", web.Request { method: "PUT", body: :json(body) })
}

data Move { id: Text, at: Moment, task: Text, kind: Text = "move", column: Text, title: Text }
Move is Json { kind as "type" }
data Batch is Json { events: List<Move> }

// Each event is a new task's. They're two minutes apart, and so cover most of the year before
// `now`.
fn batch(first: Int, now: Moment) -> Batch {
  events = List.filled_by(batch_size, i => {
    number = first + i
    Move {
      id: longest_name(number),
      at: now - (max_events + batch_size - number) * 2m,
      task: longest_name(number),
      column: longest_name(number % max_columns),
      title: "t".repeat(1024),
    }
  })

  Batch { events }
}

fn check_figures(api: web.Client, team: Str, now: Moment) {
  digest = api.get("/teams/{team}/digest").json()
  if digest.at("in_progress").int() != max_events / 2 { panic("tasks are lost") }
  if digest.at("old_tasks").item(0).at("id").text() != longest_name(0) {
    panic("the oldest task isn't first")
  }

  if digest.at("old_tasks").items().count() != 1000 { panic("the digest isn't cut at 1,000") }

  outlook = api.get("/teams/{team}/forecast").json()
  if outlook.at("finish_by").at("p95").opt_text() is none { panic("there are no dates") }

  // This leaves a day to spare, in case the script runs past midnight.
  from = time.date(now - 364 * 24h)
  days = api.get("/teams/{team}/history?from={from}").json().at("days").items().list()
  if days.sum(day => day.at("finished").int()) != max_events / 2 { panic("finishes are lost") }

  page = api.get("/teams/{team}/tasks?limit=1000").json()
  if page.at("tasks").items().count() != 1000 { panic("the page isn't full") }

  task = api.get("/teams/{team}/tasks/{longest_name(1)}").json()
  if task.at("stage").text() != "done" { panic("the task isn't done") }
}

// Withdraws the oldest batch, which frees no room.
fn check_withdrawal(api: web.Client, team: Str) {
  ids = json.object().put("events", List.filled_by(batch_size, longest_name)).finish()
  receipt = api.post_json<Withdrawn>("/teams/{team}/withdrawals", ids)
  if receipt.withdrawn != batch_size { panic("a full team can't withdraw") }

  digest = api.get("/teams/{team}/digest").json()
  if digest.at("in_progress").int() != (max_events - batch_size) / 2 {
    panic("withdrawn events still count")
  }

  room = digest.at("room")
  if room.at("events").int() != 0 or room.at("columns").int() != 0 { panic("a full team has room") }
}

// Cancels every task that's still open after the withdrawal.
fn check_canceling(api: web.Client, team: Str) {
  map_columns(api, team, "canceled")
  digest = api.get("/teams/{team}/digest").json()
  if digest.at("in_progress").int() != 0 { panic("canceled tasks are in progress") }
  if digest.at("forecast").at("remaining").int() != 0 { panic("canceled tasks are work left") }

  today = api.get("/teams/{team}/history").json().at("days").item(29)
  for stage in ["done", "canceled"] {
    if today.at(stage).int() != (max_events - batch_size) / 2 { panic("a stage's count is wrong") }
  }

  page = api.get("/teams/{team}/tasks?stage=canceled&limit=1000").json()
  if page.at("tasks").items().count() != 1000 { panic("the page of canceled tasks isn't full") }
}

// The first 5,000 tasks were finished 40 minutes apart, which is 252 a week. The other 120,000 will
// take 476 weeks. Each has a move, and a plan into the next of the releases.
fn planned_batch(first_task: Int, now: Moment) -> Text {
  events = List.filled_by(batch_size, i => {
    number = first_task + i / 2
    is_done = number < 5000
    event = json.object()
      .put("id", longest_name(2 * first_task + i))
      .put("at", if is_done { now - number * 40m } else { now })
      .put("task", longest_name(number))
    if i % 2 == 0 {
      event.put("type", "move").put("column", longest_name(Int(is_done))).finish()
    } else {
      event.put("type", "plan").put("release", longest_name(number % max_releases)).finish()
    }
  })

  "\{\"events\":[{events.join(",")}]}"
}

fn check_releases(api: web.Client, now: Moment) {
  team = new_team(api)
  for first_task in 0..max_events / 2 by batch_size / 2 {
    receipt = api.post_json<Receipt>("/teams/{team}/events", planned_batch(first_task, now))
    if receipt.saved != batch_size { panic("a batch of plans wasn't saved") }
  }

  var listed = json.object()
  for i in 0..max_releases {
    listed = listed.object(longest_name(i), json.object().put("due", "9999-12-31").put("share", 5))
  }

  body = json.object().object("releases", listed).finish()
  _ = api.request("/teams/{team}/releases", web.Request { method: "PUT", body: :json(body) })

  for route in ["digest", "releases"] {
    reply = api.get("/teams/{team}/{route}").json()
    releases = reply.at("releases").items().list()
    if releases.size != max_releases { panic("releases are missing") }
    for release in releases {
      p50 = release.at("forecast").at("finish_by").at("p50").decode<time.Date>()
      if time.days_between(time.date(now), p50) <= 7 * 400 { panic("a release is done too soon") }
      if release.at("done").int() != 250 { panic("a release's finishes are lost") }
      if release.at("chance").int() != 100 { panic("a release misses its date") }
    }
  }

  name = longest_name(0)
  from = time.date(now - 364 * 24h)
  days =
    api.get("/teams/{team}/history?release={name}&from={from}").json().at("days").items().list()
  if days.sum(day => day.at("finished").int()) != 250 { panic("a release's history is wrong") }

  page = api.get("/teams/{team}/tasks?release={name}&stage=done&limit=1000").json()
  if page.at("tasks").items().count() != 250 { panic("a release's tasks are wrong") }
}

fn new_team(api: web.Client) -> Text {
  team = api.post_json<Team>("/teams", `{"name":"Red"}`).id
  map_columns(api, team, "active")
  team
}

data Joined is Json { token: Text }
data Team is Json { id: Text }
data Receipt is Json { saved: Int }
data Withdrawn is Json { withdrawn: Int }

fn main() {
  url = settings.url("URL") else panic("URL isn't set")
  var api = web.Client { site: web.site(url), timeout: 60s }, server = start()
  token = api.post_json<Joined>("/join", `{"name":"ann","password":"a long password"}`).token
  api.auth = web.bearer_from_secret(copy token, url)
  team = new_team(api)

  now = Clock.now()
  for first in 0..max_events by batch_size {
    receipt = api.post_json<Receipt>("/teams/{team}/events", json.encode(batch(first, now)))
    if receipt.saved != batch_size { panic("a batch wasn't saved") }
  }

  extra = web.Request { method: "POST", body: :json(json.encode(batch(max_events, now))) }
  if api.send("/teams/{team}/events", extra).status() != 409 { panic("the quota let more in") }

  _ = exec.stop(server, :kill, 0s)
  server = start()
  check_figures(api, team, now)
  check_withdrawal(api, team)
  check_canceling(api, team)
  check_releases(api, now)
  if exec.stop(server, :term, 30s) is not :exited(0) { panic("the server didn't stop cleanly") }
}
