// Fills a team of the built server to its limits, kills the server, and then asks for every figure.
// It also withdraws events, cancels half the tasks and unmaps every column at those limits.
// It runs in an empty folder, with the program's path in PROGRAM and its address in URL.
import exec
import json { Json }
import time
import web
import ./built {
  batch_size, longest_name, map_columns, max_columns, max_events, put_columns, Receipt, start,
}

data Move { id: Text, at: Moment, task: Text, kind: Text = "move", column: Text, title: Text }
Move is Json { kind as "type" }
data Batch is Json { events: List<Move> }

// Each event is a new task's. They're two minutes apart, and so cover most of the year before
// `now`.
fn batch(first: Int, now: Moment) -> Batch {
  events = List.filled_by(batch_size, i => {
    number = first + i
    Move {
      id: longest_name(number),
      at: now - (max_events + batch_size - number) * 2m,
      task: longest_name(number),
      column: longest_name(number % max_columns),
      title: "t".repeat(1024),
    }
  })

  Batch { events }
}

fn check_figures(api: web.Client, team: Str, now: Moment) {
  digest = api.get("/teams/{team}/digest").json()
  if digest.at("in_progress").int() != max_events / 2 { panic("tasks are lost") }
  if digest.at("old_tasks").item(0).at("id").text() != longest_name(0) {
    panic("the oldest task isn't first")
  }

  if digest.at("old_tasks").items().count() != 1000 { panic("the digest isn't cut at 1,000") }

  outlook = api.get("/teams/{team}/forecast").json()
  if outlook.at("finish_by").at("p95").opt_text() is none { panic("there are no dates") }

  // This leaves a day to spare, in case the script runs past midnight.
  from = time.date(now - 364 * 24h)
  days = api.get("/teams/{team}/history?from={from}").json().at("days").items().list()
  if days.sum(day => day.at("finished").int()) != max_events / 2 { panic("finishes are lost") }

  page = api.get("/teams/{team}/tasks?limit=1000").json()
  if page.at("tasks").items().count() != 1000 { panic("the page isn't full") }

  task = api.get("/teams/{team}/tasks/{longest_name(1)}").json()
  if task.at("stage").text() != "done" { panic("the task isn't done") }
}

// Withdraws the oldest batch, which frees no room.
fn check_withdrawal(api: web.Client, team: Str) {
  ids = json.object().put("events", List.filled_by(batch_size, longest_name)).finish()
  receipt = api.post_json<Withdrawn>("/teams/{team}/withdrawals", ids)
  if receipt.withdrawn != batch_size { panic("a full team can't withdraw") }

  digest = api.get("/teams/{team}/digest").json()
  if digest.at("in_progress").int() != (max_events - batch_size) / 2 {
    panic("withdrawn events still count")
  }

  room = digest.at("room")
  if room.at("events").int() != 0 or room.at("columns").int() != 0 { panic("a full team has room") }
}

// Cancels every task that's still open after the withdrawal.
fn check_canceling(api: web.Client, team: Str) {
  map_columns(api, team, "canceled")
  digest = api.get("/teams/{team}/digest").json()
  if digest.at("in_progress").int() != 0 { panic("canceled tasks are in progress") }
  if digest.at("forecast").at("remaining").int() != 0 { panic("canceled tasks are work left") }

  today = api.get("/teams/{team}/history").json().at("days").item(29)
  for stage in ["done", "canceled"] {
    if today.at(stage).int() != (max_events - batch_size) / 2 { panic("a stage's count is wrong") }
  }

  page = api.get("/teams/{team}/tasks?stage=canceled&limit=1000").json()
  if page.at("tasks").items().count() != 1000 { panic("the page of canceled tasks isn't full") }
}

fn check_unmapping(api: web.Client, team: Str) {
  put_columns(api, team, `{"columns":{}}`)
  named = api.get("/teams/{team}/digest").json().at("unmapped_columns").decode<List<Text>>()
  if named != List.filled_by(max_columns, longest_name).sorted() { panic("columns aren't named") }
}

data Withdrawn is Json { withdrawn: Int }

fn main() {
  var server = start()
  api = built.join()
  team = built.new_team(api)
  map_columns(api, team, "active")

  now = Clock.now()
  for first in 0..max_events by batch_size {
    receipt = api.post_json<Receipt>("/teams/{team}/events", json.encode(batch(first, now)))
    if receipt.saved != batch_size { panic("a batch wasn't saved") }
  }

  extra = web.Request { method: "POST", body: :json(json.encode(batch(max_events, now))) }
  if api.send("/teams/{team}/events", extra).status() != 409 { panic("the quota let more in") }

  _ = exec.stop(server, :kill, 0s)
  server = start()
  check_figures(api, team, now)
  check_withdrawal(api, team)
  check_canceling(api, team)
  check_unmapping(api, team)
  if exec.stop(server, :term, 30s) is not :exited(0) { panic("the server didn't stop cleanly") }
}
