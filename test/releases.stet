// Forecasts the most releases for a full team of the built server.
import exec
import json
import time
import web
import ./built { batch_size, longest_name, max_events, Receipt }

const max_releases = 20

// The first 5,000 tasks were finished 40 minutes apart, which is 252 a week. The other 120,000 will
// take 476 weeks. Each has a move, and a plan into the next of the releases.
fn planned_batch(first_task: Int, now: Moment) -> Text {
  events = List.filled_by(batch_size, i => {
    number = first_task + i / 2
    is_done = number < 5000
    event = json.object()
      .put("id", longest_name(2 * first_task + i))
      .put("at", if is_done { now - number * 40m } else { now })
      .put("task", longest_name(number))
    if i % 2 == 0 {
      event.put("type", "move").put("column", longest_name(Int(is_done))).finish()
    } else {
      event.put("type", "plan").put("release", longest_name(number % max_releases)).finish()
    }
  })

  "\{\"events\":[{events.join(",")}]}"
}

fn main() {
  server = built.start()
  api = built.join()
  (team, now) = (built.new_team(api), Clock.now())
  built.map_columns(api, team, "active")
  for first_task in 0..max_events / 2 by batch_size / 2 {
    receipt = api.post_json<Receipt>("/teams/{team}/events", planned_batch(first_task, now))
    if receipt.saved != batch_size { panic("a batch of plans wasn't saved") }
  }

  var listed = json.object()
  for i in 0..max_releases {
    listed = listed.object(longest_name(i), json.object().put("due", "9999-12-31").put("share", 5))
  }

  body = json.object().object("releases", listed).finish()
  _ = api.request("/teams/{team}/releases", web.Request { method: "PUT", body: :json(body) })

  for route in ["digest", "releases"] {
    reply = api.get("/teams/{team}/{route}").json()
    releases = reply.at("releases").items().list()
    if releases.size != max_releases { panic("releases are missing") }
    for release in releases {
      p50 = release.at("forecast").at("finish_by").at("p50").decode<time.Date>()
      if time.days_between(time.date(now), p50) <= 7 * 400 { panic("a release is done too soon") }
      if release.at("done").int() != 250 { panic("a release's finishes are lost") }
      if release.at("chance").int() != 100 { panic("a release misses its date") }
    }
  }

  name = longest_name(0)
  from = time.date(now - 364 * 24h)
  days =
    api.get("/teams/{team}/history?release={name}&from={from}").json().at("days").items().list()
  if days.sum(day => day.at("finished").int()) != 250 { panic("a release's history is wrong") }

  page = api.get("/teams/{team}/tasks?release={name}&stage=done&limit=1000").json()
  if page.at("tasks").items().count() != 250 { panic("a release's tasks are wrong") }
  if exec.stop(server, :term, 30s) is not :exited(0) { panic("the server didn't stop cleanly") }
}
