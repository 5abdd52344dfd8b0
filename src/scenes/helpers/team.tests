// A team on the running server, and what the scenes of several subjects do with one.
import json
import server/scenarios { as_user, Reply, TestClient }
import ./replies { ids_in }
import ./sent {
  batch, Columns, mapping, move, plan, release_list, Sent, split, usual_columns, withdrawal,
}
import ./server { sign_up }
import ./when { days_ago, in_days }

// A team, as its lead sees it.
pub data TestTeam { lead: TestClient, path: Text }

pub fn new_team(lead_name: Str, time_zone: Str = "UTC") -> TestTeam {
  lead = sign_up(lead_name)
  body = json.object().put("name", "{lead_name}'s team").put("time_zone", time_zone).finish()
  team = TestTeam { lead, path: "/teams/{lead.post("/teams", body).text_at("id")}" }
  team.map_columns(usual_columns)
  team
}

// Returns the member's path.
pub fn TestTeam.seat(self, name: Str, role: Str) -> Text {
  body = json.object().put("name", name).put("role", role).finish()
  "{@path}/members/{@lead.post("{@path}/members", body).text_at("id")}"
}

// Signs someone up, and seats them.
pub fn TestTeam.add(self, name: Str, role: Str) -> TestClient {
  client = sign_up(name)
  _ = @seat(name, role)
  client
}

// Returns a client that has a new key, which `lead` made.
pub fn TestTeam.board(self, lead: TestClient) -> TestClient {
  key = lead.post("{@path}/keys", `{"label":"board"}`).text_at("key")
  as_user("{lead.name}-board").with_header("authorization", "Bearer {key}")
}

pub fn TestTeam.map_columns(self, columns: Columns) {
  expect @lead.put("{@path}/columns", mapping(columns)).status() == 200
}

pub fn TestTeam.list_releases(self, entries: Str) -> Reply {
  @lead.put("{@path}/releases", release_list(entries))
}

pub fn TestTeam.post(self, list: [Sent]) -> Reply { @lead.post("{@path}/events", batch(list)) }

// Posts events that are all new, and have to be taken.
pub fn TestTeam.save(self, list: [Sent]) { expect @post(list).int_at("saved") == list.size }

pub fn TestTeam.withdraw(self, ids: [Text]) -> Reply {
  @lead.post("{@path}/withdrawals", withdrawal(ids))
}

// Returns the names "{prefix}0", "{prefix}1" and so on.
pub fn numbered(prefix: Str, count: Size) -> List<Text> {
  List.filled_by(count, i => "{prefix}{i}")
}

// Moves the cards to a column, this many days ago.
pub fn TestTeam.move_all(self, cards: [Text], column: Str, days: Int) {
  @save(cards.map(card => move(days_ago(days), card, column)))
}

// Plans the cards into a release, this many days ago.
pub fn TestTeam.plan_all(self, cards: [Text], release: Str, days: Int) {
  @save(cards.map(card => plan(days_ago(days), card, release)))
}

// Splits the parts from a task into a column, this many days ago.
pub fn TestTeam.split_all(self, task: Str, parts: [Text], column: Str, days: Int) {
  @save(parts.map(part => split(days_ago(days), task, part, column)))
}

// Moves `count` new cards straight to Done on each of these days ago. Those of a week ago are
// "7-0", "7-1" and so on.
pub fn TestTeam.finish_on(self, finish_days: [Int], count: Size = 6) {
  for days in finish_days { @move_all(numbered("{days}-", count), "Done", days) }
}

// Makes a team with 120 cards in its backlog, which finished six others on each of these days ago.
// The release, if there is one, has the first 20 of the backlog, and three of each six.
pub fn steady_team(
  release: Str? = none,
  finish_days: [Int] = [7, 14, 21, 28, 35],
  time_zone: Str = "UTC",
) -> TestTeam {
  team = new_team("ann", time_zone)
  team.move_all(numbered("card ", 120), "Backlog", 40)
  team.finish_on(finish_days)
  if release is some(name) {
    team.plan_all(numbered("card ", 20), name, 40)
    for days in finish_days { team.plan_all(numbered("{days}-", 3), name, days) }
  }

  team
}

// A steady team's weeks, with this many finishes in the last.
pub fn february_weeks(last: Int) -> Text {
  "2027-02-01: 6, 2027-02-08: 6, 2027-02-15: 6, 2027-02-22: {last}"
}

// Finishes three tasks in each week of February, each of which takes two days. A finish in January
// makes the first of those weeks whole.
pub fn TestTeam.work_through_february(self) {
  var list: List<Sent> = [
    move("2027-01-29T09:00:00Z", "someday", "Backlog"),
    move("2027-01-29T09:00:00Z", "first", "Done"),
  ]
  for week in 0..4 {
    for i in 0..3 {
      list.push(move("2027-02-{(1 + 7 * week).zero_pad(2)}T09:00:00Z", "{week}-{i}", "Doing"))
      list.push(move("2027-02-{(3 + 7 * week).zero_pad(2)}T09:00:00Z", "{week}-{i}", "Done"))
    }
  }

  @save(list)
}

// `route` is under the team's path, and may have a query.
pub fn TestTeam.get(self, route: Str) -> Reply { @lead.get("{@path}/{route}") }

pub fn TestTeam.days_old(self, task: Str) -> Int {
  @get("tasks/{task}").int_at("age_seconds") / 86_400
}

// Returns the task's release as JSON.
pub fn TestTeam.release_of(self, task: Str) -> Text { @get("tasks/{task}").json_at("release") }

pub fn TestTeam.tasks_in(self, release: Str) -> List<Text> {
  ids_in(@get("tasks?release={release.percent_encode()}"), "tasks")
}

// Returns the forecast, which the digest has to agree with.
pub fn TestTeam.outlook(self) -> Reply {
  outlook = @get("forecast")
  expect @get("digest").json_at("forecast") == outlook.body
  outlook
}

pub fn TestTeam.why_declined(self, query: Str = "") -> (Text, Text) {
  outlook = @get("forecast{query}")
  expect not outlook.contains("finish_by")
  (outlook.text_at("declined.reason"), outlook.text_at("declined.message"))
}

// Returns the releases, which the digest has to agree with.
pub fn TestTeam.releases(self) -> Reply {
  (reply, digest) = (@get("releases"), @get("digest"))
  for field in ["releases", "unlisted_releases"] {
    expect digest.json_at(field) == reply.json_at(field)
  }

  reply
}

// Lists 2.0 alone, due this many days from today, and returns its chance.
pub fn TestTeam.chance_in(self, days: Int, share: Int? = none) -> Int {
  fields = json.object().put("due", in_days(days)).put("share", share).finish()
  expect @list_releases(`"2.0":` + fields).status() == 200
  @releases().int_at("releases.0.chance")
}

// Returns the time of the last event, and the room for events and for columns.
pub fn TestTeam.board_status(self) -> (Text, Int, Int) {
  digest = @get("digest")
  (digest.text_at("last_event_at"), digest.int_at("room.events"), digest.int_at("room.columns"))
}

pub fn TestTeam.unmapped_in_digest(self) -> Text { @get("digest").json_at("unmapped_columns") }

// Returns every reply that's worked out from the team's events. It leaves out the digest's `room`,
// which future and withdrawn events take too.
pub fn TestTeam.figures(self) -> List<Text> {
  digest = @get("digest")
  routes = [
    "forecast", "history", "history?release=v1", "releases", "tasks", "tasks/a", "tasks/b",
    "tasks/c",
  ]
  var bodies = routes.map(route => @get(route).body)
  bodies.push(digest.body.replace(digest.json_at("room"), ""))
  bodies
}
