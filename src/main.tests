// These tests run the real server on a simulated network, disk and clock.
import json
import tasks
import server/access_test { Customer }
import server/request_search
import server/scenarios { TestClient, anonymous, as_user }

fn with_server(scenario: fn()) { scenarios.run(main, scenario) }

fn sign_up(name: Str) -> TestClient {
  as_user(name).with_login(anonymous().post("/join", "name={name}&password={name}+password", :form))
}

// A team, as its lead sees it.
data TestTeam { lead: TestClient, path: Text }

const usual_columns =
  `{"columns":{"Backlog":"waiting","Doing":"active","Review":"waiting","Done":"done"}}`

fn new_team(lead_name: Str, time_zone: Str = "UTC") -> TestTeam {
  lead = sign_up(lead_name)
  body = json.object().put("name", "{lead_name}'s team").put("time_zone", time_zone).finish()
  path = "/teams/{lead.post("/teams", body).text_at("id")}"
  expect lead.put("{path}/columns", usual_columns).status() == 200
  TestTeam { lead, path }
}

// Returns the member's path.
fn TestTeam.seat(self, name: Str, role: Str) -> Text {
  body = json.object().put("name", name).put("role", role).finish()
  "{@path}/members/{@lead.post("{@path}/members", body).text_at("id")}"
}

test "a team needs a signed-in creator, a name and a real time zone" with scenarios {
  with_server(() => {
    ann = sign_up("ann")
    expect anonymous().post("/teams", `{"name":"Red"}`).status() == 401
    expect ann.post("/teams", `{"name":""}`).status() == 400
    expect ann.post("/teams", `{"name":"Red","time_zone":"Mars"}`).text_at("field") == "time_zone"
    expect ann.post("/teams", `{"name":"Red"}`).text_at("time_zone") == "UTC"
    expect ann.get("/teams").text_at("teams.0.role") == "lead"
  })
}

test "a lead adds members, who may look and leave but not manage" with scenarios {
  with_server(() => {
    (team, bo) = (new_team("ann"), sign_up("bo"))
    members = "{team.path}/members"
    expect bo.get(members).status() == 404
    expect team.lead.post(members, `{"name":"cy","role":"member"}`).status() == 400

    (ann_seat, bo_seat) = (team.seat("ann", "lead"), team.seat("bo", "member"))
    expect bo.get(members).int_at("members.size") == 2
    expect bo.post(members, `{"name":"bo","role":"lead"}`).status() == 403
    expect bo.delete(ann_seat).status() == 403
    expect bo.delete(bo_seat).status() == 204
    expect bo.get(members).status() == 404
  })
}

test "when two leads leave at once, one has to stay" with scenarios {
  with_server(() => {
    (team, bo) = (new_team("ann"), sign_up("bo"))
    leavers = [(team.lead, team.seat("ann", "lead")), (bo, team.seat("bo", "lead"))]
    statuses = simulate(only: [], () => {
      tasks.map_index(2, i => leavers[i].0.delete(leavers[i].1).status())
    })

    expect statuses.has(204) and statuses.has(409)
  })
}

test "a lead replaces the mapping of columns, and a member reads it" with scenarios {
  with_server(() => {
    (team, bo) = (new_team("ann"), sign_up("bo"))
    _ = team.seat("bo", "member")
    (path, mapping) = ("{team.path}/columns", `{"columns":{"QA":"active"}}`)
    expect bo.put(path, mapping).status() == 403
    expect team.lead.put(path, `{"columns":{"QA":"testing"}}`).status() == 400
    expect team.lead.put(path, `{"columns":{"":"active"}}`).status() == 400
    expect bo.get(path).text_at("columns.Doing") == "active"

    expect team.lead.put(path, mapping).status() == 200
    expect bo.get(path).json_at("columns") == `{"QA":"active"}`
  })
}

// Creates one team, with someone in each role. The tests below find each route by themselves. If
// one of them can't make a request work, send that route one here.
fn set_up_customer(name: Str) -> Customer {
  team = new_team(name)
  (member, spare) = (sign_up("{name}-member"), sign_up("{name}-spare"))
  _ = team.seat("{name}-member", "member")
  spare_seat = team.seat("{name}-spare", "lead")
  Customer {
    people: [team.lead, member],
    refused: [(member, "POST PUT /teams/:team/*")],
    leavers: [(spare, team.lead.new_request("DELETE", spare_seat, ""))],
  }
}

test "each route keeps teams apart" with scenarios {
  set_time_limit(5m)

  // One person may be in several teams, so a lead can add any account by its name.
  access_test.run(with_server, set_up_customer, [
    :shared_input("POST /teams/:team/members", "name"),
  ])
}

test "no sequence of requests breaks a rule" (seed: request_search.Seed) with scenarios {
  request_search.run(with_server, seed, set_up_customer)
}
