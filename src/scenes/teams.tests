// Teams, their members and their boards' keys.
import json
import tasks
import server/scenarios { anonymous, wait }
import ./helpers/sent { batch, move, split }
import ./helpers/server { sign_up, with_server }
import ./helpers/team { new_team }

test "a team needs a signed-in creator, a name and a real time zone" with scenarios {
  with_server(() => {
    ann = sign_up("ann")
    expect anonymous().post("/teams", `{"name":"Red"}`).status() == 401
    expect ann.post("/teams", `{"name":""}`).status() == 400
    expect ann.post("/teams", `{"name":"Red","time_zone":"Mars"}`).text_at("field") == "time_zone"
    expect ann.post("/teams", `{"name":"Red"}`).text_at("time_zone") == "UTC"
    expect ann.get("/teams").text_at("teams.0.role") == "lead"
  })
}

test "a lead adds members, who may look and leave but not manage" with scenarios {
  with_server(() => {
    (team, bo) = (new_team("ann"), sign_up("bo"))
    members = "{team.path}/members"
    expect bo.get(members).status() == 404
    expect team.lead.post(members, `{"name":"cy","role":"member"}`).status() == 400

    (ann_seat, bo_seat) = (team.seat("ann", "lead"), team.seat("bo", "member"))
    expect bo.get(members).int_at("members.size") == 2
    expect bo.post(members, `{"name":"bo","role":"lead"}`).status() == 403
    expect bo.delete(ann_seat).status() == 403
    expect bo.delete(bo_seat).status() == 204
    expect bo.get(members).status() == 404
  })
}

test "when two leads leave at once, one has to stay" with scenarios {
  with_server(() => {
    (team, bo) = (new_team("ann"), sign_up("bo"))
    leavers = [(team.lead, team.seat("ann", "lead")), (bo, team.seat("bo", "lead"))]
    statuses = simulate(only: [], () => {
      tasks.map_index(2, i => leavers[i].0.delete(leavers[i].1).status())
    })

    expect statuses.has(204) and statuses.has(409)
  })
}

test "of two leads who demote each other at once, the loser changes nothing" with scenarios {
  with_server(() => {
    team = new_team("ann")
    bo = team.add("bo", "lead")
    rivals = [(team.lead, team.board(team.lead), "bo"), (bo, team.board(bo), "ann")]
    statuses = simulate(only: [], () => tasks.map_index(2, i => {
      body = json.object().put("name", rivals[i].2).put("role", "member").finish()
      rivals[i].0.post("{team.path}/members", body).status()
    }))

    expect statuses.sorted() == [200, 403]
    for i, (_, board, _) in rivals {
      expect board.post("{team.path}/events", batch([])).status()
        == if statuses[i] == 200 { 200 } else { 401 }
    }
  })
}

test "a board's key posts its own team's events, and does nothing else" with scenarios {
  with_server(() => {
    (team, other) = (new_team("ann"), new_team("cy"))
    (board, body) = (team.board(team.lead), batch([move("2027-02-01T09:00:00Z", "a", "Doing")]))
    expect board.post("{team.path}/events", body).int_at("saved") == 1
    expect board.post("{other.path}/events", body).status() == 404
    expect board.get("{team.path}/columns").status() == 401
    expect board.post("/teams", `{"name":"Red"}`).status() == 401

    id = team.get("keys").text_at("keys.0.id")
    expect team.lead.delete("{team.path}/keys/{id}").status() == 204
    expect board.post("{team.path}/events", body).status() == 401
  })
}

test "a key ends when the lead who made it is demoted or removed" with scenarios {
  with_server(() => {
    (team, bo) = (new_team("ann"), sign_up("bo"))
    seat = team.seat("bo", "lead")
    (kept, ended) = (team.board(team.lead), team.board(bo))
    if each(true, false) { _ = team.lead.delete(seat) } else { _ = team.seat("bo", "member") }
    expect ended.post("{team.path}/events", batch([])).status() == 401
    expect kept.post("{team.path}/events", batch([])).status() == 200
  })
}

test "an old session needs the password to make a key" with scenarios {
  with_server(() => {
    team = new_team("ann")
    wait(1h)
    expect team.lead.post("{team.path}/keys", `{"label":"a"}`).status() == 403
    with_password = `{"label":"a","password":"ann password"}`
    expect team.lead.post("{team.path}/keys", with_password).status() == 201
  })
}

// The rules count rows that these routes have to write, so state.tests can't show this.
test "the routes stop at the quotas on columns, teams and keys" with scenarios {
  with_server(() => {
    team = new_team("ann")
    at = "2027-02-01T09:00:00Z"
    team.save(List.filled_by(200, i => move(at, "{i}", "column {i}")))
    expect team.post([move(at, "a", "column 0"), move(at, "b", "Column 0")]).status() == 409
    part = split(at, "0", "b", "another")
    expect team.post([part]).status() == 409
    team.save([move(at, "a", "column 0")])

    for _ in 1..20 {
      expect team.lead.post("/teams", `{"name":"Red"}`).status() == 201
    }

    expect team.lead.post("/teams", `{"name":"Red"}`).status() == 409

    for _ in 0..100 { _ = team.board(team.lead) }
    expect team.lead.post("{team.path}/keys", `{"label":"board"}`).status() == 409
  })
}
