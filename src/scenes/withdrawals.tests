// Taking back wrong events.
import tasks
import server/scenarios { checkpoint, wait }
import ./helpers/replies { has_only_date, is_refused, needs, weeks_of }
import ./helpers/sent { block, move, Sent, split, withdrawal }
import ./helpers/server { kill_and_restart, with_server }
import ./helpers/team { february_weeks, new_team, steady_team, TestTeam }
import ./helpers/when { ago, days_ago }

test "withdrawing a wrong old finish gives the team its forecast back" with scenarios {
  with_server(() => {
    (team, at) = (steady_team(), days_ago(300))
    team.save([move(at, "X", "Done").named("x1"), move(at, "X", "Backlog")])
    expect team.outlook().int_at("past_weeks.size") == 12
    expect team.get("tasks/X").int_at("reopenings") == 1

    expect team.withdraw(["x1"]).body == `{"withdrawn":1,"repeated":0}`
    outlook = team.outlook()
    expect weeks_of(outlook) == february_weeks(6)
    expect outlook.int_at("remaining") == 121 and has_only_date(outlook, "2027-07-21")
    expect team.get("tasks/X").int_at("reopenings") == 0
  })
}

test "withdrawing a wrong start takes a card out of the digest and the history" with scenarios {
  with_server(() => {
    team = new_team("ann")
    at = days_ago(300)
    team.save([move(at, "Y", "Doing").named("y1"), move(at, "Y", "Backlog")])
    digest = team.get("digest")
    expect digest.text_at("old_tasks.0.id") == "Y"
    expect digest.int_at("old_tasks.0.age_seconds") / 86_400 == 300

    expect team.withdraw(["y1", "y1"]).body == `{"withdrawn":1,"repeated":1}`
    task = team.get("tasks/Y")
    expect task.int_at("age_seconds") == 0 and task.json_at("in_progress") == "false"
    expect team.get("digest").int_at("old_tasks.size") == 0
    history = team.get("history")
    for i in 0..30 { expect history.int_at("days.{i}.in_progress") == 0 }
  })
}

fn events_with_a_typo() -> List<Sent> {
  [
    move(days_ago(10), "A", "Doing").set("title", "Fix login").named("a1"),
    block(days_ago(6), "A").set("reason", "needs a key").named("a2"),
    move(days_ago(2), "A", "Dnoe").set("title", "Oops").named("a3"),
  ]
}

fn team_that_withdrew_a_typo() -> TestTeam {
  team = new_team("ann")
  team.save(events_with_a_typo())
  expect team.withdraw(["a3"]).int_at("withdrawn") == 1
  team
}

fn TestTeam.expect_no_typo(self) {
  task = @get("tasks/A")
  expect task.text_at("column") == "Doing" and task.text_at("title") == "Fix login"
  expect task.text_at("blocked_reason") == "needs a key"
  expect ["age", "working", "waiting"].map(kind => task.int_at("{kind}_seconds") / 86_400)
    == [10, 4, 6]
  expect @get("columns").json_at("unmapped") == "[]"
  expect @board_status() == (days_ago(6), 249_997, 198)
}

test "a withdrawn event keeps its id, and no resending or restart brings it back" with scenarios {
  with_server(() => {
    team = team_that_withdrew_a_typo()
    team.expect_no_typo()
    expect team.post(events_with_a_typo()).body == `{"saved":0,"repeated":3}`
    reused = team.post([move(days_ago(2), "A", "Done").named("a3")])
    expect is_refused(reused, 409, "id_reused")
    team.expect_no_typo()
    kill_and_restart()
    team.expect_no_typo()
  })
}

test "a task's only move is withdrawn along with its block, or not at all" with scenarios {
  with_server(() => {
    team = team_that_withdrew_a_typo()
    expect needs(team.withdraw(["a1"]), "a2")
    unknown = team.withdraw([each("a1", "a2"), "nope"])
    expect is_refused(unknown, 409, "unknown_event")
    expect unknown.text_at("field") == "events[1]"
    team.expect_no_typo()

    expect team.withdraw(["a1", "a2", "a3"]).body == `{"withdrawn":2,"repeated":1}`
    expect team.get("tasks/A").status() == 404
    expect team.get("digest").json_at("last_event_at") == "null"
    late = team.post([block(ago(1h), "A")])
    expect is_refused(late, 409, "unknown_task")
  })
}

test "a split is withdrawn once a move puts its new task on the board in time" with scenarios {
  with_server(() => {
    team = new_team("ann")
    team.save([
      move(days_ago(30), "P", "Doing"),
      split(days_ago(10), "P", "C", "Doing").named("p2"),
      block(days_ago(5), "C").named("c1"),
    ])

    expect team.days_old("C") == 30
    expect needs(team.withdraw(["p2"]), "c1")
    team.save([move(days_ago(8), "C", "Doing")])
    expect team.withdraw(["p2"]).int_at("withdrawn") == 1
    expect team.days_old("C") == 8 and team.days_old("P") == 30
    expect team.get("tasks/C").json_at("blocked") == "true"
  })
}

test "a lead or a board withdraws its own team's event, and no other's" with scenarios {
  with_server(() => {
    (team, other) = (new_team("ann"), new_team("cy"))
    bo = team.add("bo", "member")
    for poster in [team, other] { poster.save([move(ago(24h), "a", "Doing").named("1")]) }
    (path, body, before) = ("{team.path}/withdrawals", withdrawal(["1"]), other.figures())
    refused = bo.post(path, body)
    expect is_refused(refused, 403, "lead_only")
    for outsider in [other.lead, other.board(other.lead)] {
      expect outsider.post(path, body).status() == 404
    }

    expect team.board(team.lead).post(path, body).int_at("withdrawn") == 1
    expect team.get("tasks/a").status() == 404
    expect other.figures() == before
  })
}

test "a withdrawal takes up to 1,000 of the longest ids, even at the quota on columns"
    with scenarios {
  with_server(() => {
    team = new_team("ann")
    ids = List.filled_by(1000, i => "{i}".pad_end(100, '"'))
    list = List.filled_by(1000, i => move(ago(1h), "{i}", "column {i % 200}").named(ids[i]))
    team.save(list)
    for bad in [ids + [ids[0]], [""], [ids[0] + "x"]] { expect team.withdraw(bad).status() == 400 }

    expect team.withdraw([]).body == `{"withdrawn":0,"repeated":0}`
    expect team.withdraw(ids).body == `{"withdrawn":1000,"repeated":0}`
    expect team.get("columns").json_at("unmapped") == "[]"

    // The withdrawn columns still count, and can be used again.
    expect team.post([move(ago(1h), "a", "another")]).status() == 409
    team.save([move(ago(1h), "a", "column 7")])
    expect team.get("columns").json_at("unmapped") == `["column 7"]`
  })
}

test "a needed event's id is in the reply as it was sent, and isn't logged" with scenarios {
  with_server(() => {
    team = new_team("ann")
    id = "Acme's \"\{id}\"\né"
    team.save([move(ago(2h), "a", "Doing").named("1"), block(ago(1h), "a").named(id)])
    since = checkpoint()
    expect needs(team.withdraw(["1"]), id)
    wait(1m)  // The log lags.
    expect since.was_logged("withdrawals") and since.places_reached("Acme").is_empty()
  })
}

test "of a block and a withdrawal of its task's move, sent at once, just one is taken"
    with scenarios {
  with_server(() => {
    team = new_team("ann")
    team.save([move(ago(2h), "a", "Doing").named("1")])
    replies = simulate(only: [], () => tasks.map_index(2, i => {
      if i == 0 { team.post([block(ago(1h), "a")]) } else { team.withdraw(["1"]) }
    }))

    expect replies.map(reply => reply.status()).sorted() == [200, 409]
    expect team.get("digest").int_at("blocked") == Int(replies[0].status() == 200)
  })
}

test "of two withdrawals at once, each of a move that a block could use, just one is taken"
    with scenarios {
  with_server(() => {
    team = new_team("ann")
    moves = List.filled_by(2, i => move(ago(2h), "a", "Doing").named("{i}"))
    team.save(moves + [block(ago(1h), "a")])
    statuses = simulate(only: [], () => tasks.map_index(2, i => team.withdraw(["{i}"]).status()))
    expect statuses.sorted() == [200, 409]
    expect team.get("digest").int_at("blocked") == 1
  })
}

test "whatever fails, a withdrawal is whole, and an acknowledged one is kept" with scenarios {
  with_server(() => {
    team = new_team("ann")
    team.save(events_with_a_typo())
    reply = simulate(() => team.withdraw(["a2", "a3"]))
    withdrawn = team.withdraw(["a2", "a3"]).int_at("withdrawn")
    expect withdrawn == 0 or (withdrawn == 2 and reply.end is not :status(200))
  })
}
