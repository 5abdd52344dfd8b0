// Which events are taken, and when they count.
import tasks
import server/scenarios { wait }
import ./helpers/replies { is_refused }
import ./helpers/sent { block, event_of_type, move, plan, reopen, split, unblock }
import ./helpers/server { kill_and_restart, with_server }
import ./helpers/team { new_team }
import ./helpers/when { ago }

test "an event that's sent again is saved once, and its id can't be reused" with scenarios {
  with_server(() => {
    team = new_team("ann")
    first = move("2027-02-01T09:00:00Z", "a", "Doing")
    expect team.post([first, first]).body == `{"saved":1,"repeated":1}`
    expect team.post([first, move("2027-02-02T09:00:00Z", "a", "QA")]).body
      == `{"saved":1,"repeated":1}`
    expect team.post([first.set("column", "Done")]).text_at("error") == "id_reused"
    expect team.get("columns").json_at("unmapped") == `["QA"]`
  })
}

test "when the same event is sent twice at once, it's saved once" with scenarios {
  with_server(() => {
    team = new_team("ann")
    counts = simulate(only: [], () => {
      tasks.map_index(
        2,
        _ => team.post([move("2027-02-01T09:00:00Z", "a", "Doing")]).int_at("saved"),
      )
    })

    expect counts.sum() == 1
  })
}

// This runs many times, with a crash, a power loss, a full disk or a failed sync at each write.
test "whatever fails, an acknowledged event is kept, and no retry saves one twice" with scenarios {
  with_server(() => {
    team = new_team("ann")
    batches = List.filled_by(3, i => [
      move("2027-02-01T09:00:00Z", "{i}", "Doing"),
      move("2027-02-02T09:00:00Z", "{i}", "Done"),
    ])
    replies = simulate(() => tasks.map_index(3, i => team.post(batches[i])))
    for i, reply in replies {
      saved = team.post(batches[i]).int_at("saved")
      expect saved == 0 or (saved == 2 and reply.end is not :status(200))
    }
  })
}

test "a bad event is named, and nothing in its batch is saved" with scenarios {
  with_server(() => {
    team = new_team("ann")
    (at, good) = ("2027-02-02T09:00:00Z", move("2027-02-01T09:00:00Z", "a", "Doing"))
    for (bad, code, field) in [
      (move("1970-01-01T00:00:00Z", "a", "Done"), "too_early", "at"),
      (move("2027-03-01T10:00:00Z", "a", "Done"), "in_the_future", "at"),
      (block(at, "b"), "unknown_task", "task"),
      (unblock("2027-02-01T08:00:00Z", "a"), "unknown_task", "task"),
      (reopen(at, "b", "Doing"), "unknown_task", "task"),
      (split(at, "b", "c", "Doing"), "unknown_task", "task"),
      (reopen(at, "a", "Done"), "reopened_into_done", "column"),
      (split(at, "a", "a", "Doing"), "split_into_itself", "new_task"),
    ] {
      reply = team.post([good, bad])
      expect reply.text_at("error") == code and reply.text_at("field") == "events[1].{field}"
    }

    expect team.post([good, event_of_type("move", at, "a")]).status() == 400
    expect team.post([good, event_of_type("rename", at, "a")]).status() == 400
    team.save([block(at, "a"), good])
  })
}

test "a task has to be on this team's board, and a tie goes by the order of arrival"
    with scenarios {
  with_server(() => {
    (team, other) = (new_team("ann"), new_team("cy"))
    (first, held) = (move("2027-02-01T09:00:00Z", "a", "Doing"), block("2027-02-01T09:00:00Z", "a"))
    other.save([first])
    expect team.post([held]).text_at("error") == "unknown_task"
    expect team.post([held, first]).text_at("error") == "unknown_task"
    team.save([first, held])
    expect team.get("digest").int_at("blocked") == 1
  })
}

test "a move doesn't put a task with its column's name on the board" with scenarios {
  with_server(() => {
    team = new_team("ann")
    team.save([move(ago(2h), "A", "Doing")])
    reply = team.post([block(ago(1h), "Doing")])
    expect is_refused(reply, 409, "unknown_task")
    expect team.get("digest").status() == 200
  })
}

test "an event is taken right up to each limit on its size and time, and not past it"
    with scenarios {
  with_server(() => {
    team = new_team("ann")
    past = each(0, 1)
    (name, words) = ("n".repeat(100 + past), "w".repeat(1024 + past))
    (earliest, latest) = [
      ("2000-01-01T00:00:00Z", "2027-03-01T09:05:00Z"),
      ("1999-12-31T23:59:59.999999Z", "2027-03-01T09:05:30Z"),
    ][past]

    first = move("2027-02-01T09:00:00Z", "a", "Doing")
    team.save([first])
    for i, sent in [
      first.named(name),
      first.set("task", name).named("task"),
      move("2027-02-02T09:00:00Z", "a", name).named("column"),
      block("2027-02-03T09:00:00Z", "a").set("reason", words),
      block("2027-02-04T09:00:00Z", "a").set("title", words),
      plan("2027-02-05T09:00:00Z", "a", name).named("release"),
      move(earliest, "a", "Doing"),
      move(latest, "a", "Doing"),
    ] {
      expect (i, team.post([sent]).status()) == (i, [200, 400][past])
    }

    expect team.post(List.filled(1000 + past, first)).status() == [200, 400][past]
  })
}

test "of two moves at the same moment, the one that arrived last wins" with scenarios {
  with_server(() => {
    team = new_team("ann")
    at = "2027-02-01T09:00:00Z"
    team.save([move(at, "a", "Review"), move(at, "a", "Doing")])
    expect team.get("tasks/a").text_at("column") == "Doing"
    team.save([move(at, "a", "Backlog")])
    expect team.get("tasks/a").text_at("column") == "Backlog"
  })
}

test "times that differ by a microsecond, or have an offset, keep their order" with scenarios {
  with_server(() => {
    team = new_team("ann")
    list = [
      move("2027-02-01T09:00:00.000002999Z", "a", "Done"),
      move("2027-02-01T11:00:00.000001+02:00", "a", "Doing"),
    ]

    for one in list { expect team.post([one]).int_at("saved") == 1 }
    kill_and_restart()
    expect team.post(list).int_at("repeated") == 2
    expect team.get("tasks/a").text_at("column") == "Done"
  })
}

test "an event from a board whose clock is a little fast counts once its time comes"
    with scenarios {
  with_server(() => {
    team = new_team("ann")
    early = move(ago(-4m), "a", "Doing")
    team.save([early])
    expect team.get("digest").int_at("in_progress") == 0
    wait(5m)
    expect team.get("digest").int_at("in_progress") == 1
  })
}
