// The digest's old tasks and age limit, and how it shows a board that has stopped.
import server/scenarios { wait }
import ./helpers/replies { ids_in }
import ./helpers/sent { block, move }
import ./helpers/server { with_server }
import ./helpers/team { new_team, numbered }
import ./helpers/when { ago, days_ago }

test "a member's digest has the tasks that are getting stuck, and the finish dates" with scenarios {
  with_server(() => {
    team = new_team("ann")
    bo = team.add("bo", "member")
    team.work_through_february()
    team.save([
      move("2027-02-20T09:00:00Z", "stuck", "Doing").set("title", "Fix login"),
      block("2027-02-22T09:00:00Z", "stuck").set("reason", "needs a key"),
      move("2027-03-01T08:00:00Z", "stuck", "Backlog"),
      move("2027-02-28T09:00:00Z", "fresh", "Doing"),
    ])

    path = "{team.path}/digest"
    morning = bo.get(path)
    expect morning.json_at("age_limit") == `{"seconds":172800,"basis":"recent_tasks","samples":12}`
    expect morning.int_at("in_progress") == 2 and morning.int_at("old_task_count") == 1
    expect morning.text_at("old_tasks.0.title") == "Fix login"
    expect morning.text_at("old_tasks.0.blocked_reason") == "needs a key"
    expect morning.int_at("old_tasks.0.age_seconds") / 86_400 == 9
    expect morning.text_at("forecast.finish_by.p85") == "2027-03-08"

    wait(25h)
    next = bo.get(path)
    expect next.text_at("date") == "2027-03-02" and next.text_at("old_tasks.1.id") == "fresh"
  })
}

test "a new team's digest is empty, and says why it has no dates" with scenarios {
  with_server(() => {
    team = new_team("ann")
    empty = team.get("digest")
    expect empty.int_at("old_tasks.size") == 0 and empty.text_at("age_limit.basis") == "default"
    expect empty.text_at("forecast.declined.reason") == "too_few_weeks"
  })
}

test "the digest lists the thousand oldest tasks, with ties by id, and counts them all"
    with scenarios {
  with_server(() => {
    (team, tied) = (new_team("ann"), List.filled_by(1000, i => "T{i.zero_pad(4)}"))
    team.move_all(tied, "Doing", 20)
    team.move_all(["Z"], "Doing", 21)
    digest = team.get("digest")
    expect digest.int_at("old_task_count") == 1001
    expect ids_in(digest, "old_tasks") == ["Z"] + tied[..999]
  })
}

test "parts of an old card count toward the limit at their own ages, and hide no stuck card"
    with scenarios {
  with_server(() => {
    (team, cards, parts) = (new_team("ann"), numbered("card", 12), numbered("part", 3))
    team.move_all(cards, "Doing", 20)
    team.move_all(cards, "Done", 17)
    team.move_all(["O"], "Doing", 100)
    team.move_all(["S"], "Doing", 60)
    team.split_all("O", parts, "Doing", 2)
    team.move_all(parts, "Done", 1)

    digest = team.get("digest")
    expect digest.int_at("age_limit.seconds") == 3 * 86_400
    expect digest.int_at("age_limit.samples") == 15 and ids_in(digest, "old_tasks") == ["O", "S"]
    expect parts.map(part => team.days_old(part)) == [99, 99, 99]
  })
}

test "a part counts toward the limit from its own start, and not at all without one"
    with scenarios {
  with_server(() => {
    (team, parts) = (new_team("ann"), numbered("part", 12))
    team.move_all(["O"], "Doing", 100)
    team.split_all("O", parts, "Backlog", 10)
    team.move_all(parts[..10], "Doing", 8)
    team.move_all(parts[..11], "Done", 3)

    digest = team.get("digest")
    expect digest.int_at("age_limit.seconds") == 5 * 86_400
    expect digest.int_at("age_limit.samples") == 10
      and ids_in(digest, "old_tasks") == ["O", "part11"]
    expect team.days_old("O") == 100 and team.days_old("part11") == 100
  })
}

test "the digest shows a board that has stopped at the quota on columns" with scenarios {
  with_server(() => {
    team = new_team("ann")
    at = days_ago(20)
    team.save(List.filled_by(200, i => move(at, "a", "column {i}")))
    expect team.post([move(ago(1h), "a", "Done")]).status() == 409
    expect team.board_status() == (at, 249_800, 0)
  })
}

test "a future event takes room at once, and is the last event once its time comes" with scenarios {
  with_server(() => {
    team = new_team("ann")
    team.save([move(ago(2h), "A", "Doing")])
    expect team.post([block(ago(1h), "Doing")]).status() == 409
    expect team.board_status() == (ago(2h), 249_999, 199)
    team.save([move(ago(-4m), "A", "Done")])
    expect team.board_status() == (ago(2h), 249_998, 198)
    wait(5m)
    expect team.board_status() == (ago(-4m), 249_998, 198)
  })
}
