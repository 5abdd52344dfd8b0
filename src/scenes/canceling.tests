// Tasks that are dropped, and perhaps archived afterward.
import server/scenarios { wait }
import ./helpers/replies { counts_on, has_only_date, summary, weeks_of }
import ./helpers/sent {
  block, move, new_card, reopen, split, usual_columns_and, with_archive, with_dropped,
}
import ./helpers/server { kill_and_restart, with_server }
import ./helpers/team { february_weeks, new_team, numbered, steady_team, TestTeam }
import ./helpers/when { ago, days_ago, in_days }

test "a canceled task isn't blocked, in progress or old, and its times stand still" with scenarios {
  with_server(() => {
    team = new_team("ann")
    team.map_columns(with_dropped)
    team.save([
      move(days_ago(30), "A", "Doing"),
      block(days_ago(26), "A"),
      move(days_ago(20), "A", "Dropped"),
      block(days_ago(10), "A"),
    ])

    task = team.get("tasks/A")
    expect task.text_at("stage") == "canceled"
    expect task.json_at("blocked") == "false" and task.json_at("in_progress") == "false"
    expect ["age", "working", "waiting", "blocked"].map(kind => task.int_at("{kind}_seconds"))
      == [10, 4, 6, 6].map(days => days * 86_400)

    digest = team.get("digest")
    for field in ["old_tasks.size", "in_progress", "blocked", "age_limit.samples"] {
      expect digest.int_at(field) == 0
    }

    history = team.get("history")
    kinds = ["waiting", "active", "done", "canceled", "in_progress", "blocked", "finished"]
    expect counts_on(history, 22, kinds) == [0, 1, 0, 0, 1, 1, 0]
    expect counts_on(history, 20, kinds) == [0, 0, 0, 1, 0, 0, 0]
    expect history.json_at("days.29.columns") == `{"Dropped":1}`
  })
}

test "a reopening or a split can cancel a task and bring it back, and only leaving done reopens it"
    with scenarios {
  with_server(() => {
    team = new_team("ann")
    team.map_columns(with_dropped)
    team.move_all(["A", "P"], "Done", 9)
    is_split = each(false, true)
    for i, (column, stage) in [
      ("Dropped", "canceled"),
      ("Backlog", "waiting"),
      ("Dropped", "canceled"),
    ] {
      sent = if is_split {
        split(days_ago(8 - i), "P", "A", column)
      } else {
        reopen(days_ago(8 - i), "A", column)
      }

      team.save([sent])
      task = team.get("tasks/A")
      expect task.text_at("stage") == stage and task.int_at("reopenings") == 1
    }
  })
}

// Returns the task's stage, the days that it has waited, and how many tasks the team has left.
fn TestTeam.standing_of(self, id: Str) -> (Text, Int, Int) {
  task = @get("tasks/{id}")
  (task.text_at("stage"), task.int_at("waiting_seconds") / 86_400, @outlook().int_at("remaining"))
}

test "a cancellation counts once its time comes, and until it's withdrawn" with scenarios {
  with_server(() => {
    team = new_team("ann")
    team.map_columns(with_dropped)
    team.save([move(days_ago(10), "B", "Backlog"), move(days_ago(4), "B", "Dropped").named("b2")])

    expect team.standing_of("B") == ("canceled", 6, 0)
    expect team.withdraw(["b2"]).int_at("withdrawn") == 1
    expect team.standing_of("B") == ("waiting", 10, 1)
    team.save([move(ago(-4m), "B", "Dropped")])
    expect team.standing_of("B") == ("waiting", 10, 1)
    wait(5m)
    expect team.standing_of("B") == ("canceled", 10, 0)
  })
}

fn TestTeam.expect_sixty_canceled(self) {
  outlook = @outlook()
  expect weeks_of(outlook) == february_weeks(6)
  expect outlook.int_at("remaining") == 60 and has_only_date(outlook, in_days(70))

  listed = @get("tasks?stage=canceled")
  expect listed.int_at("tasks.size") == 60
  for i, id in numbered("card ", 60).sorted() {
    expect listed.text_at("tasks.{i}.id") == id
      and listed.json_at("tasks.{i}.finished_at") == "null"
  }
}

test "canceled cards are neither pace nor work left, for as long as they're mapped so"
    with scenarios {
  with_server(() => {
    team = steady_team()
    team.map_columns(with_dropped)
    team.move_all(numbered("card ", 60), "Dropped", 7)
    team.expect_sixty_canceled()

    team.map_columns(usual_columns_and([("Dropped", "done")]))
    expect weeks_of(team.outlook()) == february_weeks(66)
    team.map_columns(usual_columns_and([("Dropped", "waiting")]))
    outlook = team.outlook()
    expect outlook.int_at("remaining") == 120 and has_only_date(outlook, in_days(140))

    team.map_columns(with_dropped)
    team.expect_sixty_canceled()
    kill_and_restart()
    team.expect_sixty_canceled()
  })
}

test "canceling a done card takes it out of the pace, and adds no work" with scenarios {
  with_server(() => {
    team = steady_team()
    team.map_columns(with_dropped)
    team.save([move(days_ago(1), "7-0", "Dropped")])
    task = team.get("tasks/7-0")
    expect task.json_at("finished_at") == "null" and task.int_at("reopenings") == 1
    outlook = team.outlook()
    expect outlook.int_at("remaining") == 120 and weeks_of(outlook) == february_weeks(5)
  })
}

test "a team that has canceled the rest of its work isn't told that it's all done" with scenarios {
  with_server(() => {
    team = steady_team()
    team.map_columns(with_dropped)
    team.move_all(numbered("card ", 120), "Dropped", 7)
    expect team.why_declined() == ("nothing_left", "Every task is done or canceled.")
  })
}

test "a release counts its canceled cards as neither done nor left" with scenarios {
  with_server(() => {
    team = steady_team("2.0")
    team.map_columns(with_dropped)
    team.move_all(numbered("card ", 12), "Dropped", 7)
    expect team.chance_in(14) == 0 and team.chance_in(19) == 100
    expect summary(team.releases(), 0)
      == "2.0: 15 done, 8 left, weeks [3, 3, 3, 3], in [19, 19, 19] days"
    _ = team.list_releases(`"2.0":{"share":40}`)
    expect summary(team.releases(), 0)
      == "2.0: 15 done, 8 left, weeks [6, 6, 6, 6], in [24, 24, 24] days"

    team.move_all(numbered("card ", 20)[12..], "Dropped", 7)
    expect summary(team.releases(), 0) == "2.0: 15 done, 0 left, weeks [6, 6, 6, 6], nothing_left"
    _ = team.list_releases("")
    expect team.releases().body == `{"releases":[],"unlisted_releases":[]}`
    expect team.get("tasks?release=2.0&stage=canceled").int_at("tasks.size") == 20
  })
}

fn TestTeam.expect_done_without_a_finish(self, cards: [Text], reopenings: Int) {
  for card in cards {
    task = @get("tasks/{card.percent_encode()}")
    expect task.text_at("stage") == "done" and task.json_at("finished_at") == "null"
    expect task.int_at("reopenings") == reopenings
  }
}

test "dropped cards that are archived add nothing to the pace, unless the drop is withdrawn"
    with scenarios {
  with_server(() => {
    (team, cards) = (steady_team(), numbered("card ", 60))
    team.map_columns(with_archive)
    team.move_all(cards, "Dropped", 14)
    team.move_all(cards, "Archive", 7)
    if each(false, true) { kill_and_restart() }

    outlook = team.outlook()
    expect weeks_of(outlook) == february_weeks(6)
    expect outlook.int_at("remaining") == 60 and has_only_date(outlook, in_days(70))
    team.expect_done_without_a_finish(cards, reopenings: 0)
    history = team.get("history")
    expect counts_on(history, 7, ["done", "canceled", "finished"]) == [90, 0, 6]

    expect team.withdraw([move(days_ago(14), "card 0", "Dropped").id()]).int_at("withdrawn") == 1
    expect team.get("tasks/card%200").text_at("finished_at") == days_ago(7)
    expect weeks_of(team.outlook()) == february_weeks(7)
  })
}

test "a late drop between a card's finish and its archiving doesn't finish it again"
    with scenarios {
  with_server(() => {
    (team, cards) = (steady_team(), numbered("35-", 6))
    team.map_columns(with_archive)
    team.move_all(cards, "Archive", 7)
    before = team.outlook()
    expect weeks_of(before) == february_weeks(6) and has_only_date(before, in_days(140))

    team.move_all(cards, "Dropped", 10)
    expect team.outlook().body == before.body
    team.expect_done_without_a_finish(cards, reopenings: 1)
  })
}

test "an archived drop starts no weeks and sets no limit, until it's reopened and finished"
    with scenarios {
  with_server(() => {
    team = new_team("ann")
    team.map_columns(with_archive)
    _ = team.list_releases(`"2.0":{}`)
    team.save(new_card("A", days_ago(100), "Doing", "2.0"))
    for (column, days) in [("Dropped", 99), ("Archive", 90), ("Done", 80)] {
      team.move_all(["A"], column, days)
    }

    team.expect_done_without_a_finish(["A"], reopenings: 0)
    expect team.get("digest").int_at("age_limit.samples") == 0
    expect team.outlook().json_at("past_weeks") == "[]"
    expect summary(team.releases(), 0) == "2.0: 1 done, 0 left, weeks [], nothing_left"

    team.move_all(["A"], "Doing", 3)
    team.move_all(["A"], "Done", 2)
    task = team.get("tasks/A")
    expect task.text_at("finished_at") == days_ago(2) and task.int_at("reopenings") == 1
    expect task.int_at("age_seconds") == 2 * 86_400
    expect team.get("digest").int_at("age_limit.samples") == 1
  })
}

test "a release's history counts an archived drop as done and not finished, as the team's does"
    with scenarios {
  with_server(() => {
    team = new_team("ann")
    cards: List<Text> = ["A", "B", "C"]
    team.map_columns(with_archive)
    team.move_all(cards, "Doing", 10)
    team.plan_all(cards, "2.0", 10)
    team.move_all(["A"], "Dropped", 6)
    team.move_all(["C"], "Done", 6)
    team.move_all(cards, "Archive", 4)

    history = team.get("history?release=2.0")
    expect counts_on(history, 6, ["active", "canceled", "done", "finished"]) == [1, 1, 1, 1]
    expect counts_on(history, 4, ["done", "finished"]) == [3, 1]
    expect team.get("history").body == history.body
  })
}

test "a split from a canceled task into done finishes a new task, but not a canceled one"
    with scenarios {
  with_server(() => {
    team = new_team("ann")
    team.map_columns(with_archive)
    team.move_all(["P"], "Doing", 30)
    team.move_all(["P", "Q"], "Dropped", 20)
    team.split_all("P", ["N", "Q"], "Done", 5)

    part = team.get("tasks/N")
    expect part.text_at("stage") == "done" and part.text_at("finished_at") == days_ago(5)
    team.expect_done_without_a_finish(["Q"], reopenings: 0)
    expect team.days_old("N") == 10 and team.days_old("Q") == 10
    expect counts_on(team.get("history"), 5, ["done", "canceled", "finished"]) == [2, 1, 1]
    expect team.get("digest").int_at("age_limit.samples") == 0
  })
}
