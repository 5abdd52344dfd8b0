// Which tasks are in a release, now and on each past day.
import server/scenarios { wait }
import ./helpers/replies { counts_on, is_refused, needs }
import ./helpers/sent { event_of_type, move, plan, split, unplan }
import ./helpers/server { with_server }
import ./helpers/team { new_team, TestTeam }
import ./helpers/when { ago, days_ago }

// P was in 2.0 when C was split from it, and G was split from C.
fn team_with_split_work() -> TestTeam {
  team = new_team("ann")
  team.save([
    move(days_ago(30), "P", "Doing"),
    plan(days_ago(20), "P", "2.0").named("p2"),
    split(days_ago(10), "P", "C", "Backlog"),
    split(days_ago(8), "C", "G", "Backlog"),
    plan(days_ago(5), "P", "2.1"),
  ])

  team
}

test "work that's split off has the release that its parent had, however late that's told"
    with scenarios {
  with_server(() => {
    team = team_with_split_work()
    expect team.tasks_in("2.0") == ["C", "G"]
    expect team.days_old("C") == 30 and team.days_old("G") == 30

    expect team.withdraw(["p2"]).int_at("withdrawn") == 1
    expect ["C", "G", "P"].map(task => team.release_of(task)) == ["null", "null", `"2.1"`]

    team.save([plan(days_ago(15), "P", "2.0")])
    expect team.tasks_in("2.0") == ["C", "G"] and team.tasks_in("2.1") == ["P"]
  })
}

test "a task keeps its own release through a split, and a plan needs its task on the board"
    with scenarios {
  with_server(() => {
    team = new_team("ann")
    team.save([
      move(days_ago(12), "P", "Backlog"),
      move(days_ago(12), "Q", "Backlog").named("q1"),
      plan(days_ago(11), "P", "2.0"),
      plan(days_ago(11), "Q", "3.0").named("q2"),
      split(days_ago(10), "P", "Q", "Backlog"),
    ])

    expect team.release_of("Q") == `"3.0"`
    expect needs(team.withdraw(["q1"]), "q2")
    team.save([unplan(days_ago(1), "Q")])
    expect team.release_of("Q") == "null"
    team.save([plan(ago(-4m), "Q", "4.0")])
    expect team.release_of("Q") == "null"
    wait(5m)
    expect team.release_of("Q") == `"4.0"`

    for stray in [plan(ago(1h), "R", "2.0"), unplan(ago(1h), "R")] {
      reply = team.post([stray])
      expect is_refused(reply, 409, "unknown_task")
    }

    expect team.post([plan(ago(1h), "Q", "")]).status() == 400
    expect team.post([event_of_type("plan", ago(1h), "Q")]).status() == 400
    expect team.post([plan(days_ago(11), "Q", "3.1").named("q2")]).text_at("error") == "id_reused"
  })
}

test "a release's name is compared exactly, and its tasks are listed in pages and by stage"
    with scenarios {
  with_server(() => {
    team = new_team("ann")
    names = ["v2", "V2", "v2 ", " ", "next/ö", "a+b&c\n", "v2", "v2"]
    for i, name in names {
      placed = move(ago(2h), "{i}", if i == 6 { "Done" } else { "Doing" })
      team.save([placed, plan(ago(1h), "{i}", name)])
    }

    for i in 1..6 { expect team.tasks_in(names[i]) == ["{i}"] }
    expect team.tasks_in("v2") == ["0", "6", "7"] and team.tasks_in("v3").is_empty()
    expect team.tasks_in("").size == names.size

    page = team.get("tasks?release=v2&stage=active&limit=1")
    expect page.text_at("tasks.0.id") == "0" and page.text_at("next") == "7"
  })
}

test "a release's history has the tasks that were in it at each day's end" with scenarios {
  with_server(() => {
    team = team_with_split_work()
    history = team.get("history?release=2.0")
    for (days, active, waiting) in [(21, 0, 0), (15, 1, 0), (9, 1, 1), (7, 1, 2), (0, 0, 2)] {
      expect counts_on(history, days, ["active", "waiting"]) == [active, waiting]
    }

    expect history.json_at("days.29.columns") == `{"Backlog":2}`
  })
}
