// Each task's own figures, and the list of them.
import server/scenarios { wait }
import ./helpers/sent { block, move, split, usual_columns_and }
import ./helpers/server { kill_and_restart, with_server }
import ./helpers/team { new_team }
import ./helpers/when { ago }

test "late events and a new mapping correct a task's figures, which outlast a crash"
    with scenarios {
  with_server(() => {
    team = new_team("ann")
    team.save([
      move("2027-02-01T09:00:00Z", "web/12", "Doing"),
      move("2027-02-01T19:00:00Z", "web/12", "Done"),
    ])
    expect team.get("tasks/web%2F12").int_at("working_seconds") == 10 * 3600

    team.save([move("2027-02-01T12:00:00Z", "web/12", "Review")])
    kill_and_restart()
    task = team.get("tasks/web%2F12")
    expect task.text_at("column") == "Done" and task.int_at("age_seconds") == 10 * 3600
    expect task.int_at("working_seconds") == 3 * 3600 and task.int_at("waiting_seconds") == 7 * 3600

    team.map_columns(usual_columns_and([("Review", "active")]))
    expect team.get("tasks/web%2F12").int_at("working_seconds") == 10 * 3600
    expect team.get("tasks/other").status() == 404
  })
}

test "a late event or a new mapping can lower an age, since it corrects the past" with scenarios {
  with_server(() => {
    team = new_team("ann")
    team.save([
      move("2027-02-01T09:00:00Z", "a", "Doing"),
      move("2027-02-21T09:00:00Z", "a", "Review"),
    ])
    expect team.days_old("a") == 28

    // It turns out to have been done for ten of those days.
    team.save([move("2027-02-11T09:00:00Z", "a", "Done")])
    expect team.days_old("a") == 18

    team.map_columns(Map.of_pairs([("Review", "active"), ("Done", "done")]))
    expect team.days_old("a") == 8
  })
}

test "a task has its latest title, and a split's is for the new task" with scenarios {
  with_server(() => {
    team = new_team("ann")
    team.save([
      move("2027-02-01T09:00:00Z", "a", "Doing").set("title", "First"),
      block("2027-02-02T09:00:00Z", "a").set("title", "Second"),
      split("2027-02-03T09:00:00Z", "a", "b", "Doing").set("title", "The rest"),
      move("2027-02-04T09:00:00Z", "a", "Done"),
    ])

    listed = team.get("tasks")
    expect listed.text_at("tasks.0.title") == "Second"
    expect listed.text_at("tasks.1.title") == "The rest"
  })
}

test "a title that's dated in the future waits for its time too" with scenarios {
  with_server(() => {
    team = new_team("ann")
    first = move("2027-02-01T09:00:00Z", "a", "Doing").set("title", "First")
    early = block(ago(-4m), "a").set("title", "Second")
    team.save([first, early])
    expect team.get("tasks/a").text_at("title") == "First"
    wait(5m)
    expect team.get("tasks/a").text_at("title") == "Second"
  })
}

test "tasks are listed in pages, and by stage" with scenarios {
  with_server(() => {
    team = new_team("ann")
    at = "2027-02-01T09:00:00Z"
    team.save([move(at, "c", "Doing"), move(at, "a", "Doing"), move(at, "b", "Done")])
    first = team.get("tasks?limit=2")
    expect first.int_at("tasks.size") == 2 and first.text_at("tasks.0.id") == "a"

    second = team.get("tasks?limit=2&from={first.text_at("next")}")
    expect second.text_at("tasks.0.id") == "c" and not second.contains("next")

    done = team.get("tasks?stage=done")
    expect done.int_at("tasks.size") == 1 and done.text_at("tasks.0.id") == "b"
  })
}

test "a task whose id can't be in a path is found through the list" with scenarios {
  with_server(() => {
    team = new_team("ann")
    for (id, escaped) in [("a/../b", "a%2F..%2Fb"), ("a\tb", "a%09b")] {
      team.save([move("2027-02-01T09:00:00Z", id, "Doing")])
      expect team.get("tasks/{escaped}").text_at("error") == "odd_path"
      expect team.get("tasks?limit=1&from={escaped}").text_at("tasks.0.id") == id
    }
  })
}
