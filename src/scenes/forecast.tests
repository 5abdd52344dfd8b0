// The team's finish dates, and the weeks that they're drawn from.
import server/scenarios { move_clock }
import ./helpers/replies { has_only_date, weeks_of }
import ./helpers/sent { move, reopen, usual_columns, usual_columns_and }
import ./helpers/server { kill_and_restart, with_server }
import ./helpers/team { new_team, steady_team, TestTeam }

test "a forecast has dates for the tasks left, or for any number of them" with scenarios {
  with_server(() => {
    team = new_team("ann")
    team.work_through_february()
    outlook = team.get("forecast")
    expect outlook.int_at("remaining") == 1 and outlook.text_at("finish_by.p95") == "2027-03-04"
    expect outlook.json_at("past_weeks.0") == `{"monday":"2027-02-01","finished":3}`
    expect team.get("forecast?tasks=7").text_at("finish_by.p50") == "2027-03-18"
    expect team.get("forecast?tasks=0").status() == 400

    team.save([reopen("2027-03-01T08:00:00Z", "0-0", "Doing")])
    uneven = team.get("forecast?tasks=33")

    // The exact chance of May 28 is 84.2%, and the fixed seed's trials just reach 85%.
    expect uneven.json_at("finish_by")
      == `{"p50":"2027-05-24","p85":"2027-05-28","p95":"2027-05-31"}`
    kill_and_restart()
    expect team.get("forecast?tasks=33").body == uneven.body
  })
}

test "a forecast that's declined says why" with scenarios {
  with_server(() => {
    team = new_team("ann")
    team.save([move("2027-02-10T09:00:00Z", "a", "Done")])
    expect team.why_declined()
      == (
        "too_few_weeks",
        "A forecast needs 4 whole weeks of history, and the team has 2. "
          + "Weeks are counted from the team's first finished task.",
      )

    team.save([move("2027-01-20T09:00:00Z", "b", "Done")])
    expect team.why_declined()
      == (
        "too_few_finished",
        "A forecast needs 10 finished tasks, and the last 5 whole weeks have 1.",
      )

    team.work_through_february()
    expect team.why_declined("?tasks=1000000").0 == "too_far_off"
    team.save([move("2027-02-26T09:00:00Z", "someday", "Shipped")])
    expect team.why_declined()
      == ("unmapped_columns", "A lead has to map these columns first: Shipped.")
    team.save([move("2027-02-27T09:00:00Z", "someday", "Done")])
    expect team.why_declined() == ("nothing_left", "Every task is done.")
  })
}

// Sets the clock to Thursday 2027-01-07, and makes a steady team, one of whose cards has been in
// the backlog for a year.
fn team_with_an_old_card(finish_days: [Int], time_zone: Str = "UTC") -> TestTeam {
  move_clock(-53 * 24h)
  team = steady_team(none, finish_days, time_zone)
  team.move_all(["card 0"], "Backlog", 367)
  team
}

const four_steady_weeks = "2026-12-07: 6, 2026-12-14: 6, 2026-12-21: 6, 2026-12-28: 6"

test "an old card adds no weeks of history, and finishes that arrive late do" with scenarios {
  with_server(() => {
    team = team_with_an_old_card([7, 14, 21])
    expect weeks_of(team.outlook()) == "2026-12-21: 6, 2026-12-28: 6"
    expect team.why_declined().0 == "too_few_weeks"

    team.finish_on([28, 35])
    outlook = team.outlook()
    expect weeks_of(outlook) == four_steady_weeks and has_only_date(outlook, "2027-05-27")
  })
}

test "a week without a finish counts as zero, once a task has been finished" with scenarios {
  with_server(() => {
    team = team_with_an_old_card([7, 21, 28, 35])
    outlook = team.outlook()
    expect weeks_of(outlook) == "2026-12-07: 6, 2026-12-14: 6, 2026-12-21: 0, 2026-12-28: 6"
    expect outlook.contains("finish_by")
  })
}

test "reopening the first tasks that were finished takes no weeks away" with scenarios {
  with_server(() => {
    team = team_with_an_old_card([7, 14, 21, 28, 35])
    team.save(List.filled_by(6, i => reopen("2027-01-05T12:00:00Z", "35-{i}", "Doing")))
    outlook = team.outlook()
    expect weeks_of(outlook) == four_steady_weeks
    expect outlook.int_at("remaining") == 126 and has_only_date(outlook, "2027-06-03")
  })
}

test "done cards that a team imports as it joins don't raise its pace" with scenarios {
  with_server(() => {
    team = team_with_an_old_card([7, 14, 21, 28, 35])
    without_import = team.outlook()
    team.finish_on([36], 200)
    outlook = team.outlook()
    expect weeks_of(outlook) == four_steady_weeks and outlook.body == without_import.body
  })
}

test "the first finish's week is whole only if that was its first moment in the team's zone"
    with scenarios {
  with_server(() => {
    team = team_with_an_old_card([7, 14, 21, 28], "Europe/Berlin")
    at_midnight = move("2026-12-06T23:00:00Z", "first", "Done")
    if each(true, false) {
      team.save([at_midnight])
      outlook = team.outlook()
      expect weeks_of(outlook) == "2026-12-07: 7, 2026-12-14: 6, 2026-12-21: 6, 2026-12-28: 6"
      expect outlook.contains("finish_by")
    } else {
      team.save([at_midnight.set("at", "2026-12-06T23:00:01Z")])
      expect weeks_of(team.outlook()) == "2026-12-14: 6, 2026-12-21: 6, 2026-12-28: 6"
      expect team.why_declined().0 == "too_few_weeks"
    }
  })
}

test "a team that has never finished a task has no past weeks" with scenarios {
  with_server(() => {
    team = team_with_an_old_card([])
    expect team.outlook().json_at("past_weeks") == "[]"
    expect team.why_declined().0 == "too_few_weeks"
  })
}

test "a new mapping can move the first finish either way" with scenarios {
  with_server(() => {
    team = team_with_an_old_card([7, 14, 21])
    team.save([
      move("2026-12-10T12:00:00Z", "a", "Review"),
      move("2026-12-11T12:00:00Z", "a", "Doing"),
    ])
    team.map_columns(usual_columns_and([("Review", "done")]))
    expect weeks_of(team.outlook()) == "2026-12-14: 6, 2026-12-21: 6, 2026-12-28: 6"
    team.map_columns(usual_columns)
    expect weeks_of(team.outlook()) == "2026-12-21: 6, 2026-12-28: 6"
  })
}
