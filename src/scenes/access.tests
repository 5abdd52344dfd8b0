// Calls every route as every kind of caller.
import server/access_test { Customer }
import server/request_search
import server/scenarios { anonymous }
import server/two_worlds
import ./helpers/sent { batch, block, move, plan, reopen, split, unblock, unplan, withdrawal }
import ./helpers/server { sign_up, with_server }
import ./helpers/team { new_team }

// Creates one team, with someone in each role. The tests below find each route by themselves. If
// one of them can't make a request work, send that route one here.
fn set_up_customer(name: Str) -> Customer {
  team = new_team(name)
  (member, spare) = (team.add("{name}-member", "member"), sign_up("{name}-spare"))
  spare_seat = team.seat("{name}-spare", "lead")
  task = "{name}-task"
  team.save([
    move("2027-01-04T09:00:00Z", task, "Doing").set("title", "{name}'s title"),
    block("2027-01-05T09:00:00Z", task).set("reason", "{name}'s reason"),
    unblock("2027-01-06T09:00:00Z", task).named("{name}-unblock"),
    unplan("2027-01-06T10:00:00Z", task),
    plan("2027-01-06T11:00:00Z", task, "{name}'s release"),
    split("2027-01-07T09:00:00Z", task, "{name}-part", "Doing"),
    move("2027-01-08T09:00:00Z", task, "Done"),
    reopen("2027-01-09T09:00:00Z", task, "Doing"),
    move("2027-02-20T09:00:00Z", task, "{name}'s column"),
  ])

  expect team.withdraw(["{name}-unblock"]).status() == 200
  Customer {
    people: [team.lead, member, team.board(team.lead)],
    refused: [(member, "POST PUT /teams/:team/*"), (member, "/teams/:team/keys/*")],
    leavers: [(spare, team.lead.new_request("DELETE", spare_seat, ""))],
  }
}

// Ages grow by the second, and the test below would blame that on another team's request.
fn with_stopped_clock(scenario: fn()) {
  with_server(() => {
    scenarios.main_host().set_clock_speed(0)
    scenario()
  })
}

test "each route keeps teams apart" with scenarios {
  set_time_limit(5m)

  // One person may be in several teams, so a lead can add any account by its name.
  access_test.run(with_stopped_clock, set_up_customer, [
    :shared_input("POST /teams/:team/members", "name"),
  ])
}

test "an outsider can't tell what a team has posted, mapped or handed out" with scenarios {
  set_time_limit(5m)
  two_worlds.run(with_server, worlds => {
    (team, other, _) = (new_team("ann"), new_team("cy"), sign_up("bo"))
    outsiders = [other.lead, other.board(other.lead), anonymous()]
    posted = move("2027-02-01T09:00:00Z", "merger", "Legal").set("title", "Buy Acme")
    bo_seat = other.seat("bo", "member").replace(other.path, team.path)
    _ = worlds.secretly(owner: team.lead, outsiders, () => {
      team.map_columns(Map.of_pairs([("Legal", "done")]))
      expect team.lead.post("{team.path}/keys", `{"label":"Acme's board"}`).status() == 201
      expect team.list_releases(`"Takeover":{"due":"2027-04-01"}`).status() == 200
      expect team.seat("bo", "member") == bo_seat
      team.post([posted])
    })

    for outsider in outsiders { _ = outsider.delete(bo_seat) }

    // An outsider guesses at the task, the column and the event's id, in either team.
    for path in [team.path, other.path] {
      for guess in [
        block("2027-02-02T09:00:00Z", "merger"),
        reopen("2027-02-02T09:00:00Z", "merger", "Legal"),
        posted.set("title", "Buy Ajax"),
      ] {
        for outsider in outsiders { _ = outsider.post("{path}/events", batch([guess])) }
      }

      for outsider in outsiders {
        _ = outsider.post("{path}/withdrawals", withdrawal([posted.id()]))
      }
    }
  })
}

test "no sequence of requests breaks a rule" (seed: request_search.Seed) with scenarios {
  request_search.run(with_server, seed, set_up_customer)
}
