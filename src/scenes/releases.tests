// The list of releases, and each one's progress and forecast.
import json
import tasks
import server/scenarios { stored_rows }
import ./helpers/replies { has_only_date, is_refused, summary }
import ./helpers/sent { move, new_card, plan, release_list, reopen, usual_columns }
import ./helpers/server { kill_and_restart, with_server }
import ./helpers/team { new_team, numbered, steady_team }
import ./helpers/when { ago, days_ago, in_days }

// Returns the entries for `count` releases that have the longest names.
fn many_releases(count: Size) -> Text {
  List.filled_by(count, i => json.quote("{i}".pad_end(100, '"')) + `:{"share":1}`).join(",")
}

test "a list of releases is taken right up to each limit, and not past it" with scenarios {
  with_server(() => {
    team = new_team("ann")
    for entries in [
      "",
      `"2.0":{"due":"2027-03-01","share":50},"next/ö":{}`,
      `"a":{"share":100},"b":{"due":"0000-01-01"},"c":{"due":"9999-12-31"}`,
      `"a":{"share":1},"b":{"share":99}`,
      many_releases(20),
    ] {
      expect team.list_releases(entries).body == release_list(entries)
    }

    expect team.list_releases(`"a":{"due":null,"share":null}`).body == release_list(`"a":{}`)

    rows = stored_rows()
    for entries in [
      many_releases(21),
      `"a":{"share":0}`,
      `"a":{"share":101}`,
      `"a":{"share":2.5}`,
      `"a":{"share":30},"b":{"share":71}`,
      `"a":{"due":"2027-02-30"}`,
      `"a":{"due":"2027-03-01T09:00:00Z"}`,
      `"a":{"date":"2027-03-01"}`,
      `"a":{"share":60},"a":{"share":60}`,
      `"":{}`,
      json.quote("n".repeat(101)) + `:{}`,
    ] {
      expect (entries, team.list_releases(entries).status()) == (entries, 400)
    }

    expect team.lead.put("{team.path}/releases", `{}`).status() == 400
    expect stored_rows() == rows
  })
}

test "only a lead lists the releases" with scenarios {
  with_server(() => {
    (team, other) = (new_team("ann"), new_team("cy"))
    bo = team.add("bo", "member")
    (path, body) = ("{team.path}/releases", release_list(`"2.0":{}`))
    refused = bo.put(path, body)
    expect is_refused(refused, 403, "lead_only")
    expect other.lead.put(path, body).status() == 404
    expect team.board(team.lead).put(path, body).status() == 401
  })
}

test "whatever fails, a list and a mapping that are sent at once are each kept if acknowledged"
    with scenarios {
  with_server(() => {
    team = new_team("ann")
    columns = "{team.path}/columns"
    replies = simulate(() => tasks.map_index(2, i => {
      if i == 0 { team.list_releases(`"2.0":{}`) } else { team.lead.put(columns, `{"columns":{}}`) }
    }))

    if replies[0].end is :status(200) { expect team.releases().text_at("releases.0.name") == "2.0" }
    if replies[1].end is :status(200) { expect team.get("columns").json_at("columns") == `{}` }
  })
}

test "a release with no share goes by its own pace" with scenarios {
  with_server(() => {
    team = steady_team("2.0")
    _ = team.list_releases(`"2.0":{}`)
    reply = team.releases()
    expect summary(reply, 0) == "2.0: 15 done, 20 left, weeks [3, 3, 3, 3], in [47, 47, 47] days"
    expect reply.json_at("releases.0.due") == "null" and reply.json_at("releases.0.share") == "null"
    expect reply.json_at("releases.0.chance") == "null"
    expect team.chance_in(47) == 100 and team.chance_in(46) == 0

    for (query, days) in [("", 140), ("?tasks=20", 24), ("?tasks=1", 2)] {
      expect has_only_date(team.get("forecast{query}"), in_days(days))
    }
  })
}

test "a new release has dates once it has a share of the team's pace" with scenarios {
  with_server(() => {
    team = steady_team("2.0")
    _ = team.list_releases(`"2.0":{}`)
    team.plan_all(numbered("card ", 30)[20..], "2.1", 1)
    expect team.releases().json_at("unlisted_releases") == `["2.1"]`

    _ = team.list_releases(`"2.1":{},"2.0":{}`)
    unshared = team.releases()
    expect summary(unshared, 1) == "2.1: 0 done, 10 left, weeks [], too_few_weeks"
    expect unshared.text_at("releases.1.forecast.declined.message").contains("the release has 0.")
    expect unshared.json_at("unlisted_releases") == "[]"

    _ = team.list_releases(`"2.0":{"share":30},"2.1":{"share":70}`)
    reply = team.releases()
    expect summary(reply, 0) == "2.0: 15 done, 20 left, weeks [6, 6, 6, 6], in [79, 79, 79] days"
    expect summary(reply, 1) == "2.1: 0 done, 10 left, weeks [6, 6, 6, 6], in [18, 18, 18] days"
    expect reply.int_at("releases.1.share") == 70

    expect team.list_releases(`"2.0":{"share":30},"2.1":{"share":71}`).status() == 400
    team.map_columns(usual_columns)
    expect team.releases().body == reply.body
  })
}

test "releases are in the order of their names' bytes, and each says whose history is too short"
    with scenarios {
  with_server(() => {
    (team, at) = (new_team("ann"), days_ago(14))
    team.save([move(at, "A", "Done")])
    team.save(new_card("B", at, "Backlog", "2.0") + new_card("C", at, "Backlog", "10.0"))
    expect team.list_releases(`"2.0":{},"10.0":{"share":50},"3.0":{"share":50}`).status() == 200

    reply = team.releases()
    for i, (name, reason, words) in [
      ("10.0", "too_few_weeks", "the team has 1"),
      ("2.0", "too_few_weeks", "the release has 0"),
      ("3.0", "nothing_left", "The release has no unfinished tasks."),
    ] {
      expect reply.text_at("releases.{i}.name") == name
      expect reply.text_at("releases.{i}.forecast.declined.reason") == reason
      expect reply.text_at("releases.{i}.forecast.declined.message").contains(words)
    }

    expect team.list_releases(`"10.0":{"share":51},"3.0":{"share":50}`).status() == 400
  })
}

test "a release with the least share has dates until they would be over 520 weeks off"
    with scenarios {
  with_server(() => {
    team = steady_team()
    team.plan_all(numbered("card ", 31), "2.0", 1)
    expect team.list_releases(`"2.0":{"due":"9999-12-31","share":1}`).status() == 200
    reply = team.releases()
    expect summary(reply, 0)
      == "2.0: 0 done, 31 left, weeks [6, 6, 6, 6], in [3617, 3617, 3617] days"
    expect reply.int_at("releases.0.chance") == 100

    team.plan_all(["card 31"], "2.0", 1)
    longer = team.releases()
    expect summary(longer, 0) == "2.0: 0 done, 32 left, weeks [6, 6, 6, 6], too_far_off"
    expect longer.json_at("releases.0.chance") == "null"
    expect longer.text_at("releases.0.forecast.declined.message")
      == "At the team's recent pace, this could take over 520 weeks."
  })
}

test "a release's chance agrees with its dates, and is the same on each read" with scenarios {
  with_server(() => {
    team = steady_team(finish_days: [7, 21, 28, 35])
    team.plan_all(numbered("card ", 6), "2.0", 1)
    expect team.chance_in(-1, 100) == 0 and team.chance_in(6, 100) == 0
    expect 73 <= team.chance_in(7, 100) <= 76 and 92 <= team.chance_in(14, 100) <= 94

    reply = team.releases()
    expect summary(reply, 0) == "2.0: 0 done, 6 left, weeks [6, 6, 0, 6], in [7, 14, 21] days"
    kill_and_restart()
    expect team.releases().body == reply.body
  })
}

// The server starts at 09:00 UTC on Monday, which is 23:00 on Sunday in Honolulu.
test "a release's weeks and due date are those of the team's zone" with scenarios {
  with_server(() => {
    team = new_team("ann", "Pacific/Honolulu")
    var list = new_card("left", days_ago(1), "Backlog", "2.0")
    for week in 0..4 {
      monday = ago((35 - 7 * week) * 24h - 1h)
      for i in 0..7 { list.append(new_card("{week}-{i}", monday, "Done", "2.0")) }
    }

    team.save(list)
    expect team.chance_in(-1) == 0 and team.chance_in(0) == 100
    expect summary(team.releases(), 0)
      == "2.0: 28 done, 1 left, weeks [7, 7, 7, 7], in [0, 0, 0] days"
  })
}

test "a release's weeks go by the finishes that stand, and any unmapped column stops it"
    with scenarios {
  with_server(() => {
    team = steady_team("2.0")
    _ = team.list_releases(`"2.0":{"due":"2027-12-31"}`)
    team.save([
      move(days_ago(300), "X", "Done"),
      reopen(days_ago(1), "X", "Backlog"),
      plan(days_ago(1), "X", "2.0"),
    ])

    expect team.outlook().int_at("past_weeks.size") == 12
    expect summary(team.releases(), 0)
      == "2.0: 15 done, 21 left, weeks [3, 3, 3, 3], in [49, 49, 49] days"

    team.save([reopen(ago(2h), "7-0", "Backlog")])
    expect summary(team.releases(), 0).starts_with("2.0: 14 done, 22 left, weeks [3, 3, 3, 2], in ")

    team.save([move(ago(1h), "card 99", "Dnoe")])
    reply = team.releases()
    expect summary(reply, 0) == "2.0: 14 done, 22 left, weeks [3, 3, 3, 2], unmapped_columns"
    expect reply.json_at("releases.0.chance") == "null"
  })
}

test "a release with nothing unfinished says so, and keeps its tasks once it's unlisted"
    with scenarios {
  with_server(() => {
    (team, other) = (new_team("ann"), new_team("cy"))
    bo = team.add("bo", "member")
    team.save([
      move(days_ago(2), "A", "Done"),
      plan(days_ago(1), "A", "1.0"),
      move(days_ago(1), "B", each("Backlog", "Dnoe")),
    ])

    expect team.releases().body == `{"releases":[],"unlisted_releases":[]}`
    _ = team.list_releases(`"next/ö":{"due":"2027-03-02"},"1.0":{"due":"2027-03-02"}`)
    reply = team.releases()
    expect summary(reply, 0) == "1.0: 1 done, 0 left, weeks [], nothing_left"
    expect summary(reply, 1) == "next/ö: 0 done, 0 left, weeks [], nothing_left"
    expect reply.text_at("releases.1.due") == "2027-03-02"
    for i in 0..2 { expect reply.json_at("releases.{i}.chance") == "null" }

    path = "{team.path}/releases"
    expect bo.get(path).body == reply.body and other.lead.get(path).status() == 404
    expect team.board(team.lead).get(path).status() == 401

    _ = team.list_releases("")
    expect team.releases().json_at("releases") == "[]" and team.release_of("A") == `"1.0"`
  })
}

test "the unlisted releases are the first hundred that have unfinished tasks" with scenarios {
  with_server(() => {
    team = new_team("ann")
    names = List.filled_by(103, i => i.zero_pad(3))
    team.save(names.reversed().flat_map(name => {
      new_card(name, ago(1h), if name == "001" { "Done" } else { "Doing" }, name)
    }))

    team.save(new_card("another", ago(1h), "Backlog", "002"))
    _ = team.list_releases(`"000":{}`)
    expect team.releases().json_at("unlisted_releases") == json.encode(names[2..102])
  })
}
