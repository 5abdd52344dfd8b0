// The mapping of columns to stages, and the columns that it lacks.
import server/scenarios { stored_rows }
import ./helpers/replies { has_only_date, is_refused }
import ./helpers/sent { mapping, move, usual_columns_and, with_dropped }
import ./helpers/server { with_server }
import ./helpers/team { new_team, steady_team }
import ./helpers/when { ago, days_ago, in_days }

test "a lead replaces the mapping of columns, and a member reads it" with scenarios {
  with_server(() => {
    team = new_team("ann")
    bo = team.add("bo", "member")
    (path, body) = ("{team.path}/columns", `{"columns":{"QA":"active"}}`)
    expect bo.put(path, body).status() == 403
    expect team.lead.put(path, `{"columns":{"QA":"testing"}}`).status() == 400
    expect team.lead.put(path, `{"columns":{"":"active"}}`).status() == 400
    expect bo.get(path).text_at("columns.Doing") == "active"

    expect team.lead.put(path, body).status() == 200
    expect bo.get(path).json_at("columns") == `{"QA":"active"}`
  })
}

test "only a lead maps a column to canceled, which has one spelling" with scenarios {
  with_server(() => {
    team = new_team("ann")
    bo = team.add("bo", "member")
    team.save([move(ago(1h), "A", "Dropped")])
    (path, rows) = ("{team.path}/columns", stored_rows())
    expect team.lead.put(path, mapping(usual_columns_and([("Dropped", "cancelled")]))).status()
      == 400
    refused = bo.put(path, mapping(with_dropped))
    expect is_refused(refused, 403, "lead_only")
    expect stored_rows() == rows and bo.get(path).json_at("unmapped") == `["Dropped"]`

    team.map_columns(with_dropped)
    shown = bo.get(path)
    expect shown.text_at("columns.Dropped") == "canceled" and shown.json_at("unmapped") == "[]"
    expect bo.get("{team.path}/digest").json_at("unmapped_columns") == "[]"
  })
}

test "the digest names a renamed column that's empty, and the forecast goes on" with scenarios {
  with_server(() => {
    team = steady_team()
    team.move_all(["A"], "Doing", 30)
    team.move_all(["A"], "In Progress", 1)
    both = usual_columns_and([("In Progress", "active")])
    var renamed = copy both
    renamed.retain((column, _) => column != "Doing")
    team.map_columns(renamed)
    expect team.unmapped_in_digest() == `["Doing"]`
    outlook = team.outlook()
    expect outlook.int_at("remaining") == 121 and has_only_date(outlook, in_days(142))

    strays = [move(ago(1h), "A", "Dnoe").named("typo"), move(ago(-4m), "A", "Later")]
    team.save(strays)
    expect team.withdraw(["typo"]).int_at("withdrawn") == 1
    expect team.unmapped_in_digest() == `["Doing"]`

    team.map_columns(both)
    expect team.unmapped_in_digest() == "[]" and team.days_old("A") == 30
  })
}

test "the digest has unmapped columns by name, and a refusal has just those with tasks"
    with scenarios {
  with_server(() => {
    team = steady_team()
    for (column, days) in [("Triage", 4), ("qa", 3), ("Design", 2), ("Shipped", 1)] {
      team.move_all(["A"], column, days)
    }

    expect team.unmapped_in_digest() == `["Design","Shipped","Triage","qa"]`
    expect team.why_declined()
      == ("unmapped_columns", "A lead has to map these columns first: Shipped.")
  })
}

test "a future event's column is listed and takes room at once, but isn't in the digest yet"
    with scenarios {
  with_server(() => {
    team = new_team("ann")
    team.save([move(days_ago(1), "A", "Doing"), move(ago(-4m), "A", "Later")])
    expect team.get("columns").json_at("unmapped") == `["Later"]`
    expect team.unmapped_in_digest() == "[]" and team.get("digest").int_at("room.columns") == 198
  })
}
