// The parameters that a read of the figures takes.
import server/scenarios { anonymous, checkpoint, Reply, wait }
import ./helpers/replies { is_refused }
import ./helpers/server { sign_up, with_server }
import ./helpers/team { new_team, steady_team }

fn refuses_parameter(reply: Reply, name: Str) -> Bool {
  reply.status() == 400
    and reply.text_at("field") == name
    and reply.text_at("message").contains(name)
}

test "a read of the figures refuses a parameter that it doesn't take, and names it" with scenarios {
  with_server(() => {
    team = steady_team("2.0")
    for (target, name) in [
      ("forecast?release=2.0", "release"),
      ("forecast?release=", "release"),
      ("digest?release=2.0", "release"),
      ("releases?release=2.0", "release"),
      ("forecast?task=5", "task"),
      ("history?release=2.0&stage=done", "stage"),
      ("tasks?relase=2.0", "relase"),
      ("tasks/7-0?release", "release"),
    ] {
      expect refuses_parameter(team.get("{target}"), name)
    }

    for target in [
      "forecast?tasks=5",
      "history?release=",
      "tasks?stage=done&release=2.0&from=A&limit=5",
    ] {
      expect team.get("{target}").status() == 200
    }
  })
}

test "an unknown parameter is named before a bad value, as it's decoded, and isn't logged"
    with scenarios {
  with_server(() => {
    team = new_team("ann")
    since = checkpoint()
    expect refuses_parameter(team.get("forecast?tasks=0&Acme+%C3%A9=1"), "Acme é")
    expect team.get("forecast?=5").text_at("error") == "unknown_parameter"
    expect team.get("forecast?&t%61sks=5&").int_at("remaining") == 5
    expect anonymous().get("{team.path}/forecast?task=5").status() == 401
    wait(1m)  // The log lags.
    expect since.was_logged("forecast") and since.places_reached("Acme").is_empty()
  })
}

test "a route that isn't a read of the figures ignores an unknown parameter" with scenarios {
  with_server(() => {
    team = new_team("ann")
    for target in ["columns?x=1", "members?x=1"] { expect team.get(target).status() == 200 }
  })
}

test "an outsider's query is read before they're refused, but its dates aren't checked"
    with scenarios {
  with_server(() => {
    (team, bo) = (new_team("ann"), sign_up("bo"))
    expect is_refused(bo.get("{team.path}/digest?x=1"), 400, "unknown_parameter")
    expect is_refused(bo.get("{team.path}/forecast?tasks=0"), 400, "bad_request")
    for target in ["digest", "history?to=2999-01-01"] {
      expect bo.get("{team.path}/{target}").status() == 404
    }
  })
}

// Each read of the figures, and the parameters that README.md gives it, each with a good value.
const figure_reads: List<(Text, List<(Text, Text)>)> = [
  ("digest", []),
  ("forecast", [("tasks", "5")]),
  ("history", [("from", "2027-02-01"), ("to", "2027-02-02"), ("release", "2.0")]),
  ("releases", []),
  ("tasks", [("stage", "done"), ("release", "2.0"), ("from", "A"), ("limit", "5")]),
  ("tasks/A", []),
]

type ParameterName = Text where 1 <= it.size <= 100

test "each read of the figures takes its own parameters, and no other, whatever its value" (
  drawn: ParameterName,
  value: ParameterName?,
) with scenarios {
  set_time_limit(120s)
  names: List<Text> = [
    "tasks",
    "from",
    "to",
    "release",
    "stage",
    "limit",
    "team",
    "id",
    "Tasks",
    drawn,
  ]
  with_server(() => {
    team = new_team("ann")
    team.move_all(["A"], "Doing", 1)
    for (route, taken) in figure_reads {
      own = taken.map(((name, good)) => "{name}={good}")
      expect team.get("{route}?{own.join("&")}").status() == 200
      for i, name in names {
        if taken.any(pair => pair.0 == name) { continue }
        var query = copy own
        query.insert(
          i % (own.size + 1),
          "{name.percent_encode()}={(value else "").percent_encode()}",
        )
        expect refuses_parameter(team.get("{route}?{query.join("&")}"), name)
      }
    }
  })
}
