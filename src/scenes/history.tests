// The team's daily counts. planning.tests has a release's.
import server/scenarios
import ./helpers/sent { move }
import ./helpers/server { with_server }
import ./helpers/team { new_team }

test "history is by the team's own days, and covers up to a year that has passed" with scenarios {
  with_server(() => {
    team = new_team("ann", "Asia/Tokyo")
    team.save([
      move("2027-02-01T14:00:00Z", "a", "Doing"),
      move("2027-02-01T15:00:00Z", "a", "Done"),
    ])
    days = team.get("history?from=2027-02-01&to=2027-02-02")
    expect days.int_at("days.0.in_progress") == 1
    expect days.json_at("days.1")
      == `{"date":"2027-02-02","waiting":0,"active":0,"done":1,"canceled":0,"in_progress":0,`
        + `"blocked":0,"finished":1,"columns":{"Done":1}}`

    usual = team.get("history")
    expect usual.int_at("days.size") == 30 and usual.text_at("days.29.date") == "2027-03-01"
    expect team.get("history?from=2026-03-01").int_at("days.size") == 366
    expect team.get("history?from=0000-01-01&to=0000-01-02").int_at("days.size") == 2
    for query in ["from=2026-02-28", "to=2027-03-02", "from=2027-03-02", "to=0000-01-01", "to=x"] {
      expect team.get("history?{query}").status() == 400
    }
  })
}
