// The routes for teams.
import error
import json { Json }
import tzdata
import server/http { Created, Reply, Request, Response, SignedIn }
import server/private_rows { Private }
import server/verbs { Verbs }
import ./state { database, Team, TeamName }

pub fn add_routes(edit router: http.Router<Text>) { router.write("POST /teams", create) }

data NewTeam is Json { name: TeamName, time_zone: Text = "UTC" }
data TeamResponse is Json { id: Text, name: Text, time_zone: Text }

fn create(caller: SignedIn<Text>, request: Request, new: NewTeam) -> Response {
  _ = error.check_field("time_zone", tzdata.load(new.time_zone), "isn't an IANA time zone")
  database.write(request, caller, (state, tx) => {
    id = tx.new_id()
    state.teams.insert(id, Private(id, Team { name: new.name, time_zone: new.time_zone }))
    Created(TeamResponse { id, name: new.name, time_zone: new.time_zone }).respond()
  })
}
