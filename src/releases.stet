// The routes by which a lead lists the team's releases.
import json { Json }
import server/http { Request, Response, SignedIn }
import server/private_rows { Private }
import server/verbs { Verbs }
import ./access
import ./release { Releases }
import ./state { database, Team }

pub fn add_routes(edit router: http.Router<Text>) {
  router.write("PUT /teams/:team/releases", replace_all)
}

data Listed is Json { releases: Releases }

fn replace_all(caller: SignedIn<Text>, request: Request, team: Str, new: Listed) -> Response {
  database.write(request, caller, (state, tx) => {
    viewer = access.admit_writer(state, tx, caller, team, :manage_team)
    state.teams.put(team, Private(team, Team { ..viewer.team(state), releases: new.releases }))
    http.json_of(200, new)
  })
}
