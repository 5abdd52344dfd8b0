// The routes for the keys that a board posts its events with. A key can do nothing else.
import json { Json }
import server/account
import server/api_keys
import server/http { Request, Response, SignedIn }
import server/members
import server/saved_state { Tx }
import server/verbs { Verbs }
import ./access
import ./state { database }

pub fn add_routes(edit router: http.Router<Text>) {
  router.read("GET /teams/:team/keys", list)
  router.write("DELETE /teams/:team/keys/:key", revoke)
  router.with(members.slow, group => group.write("POST /teams/:team/keys", create))
}

data NewKey is Json { label: Text, password: account.Password? }

// A key outlasts a session, so ten minutes after logging in this needs the lead's password.
fn create(caller: SignedIn<Text>, request: Request, team: Str, new: NewKey) -> Response {
  _ = access.admit(database.state(), caller, team, :manage_team)
  api_keys.create(
    request,
    caller,
    new.password,
    new.label,
    database,
    password_grace: 10m,
    (state, _, key) => {
      _ = access.admit(state, caller, team, :manage_team)  // The role may have ended meanwhile.
      http.json_of(201, key)
    },
    rights: :team(team),
  )
}

data KeysResponse is Json { keys: List<api_keys.Key> }

fn list(caller: SignedIn<Text>, team: Str) -> KeysResponse {
  _ = access.admit(database.state(), caller, team, :manage_team)
  KeysResponse { keys: api_keys.list(database.members(), :team(team)) }
}

fn revoke(caller: SignedIn<Text>, request: Request, team: Str, key: Str) -> Response {
  database.write(request, caller, (state, tx) => {
    _ = access.admit(state, caller, team, :manage_team)
    api_keys.revoke(edit tx, :team(team), key)
    http.empty(204)
  })
}

// Someone who is no longer a lead may still have the keys that they made.
pub fn revoke_those_made_by(edit tx: Tx, team: Str, member: Str) {
  for key in api_keys.list(tx.members, :team(team)) {
    if key.creator == member { api_keys.revoke(edit tx, :team(team), key.id) }
  }
}
