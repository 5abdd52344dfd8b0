// The routes for teams and their members.
import error
import json { Json }
import tzdata
import server/http { Created, Reply, Request, Response, SignedIn }
import server/private_rows { Private }
import server/saved_state { Tx }
import server/verbs { Verbs }
import ./access { Viewer }
import ./board_keys
import ./state { database, Role, State, Team, TeamName }

pub fn add_routes(edit router: http.Router<Text>) {
  router.write("POST /teams", create)
  router.read("GET /teams", list)
  router.read("GET /teams/:team/members", list_members)
  router.write("POST /teams/:team/members", set_member)
  router.write("DELETE /teams/:team/members/:member", remove_member)
}

data NewTeam is Json { name: TeamName, time_zone: Text = "UTC" }
data TeamResponse is Json { id: Text, name: Text, time_zone: Text, role: Role }

fn describe(state: State, viewer: Viewer) -> TeamResponse {
  team = viewer.team(state)
  TeamResponse {
    id: viewer.team_id(),
    name: team.name,
    time_zone: team.time_zone,
    role: viewer.role,
  }
}

fn create(caller: SignedIn<Text>, request: Request, new: NewTeam) -> Response {
  _ = error.check_field("time_zone", tzdata.load(new.time_zone), "isn't an IANA time zone")
  database.write(request, caller, (state, tx) => {
    id = tx.new_id()
    state.teams.insert(id, Private(id, Team { name: new.name, time_zone: new.time_zone }))
    state.seats.insert((id, tx.user_id), :lead)
    state.founders.insert((tx.user_id, id), tx.now)
    Created(describe(state, access.admit(state, caller, id, :see_figures))).respond()
  })
}

data Wanted is http.Query { from: Text = "" }
data TeamsResponse is Json { teams: List<TeamResponse>, next: Text? }

fn list(caller: SignedIn<Text>, request: Request, wanted: Wanted) -> TeamsResponse {
  database.read(request, state => {
    seats = state.seats.all_with_key(it => it.member, caller.id)
    page = seats.page(wanted.from, 100, ((team, _), _) => {
      describe(state, access.admit(state, caller, team, :see_figures))
    })

    TeamsResponse { teams: page.items, next: page.next }
  })
}

data MemberResponse is Json { id: Text, name: Text, role: Role }
data MembersResponse is Json { members: List<MemberResponse> }

fn list_members(caller: SignedIn<Text>, team: Str) -> MembersResponse {
  state = database.state()
  viewer = access.admit(state, caller, team, :see_figures)
  accounts = database.members()
  members = state.seats.all().under(viewer.team_id()).to_list().map((((_, id), role)) => {
    account = accounts.get(id) else panic("accounts are never removed")
    MemberResponse { id, name: account.name, role }
  })

  MembersResponse { members }
}

data NewMember is Json { name: Text, role: Role }

// Adds someone who has signed up, or changes their role.
fn set_member(caller: SignedIn<Text>, request: Request, team: Str, new: NewMember) -> Response {
  database.write(request, caller, (state, tx) => {
    _ = access.admit_writer(state, tx, caller, team, :manage_team)
    account = error.check_field("name", tx.members.by_name(new.name), "hasn't signed up")
    is_demoted = state.seats.get((team, account.id)) is some(:lead) and new.role is :member
    if is_demoted { end_rights(edit tx, team, account.id) }
    state.seats.put((team, account.id), new.role)
    http.json_of(200, MemberResponse { id: account.id, name: account.name, role: new.role })
  })
}

fn remove_member(caller: SignedIn<Text>, request: Request, team: Str, member: Str) -> Response {
  database.write(request, caller, (state, tx) => {
    _ = access.admit_to_remove(state, tx, caller, team, member)
    _ = error.found(state.seats.get((team, member)))
    end_rights(edit tx, team, member)
    state.seats.remove((team, member))
    http.empty(204)
  })
}

// Ends what would otherwise outlast someone's role.
fn end_rights(edit tx: Tx, team: Str, member: Str) {
  board_keys.revoke_those_made_by(edit tx, team, member)
  tx.withhold_stored_responses(member)
}
