// The routes by which a lead maps the board's columns to stages.
import json { Json }
import server/http { Request, Response, SignedIn }
import server/private_rows { Private }
import server/verbs { Verbs }
import ./access { Viewer }
import ./board { Stages }
import ./event { Column }
import ./state { database, max_columns, State, Team }
import ./task { Stage }

pub fn add_routes(edit router: http.Router<Text>) {
  router.read("GET /teams/:team/columns", show)
  router.with(http.Options { max_body: 256 << 10 }, group => {
    group.write("PUT /teams/:team/columns", replace_all)
  })
}

// `unmapped` has the columns that the remaining events name, and that aren't in `columns`.
data ColumnsResponse is Json { columns: Stages, unmapped: List<Text> }

fn describe(state: State, viewer: Viewer) -> ColumnsResponse {
  stages = viewer.team(state).stages
  named = state.columns.all().under(viewer.team_id()).keys()
  used = named
    .filter(key => state.events.count_by(it => it.column, key) > 0)
    .map(((_, column)) => copy column)
  ColumnsResponse { columns: stages, unmapped: used.filter(column => not stages.has(column)) }
}

fn show(caller: SignedIn<Text>, team: Str) -> ColumnsResponse {
  state = database.state()
  describe(state, access.admit(state, caller, team, :see_figures))
}

type Mapping = Map<Column, Stage> where it.size <= max_columns, "can have at most 200 columns"
data NewColumns is Json { columns: Mapping }

fn replace_all(caller: SignedIn<Text>, request: Request, team: Str, new: NewColumns) -> Response {
  var stages = Stages()
  for column, stage in new.columns { stages[column] = stage }
  database.write(request, caller, (state, tx) => {
    viewer = access.admit_writer(state, tx, caller, team, :manage_team)
    state.teams.put(team, Private(team, Team { ..viewer.team(state), stages }))
    http.json_of(200, describe(state, viewer))
  })
}
