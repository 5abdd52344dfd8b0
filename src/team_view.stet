// The set-up that every read of a team's figures shares.
import error
import time { Date }
import zone { Zone }
import server/http { Request, SignedIn }
import ./access { Viewer }
import ./board { Board }
import ./state { database, State, Team }

// A team as one of its members sees it at `now`.
pub data TeamView {
  state: read State,
  viewer: Viewer,
  settings: Team,
  now: Moment,
  team_zone: Zone,
  today: Date,
}

// Admits the caller, and returns what `show` makes of the team.
pub fn read<T: Copy + Owned>(
  caller: SignedIn<Text>,
  request: Request,
  team: Str,
  show: pure fn(TeamView) -> T fails error.Error,
) -> T {
  now = Clock.now()
  database.read(request, state => {
    viewer = access.admit(state, caller, team, :see_figures)
    settings = viewer.team(state)
    team_zone = settings.zone()
    today = team_zone.to_local(now).date
    show(TeamView { state, viewer, settings, now, team_zone, today })
  })
}

// This replays the team's whole history, so call it once.
pub fn TeamView.board(self) -> Board {
  board.rebuild(@settings.stages, @viewer.events(@state), @now)
}
