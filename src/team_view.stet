// The set-up that every read of a team's figures shares.
import error
import time { Date }
import zone { Zone }
import server/http { Request, SignedIn }
import ./access { Viewer }
import ./board { Board }
import ./state { database, State, Team }

// A team as one of its members sees it at `now`.
pub data TeamView { state: read State, viewer: Viewer, settings: Team, now: Moment }

// Admits the caller, and returns what `show` makes of the team.
pub fn read<T: Copy + Owned>(
  caller: SignedIn<Text>,
  request: Request,
  team: Str,
  show: pure fn(TeamView) -> T fails error.Error,
) -> T {
  now = Clock.now()
  database.read(request, state => {
    viewer = access.admit(state, caller, team, :see_figures)
    show(TeamView { state, viewer, settings: viewer.team(state), now })
  })
}

// This replays the team's whole history, so call it once.
pub fn TeamView.board(self) -> Board {
  board.rebuild(@settings.stages, @viewer.events(@state), @now)
}

// This parses the zone, which a read of the tasks has no need to wait for.
pub fn TeamView.zone_and_today(self) -> (Zone, Date) {
  team_zone = @settings.zone()
  today = team_zone.to_local(@now).date
  (team_zone, today)
}
