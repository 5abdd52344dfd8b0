// The routes that show each task's age, and its working and waiting time.
import error
import json { Json }
import server/http { Later, Request, SignedIn }
import server/verbs { Verbs }
import ./event { ReleaseName }
import ./query
import ./task { Stage, Task }
import ./team_view { TeamView }

pub fn add_routes(edit router: http.Router<Text>) {
  router.read("GET /teams/:team/tasks", list)
  router.read("GET /teams/:team/tasks/:id*", show)
}

pub data TaskResponse {
  id: Text,
  title: Text?,
  column: Text,
  stage: Stage,
  release: Text?,
  in_progress: Bool,
  blocked: Bool,
  blocked_reason: Text?,
  appeared_at: Moment,
  finished_at: Moment?,
  reopenings: Int,
  age_seconds: Int,
  working_seconds: Int,
  waiting_seconds: Int,
  blocked_seconds: Int,
}

pub TaskResponse is Json { writes_null = true }

pub fn describe(view: TeamView, id: Str, task: Task) -> TaskResponse {
  TaskResponse {
    id,
    title: view.viewer.title(view.state, id, task.as_of),
    column: task.column,
    stage: task.stage,
    release: task.release,
    in_progress: task.is_in_progress(),
    blocked: task.blocked_by is not none,
    blocked_reason: task.blocked_by,
    appeared_at: task.appeared_at,
    finished_at: task.finished_at,
    reopenings: task.reopenings,
    age_seconds: task.age.seconds(),
    working_seconds: task.working_time.seconds(),
    waiting_seconds: task.waiting_time.seconds(),
    blocked_seconds: task.blocked_time.seconds(),
  }
}

fn show(caller: SignedIn<Text>, request: Request, team: Str, id: http.WithSlashes) -> TaskResponse {
  query.refuse_any(request)
  team_view.read(caller, request, team, view => {
    board = view.board()
    describe(view, id.text, error.found(board.tasks.get(id.text)))
  })
}

type PageSize = Int where 1 <= it <= 1000

data Wanted is http.Query {
  stage: Stage?,
  release: ReleaseName?,
  from: Text = "",
  limit: PageSize = 100,
}

fn Wanted.matches(self, task: Task) -> Bool {
  (@stage is none or @stage == task.stage) and task.matches(@release)
}

// Tasks are in the order of their ids, and `next` is the id that the next page is `from`.
data TasksResponse is Json { tasks: List<TaskResponse>, next: Text? }

fn list(caller: SignedIn<Text>, request: Request, team: Str, sent: Later<Wanted>) -> TasksResponse {
  wanted = query.read(request, sent)
  team_view.read(caller, request, team, view => {
    board = view.board()
    var ids = List<Text>()
    for id, task in board.tasks {
      if id >= wanted.from and wanted.matches(task) { ids.push(id) }
    }

    ids.sort()
    tasks = ids.first_items(wanted.limit).map(id => describe(view, id, board.tasks[id]))
    TasksResponse { tasks, next: ids.get(wanted.limit) }
  })
}
