// Signing up, logging in and logging out.
import error
import settings
import server/account
import server/http { Anyone, NoLimit, Request, Response, SignedIn }
import server/members
import server/verbs { Verbs }
import ./join_code { JoinCode }
import ./state { database }

pub fn add_routes(edit router: http.Router<Text>) {
  router.write("POST /logout", log_out)

  // These hash a password, so they get a longer time limit.
  router.with(members.slow, group => {
    group.write("POST /join", join)
    group.write("POST /login", log_in)
  })
}

// server/members limits the rate of these two itself.
fn join(_: Anyone<NoLimit>, request: Request) -> Response {
  claim before members.sign_up_by_name(_, _) {
    any code_in(_) returned sent { JoinCode.admits(_, sent) returned true }
  }

  // This comes first, so that a stranger can't learn which names are taken.
  if not settings.Given<JoinCode>.get().admits(code_in(request)) {
    fail error.forbidden("joining needs this server's join code", code: "bad_join_code")
  }

  members.sign_up_by_name(request, database)
}

// A body that can't be read, or whose code isn't text, has no code.
fn code_in(request: Request) -> Text? {
  account.text_if_sent(request, "code") catch error.Error { status: 400 | 415, .. } { none }
}

fn log_in(_: Anyone<NoLimit>, request: Request) -> Response {
  members.log_in_by_name(request, database)
}

fn log_out(caller: SignedIn<Text>, request: Request) -> Response {
  members.log_out(request, caller, database)
}
