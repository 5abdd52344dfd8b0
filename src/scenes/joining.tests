// Joining with a join code, and signing in and out.
import json
import server/scenarios {
  anonymous, as_user, BodyType, checkpoint, count_files_containing, Reply, start, start_command,
  stored_rows, wait,
}
import ../main
import ./helpers/replies { is_refused }
import ./helpers/sent { batch, move }
import ./helpers/server { kill_and_restart, with_server }
import ./helpers/team { new_team }
import ./helpers/when { ago }

const right_code = "correct horse battery"

fn with_join_code(scenario: fn()) {
  scenarios.run(main.main, settings: ["JOIN_CODE={right_code}"], scenario)
}

const bo_login = `{"name":"bo","password":"bo password"}`

// Tries to join as Bo, with this JSON as the code.
fn join_with(code_json: Str) -> Reply {
  anonymous().post("/join", bo_login.replace("}", ",\"code\":{code_json}}"))
}

fn is_bad_code(reply: Reply) -> Bool { is_refused(reply, 403, "bad_join_code") }

test "while a join code is set, joining needs it, and logging in doesn't" with scenarios {
  with_join_code(() => {
    expect is_bad_code(anonymous().post("/join", bo_login))
    expect is_bad_code(join_with(`"correct horse"`))
    expect anonymous().post("/login", bo_login).status() == 401

    expect join_with(json.quote(right_code)).status() == 200
    expect anonymous().post("/login", bo_login).status() == 200
    expect is_bad_code(join_with(`"correct horse"`))
    expect join_with(json.quote(right_code)).text_at("error") == "taken"
  })
}

type CodeSize = Int where 0 <= it <= 21

// A guess is some of the code, with other text around it.
test "no guess at the code makes an account, or shows whose names are taken" (
  before: Text,
  size: CodeSize,
  after: Text,
  is_taken: Bool,
) with scenarios {
  guess = before + right_code.first_bytes(size) + after
  if guess == right_code { return }
  with_join_code(() => {
    if is_taken { expect join_with(json.quote(right_code)).status() == 200 }
    rows = stored_rows()
    expect is_bad_code(join_with(json.quote(guess)))
    form = "name=bo&password=bo+password&code={guess.percent_encode()}"
    expect is_bad_code(anonymous().post("/join", form, :form))
    expect stored_rows() == rows
  })
}

test "a code that's nearly right, or isn't text, is wrong, and no code is shown or logged"
    with scenarios {
  with_join_code(() => {
    since = checkpoint()
    for code in [
      `""`,
      `"Correct horse battery"`,
      `"correct horse battery "`,
      `"correct horse battery\u0000"`,
      `["correct horse battery"]`,
      "null",
      "true",
      "0",
    ] {
      reply = join_with(code)
      expect is_bad_code(reply) and not reply.contains("horse")
    }

    for body in ["", "\{", "[]"] {
      expect is_bad_code(anonymous().post("/join", body, each(BodyType.json, BodyType.text)))
    }

    joined =
      anonymous().post("/join", "name=bo&password=bo+password&code=correct+horse+battery", :form)
    expect joined.status() == 200 and not joined.contains("horse")
    wait(1m)  // The log lags.
    expect since.was_logged("/join") and since.places_reached("horse").is_empty()
    expect count_files_containing("horse") == 0
  })
}

test "a join code of just 16 characters will do, and with none set, any code is ignored"
    with scenarios {
  with_server(() => {
    expect join_with(each(`"anything"`, "0")).status() == 200
    code = "é".repeat(16)
    start(["JOIN_CODE={code}"])
    expect anonymous().post("/login", bo_login).status() == 200
    expect is_bad_code(join_with(`"anything"`))
    expect join_with(json.quote(code)).text_at("error") == "taken"
  })
}

// test/empty_join_code.sh has the empty code.
test "the server doesn't start with a join code of under 16 characters" with scenarios {
  code = each("short", "x".repeat(15), "é".repeat(15))
  scenarios.run(main.main, autostart: false, settings: ["JOIN_CODE={code}"], () => {
    server = start_command("")
    expect server.wait_for_exit(10s) == 2
    expect server.stderr().contains("JOIN_CODE: has to have at least 16 characters")
    expect not server.stderr().contains(code)
  })
}

test "logging out ends one session, and not another or a key, even after a restart" with scenarios {
  with_server(() => {
    team = new_team("ann")
    board = team.board(team.lead)
    login = anonymous().post("/login", "name=ann&password=ann+password", :form)
    second = as_user("ann").with_login(login)
    expect team.lead.post("/logout", "").status() == 204

    for task in ["before the restart", "after it"] {
      expect team.get("digest").status() == 401 and second.get("{team.path}/digest").status() == 200
      posted = board.post("{team.path}/events", batch([move(ago(1h), task, "Doing")]))
      expect posted.int_at("saved") == 1
      expect anonymous().get("/healthz").status() == 200
      kill_and_restart()
    }
  })
}
