// These tests run the real server on a simulated network, disk and clock.
import server/scenarios { TestClient, anonymous, as_user }

fn with_server(scenario: fn()) { scenarios.run(main, scenario) }

fn sign_up(name: Str) -> TestClient {
  as_user(name).with_login(anonymous().post("/join", "name={name}&password={name}+password", :form))
}

test "a team needs a signed-in creator, a name and a real time zone" with scenarios {
  with_server(() => {
    ann = sign_up("ann")
    expect anonymous().post("/teams", `{"name":"Red"}`).status() == 401
    expect ann.post("/teams", `{"name":""}`).status() == 400
    expect ann.post("/teams", `{"name":"Red","time_zone":"Mars"}`).text_at("field") == "time_zone"
    expect ann.post("/teams", `{"name":"Red"}`).text_at("time_zone") == "UTC"
  })
}
