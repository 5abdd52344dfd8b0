// Runs the real server on a simulated network, disk and clock.
import server/scenarios { anonymous, as_user, kill, start, TestClient }
import ../../main

pub fn with_server(scenario: fn()) { scenarios.run(main.main, scenario) }

pub fn kill_and_restart() {
  kill()
  start([])
}

pub fn sign_up(name: Str) -> TestClient {
  as_user(name).with_login(anonymous().post("/join", "name={name}&password={name}+password", :form))
}
