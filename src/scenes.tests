// Helpers for the tests that run the real server, on a simulated network, disk and clock.
import server/scenarios { TestClient, anonymous, as_user }
import ./main

pub fn with_server(scene: fn()) {
  scenarios.run(main.main, settings: ["ADMIN_NAME=root", "ADMIN_PASSWORD=root password"], scene)
}

pub fn log_in(name: Str) -> TestClient {
  as_user(name)
    .with_login(anonymous().post("/login", "name={name}&password={name}+password", :form))
}

// Someone who has joined, and whom the admin has given this role.
pub fn member(name: Str, role: Str) -> TestClient {
  joined = anonymous().post("/join", "name={name}&password={name}+password", :form)
  path = "/members/{joined.text_at("id")}/role"
  expect log_in("root").put(path, "\{\"role\":\"{role}\"}").status() == 204
  as_user(name).with_login(joined)
}
