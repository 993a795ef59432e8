// These tests run the real server on a simulated network, disk and clock.
import server/scenarios { TestClient, anonymous, as_user, kill, start }

fn sign_up(name: Str) -> TestClient {
  as_user(name).with_login(anonymous().post("/join", "name={name}&password={name}+password", :form))
}

test "a vocabulary's name stays taken after a crash" with scenarios {
  scenarios.run(main, () => {
    ann = sign_up("ann")
    expect ann.post("/vocabularies", `{"name":"topics"}`).status() == 201
    expect ann.post("/vocabularies", `{"name":"a:b"}`).status() == 400

    kill()
    start([])
    expect ann.post("/vocabularies", `{"name":"topics"}`).text_at("error") == "name_taken"
  })
}
