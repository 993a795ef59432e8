// Tests of the whole server. Each feature's own tests are beside its module.
import server/scenarios { kill, start }
import ./scenes { member, with_server }

test "a vocabulary's name stays taken after a crash" with scenarios {
  with_server(() => {
    ann = member("ann", "curator")
    expect ann.post("/vocabularies", `{"name":"topics"}`).status() == 201
    expect ann.post("/vocabularies", `{"name":"a:b"}`).status() == 400

    kill()
    start([])
    expect ann.post("/vocabularies", `{"name":"topics"}`).text_at("error") == "name_taken"
  })
}
