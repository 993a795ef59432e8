import server/scenarios { anonymous, as_user }
import ./scenes { column, member, member_path, with_server }

test "someone who joins sees nothing until an admin gives them a role" with scenarios {
  with_server(() => {
    joined = anonymous().post("/join", `{"name":"ann","password":"ann password"}`)
    (ann, admin) = (as_user("ann").with_login(joined), scenes.log_in("root"))
    path = "/members/{joined.text_at("id")}/role"
    expect anonymous().get("/vocabularies").status() == 401
    expect ann.get("/vocabularies").status() == 403
    expect ann.put(path, `{"role":"reader"}`).status() == 403

    expect admin.put(path, `{"role":"reader"}`).status() == 204
    expect ann.get("/vocabularies").status() == 200
    expect admin.get("/members").contains(`"name":"ann","role":"reader"`)

    expect admin.put(path, `{"role":"no_access"}`).status() == 204
    expect ann.get("/vocabularies").status() == 403
  })
}

test "only a curator adds a vocabulary, and only an admin lists members" with scenarios {
  with_server(() => {
    (contributor, curator) = (member("bo", "contributor"), member("cy", "curator"))
    expect contributor.post("/vocabularies", `{"name":"topics"}`).status() == 403
    expect curator.post("/vocabularies", `{"name":"topics"}`).status() == 201
    expect contributor.get("/vocabularies").text_at("results.0.name") == "topics"
    expect curator.get("/members").status() == 403
  })
}

test "an admin can't demote another admin or themselves, and a logout ends a token" with scenarios {
  with_server(() => {
    (ann, admin) = (member("ann", "admin"), scenes.log_in("root"))
    for name in ["ann", "root"] {
      refused = admin.put("{member_path(admin, name)}/role", `{"role":"reader"}`)
      expect refused.status() == 403 and refused.text_at("error") == "outranked"
    }

    expect column(admin.get("/members"), "results", "role") == ["admin", "admin"]
    expect ann.post("/logout", "").status() == 204
    expect ann.get("/items").status() == 401
  })
}
