// Who may call each route, and what its replies give away. These try every route, so each takes
// minutes.
import server/access_test { Customer }
import server/scenarios { anonymous }
import server/two_worlds
import ./scenes {
  add_item, expect_undone, log_in, member, member_path, merge_into, new_term, planet_or_metal,
  preview_split, save_search, set_role, split_body, split_mercury, split_tomato, topics, undo_path,
  with_languages, with_server, with_topics,
}

// Someone in each role, and a vocabulary of theirs that has been through every kind of change.
pub fn set_up_team(name: Str) -> Customer {
  curator = member("{name}-curator", "curator")
  (contributor, reader) =
    (member("{name}-contributor", "contributor"), member("{name}-reader", "reader"))
  (vocabulary, terms) = ("/vocabularies/{name}", "/vocabularies/{name}/terms")
  for slug in [name, "{name}-spare"] { _ = curator.post("/vocabularies", "\{\"name\":\"{slug}\"}") }
  for label in ["a", "b", "c", "d", "e"] { _ = curator.post(terms, "\{\"label\":\"{label}\"}") }
  _ = curator.patch("{terms}/b", `{"broader":["a"]}`)
  _ = curator.post(terms, `{"label":"h","broader":["d","e"]}`)
  _ = reader.get("/items?any_of={name}:a&none_of={name}:c")
  _ = curator.put("{vocabulary}/groups/kind", `{"terms":["a","c"]}`)
  items = ["Soup", "Stew", "Tart"].map(title => add_item(contributor, title, ["{name}:b"]))
  for saver in [curator, reader] { _ = save_search(saver, "\{\"all_of\":[\"{name}:a\"]}") }
  _ = contributor.put("{items[0]}/tags/{name}:d", "")
  _ = contributor.delete("{items[0]}/tags/{name}:e")
  _ = curator.post("{terms}/d/merge", `{"into":"e"}`)
  merge = curator.get("{vocabulary}/changes").text_at("results.0.id")
  expect curator.post("{vocabulary}/changes/{merge}/undo", "").status() == 200
  _ = curator.post("{terms}/d/merge", `{"into":"e"}`)
  parts = split_body(["f", "g"].map(label => new_term(label, `{"all_of":[{"phrase":"tart"}]}`)))
  for action in ["split-preview", "split"] { _ = curator.post("{terms}/b/{action}", parts) }

  settled = contributor.post("{items[0]}/reviews/{name}:b", "\{\"terms\":[\"{name}:f\"]}")
  expect settled.status() == 200
  tally = curator.post("{terms}/b/settle", `{"as":"g","reason":"several_fit"}`)
  expect tally.int_at("settled") == 1 and tally.int_at("waiting") == 1

  admin = log_in("root")
  _ = save_search(member("{name}-leaver", "reader"), "\{\"all_of\":[\"{name}:c\"]}")
  leaver = member_path(admin, "{name}-leaver")
  set_role(admin, leaver, "no_access")
  expect admin.delete("{leaver}/searches").status() == 204

  Customer {
    people: [curator, contributor, reader],
    staff: [admin],
    staff_only: ["/members/*"],
    refused: [
      (contributor, "POST PUT PATCH DELETE /vocabularies/*"),
      (reader, "POST PUT PATCH DELETE /vocabularies/*"),
      (reader, "POST PUT PATCH DELETE /items/*"),
      (reader, "/reviews"),
      (contributor, "/vocabularies/:vocabulary/changes"),
      (reader, "/vocabularies/:vocabulary/changes"),
      (member("{name}-newcomer", "no_access"), "/* except /join /login /logout /healthz"),
    ],
  }
}

// Everyone shares one library, and a saved search may use anyone's terms. The next test covers the
// privacy of the searches themselves.
test "each route keeps to its roles" with scenarios {
  set_time_limit(5m)
  access_test.run(with_server, set_up_team, [:shared("/*")])
}

test "another reader can't tell that Ann has a saved search" with scenarios {
  set_time_limit(5m)
  two_worlds.run(with_server, worlds => {
    (ann, bo) = (set_up_team("ann").people[2], set_up_team("bo").people[2])
    _ = worlds.secretly(
      owner: ann,
      outsiders: [bo, anonymous()],
      () => ann.post("/searches", `{"name":"Job hunt","query":{"all_of":["bo:c"]}}`),
    )
  })
}

// The term has an item too, so it can't be deleted in either world.
test "an admin can't tell that Ann has a saved search for a term in use" with scenarios {
  set_time_limit(5m)
  two_worlds.run(
    scene => with_topics(_ => scene()),
    worlds => {
      (ann, admin) = (member("ann", "reader"), log_in("root"))
      _ = add_item(admin, "Soup", ["topics:Tomato"])
      _ = save_search(admin, `{"all_of":["topics:Fruit"]}`)
      _ = worlds.secretly(
        owner: ann,
        outsiders: [admin],
        () => ann.post("/searches", `{"name":"Job hunt","query":{"all_of":["topics:Tomato"]}}`),
      )

      expect admin.delete("{member_path(admin, "ann")}/searches").status() == 409
      expect split_tomato(admin).status() == 200
      _ = admin.post("/vocabularies", `{"name":"spare"}`)
      expect admin.delete("/vocabularies/spare").status() == 204
    },
  )
}

test "no reply tells an admin who clears a leaver's searches whether there were any"
    with scenarios {
  set_time_limit(5m)
  two_worlds.run(
    scene => with_topics(_ => scene()),
    worlds => {
      (ann, admin) = (member("ann", "reader"), log_in("root"))
      _ = add_item(admin, "Soup", ["topics:Tomato"])
      _ = save_search(admin, `{"all_of":["topics:Fruit"]}`)
      _ = worlds.secretly(
        owner: ann,
        outsiders: [admin],
        () => ann.post("/searches", `{"name":"Job hunt","query":{"all_of":["topics:Tomato"]}}`),
      )

      _ = ann.get("/searches")
      path = member_path(admin, "ann")
      set_role(admin, path, "no_access")
      began = Clock.now()
      expect admin.delete("{path}/searches").status() == 204

      // A write that saves something takes a moment longer, and later ids would show the time.
      scenarios.wait(1s - (Clock.now() - began))
      expect split_tomato(admin).status() == 200
      expect admin.post("{topics}/Tomato/settle", `{"as":"Plum"}`).status() == 200
      _ = admin.post("/vocabularies", `{"name":"spare"}`)
      expect admin.delete("/vocabularies/spare").status() == 204
    },
  )
}

test "no reply tells a curator whether a saved search was touched" with scenarios {
  set_time_limit(5m)
  two_worlds.run(
    scene => with_languages(_ => scene()),
    worlds => {
      (bob, curator) = (member("bob", "reader"), log_in("cy"))
      _ = worlds.secretly(
        owner: bob,
        outsiders: [curator],
        () => bob.post("/searches", `{"name":"Job hunt","query":{"all_of":["topics:Java"]}}`),
      )

      _ = preview_split(curator, "Mercury", planet_or_metal)
      expect merge_into(curator, "Java", "JavaScript").status() == 200
      expect_undone(curator, undo_path(curator))
      expect merge_into(curator, "Java", "JavaScript").status() == 200
      expect split_mercury(curator).status() == 200
      ruling = `{"as":"Planet","reason":"none_fit"}`
      expect curator.post("{topics}/Mercury/settle", ruling).status() == 200
      expect_undone(curator, undo_path(curator))
      _ = curator.post("/vocabularies", `{"name":"spare"}`)
      expect curator.delete("/vocabularies/spare").status() == 204
    },
  )
}
