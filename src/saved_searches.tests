import server/scenarios
import server/two_worlds
import ./scenes { add_item, add_term, labels, member, save_search, titles, topics, with_topics }

test "a saved search follows its term through a rename, and finds new items" with scenarios {
  with_topics(curator => {
    reader = member("ann", "reader")
    search = save_search(reader, `{"all_of":["topics:Fruit"],"none_of":["topics:love apple"]}`)
    _ = curator.patch("{topics}/Fruit", `{"label":"Fruits","synonyms":[]}`)
    add_term(curator, "Fruit")
    _ = add_item(curator, "Tart", ["topics:Fruits"])
    _ = add_item(curator, "Soup", ["topics:Tomato"])
    _ = add_item(curator, "Still life", ["topics:Fruit"])

    expect titles(reader, "{search}/items") == ["Tart"]
    expect labels(reader.get(search), "query.all_of") == ["Fruits"]
  })
}

test "a saved search is its owner's alone" with scenarios {
  with_topics(curator => {
    reader = member("ann", "reader")
    search = save_search(reader, `{"any_of":["topics:Fruit"]}`)
    expect curator.get("/searches").int_at("results.size") == 0
    for reply in [curator.get(search), curator.get("{search}/items"), curator.delete(search)] {
      expect reply.status() == 404
    }

    expect reader.get("/searches").int_at("results.size") == 1
    expect reader.delete(search).status() == 204 and reader.get(search).status() == 404
  })
}

// The term has an item too, so it can't be deleted in either world.
test "an admin can't tell that Ann has a saved search for a term in use" with scenarios {
  set_time_limit(5m)
  two_worlds.run(
    scene => with_topics(_ => scene()),
    worlds => {
      (ann, admin) = (member("ann", "reader"), scenes.log_in("root"))
      _ = add_item(admin, "Soup", ["topics:Tomato"])
      _ = save_search(admin, `{"all_of":["topics:Fruit"]}`)
      _ = worlds.secretly(
        owner: ann,
        outsiders: [admin],
        () => ann.post("/searches", `{"name":"Job hunt","query":{"all_of":["topics:Tomato"]}}`),
      )

      expect scenes.split_tomato(admin).status() == 200
      _ = admin.post("/vocabularies", `{"name":"spare"}`)
      expect admin.delete("/vocabularies/spare").status() == 204
    },
  )
}

test "a curator learns that a saved search keeps a term, but not which or whose" with scenarios {
  with_topics(curator => {
    _ = save_search(member("ann", "reader"), `{"all_of":["topics:Tomato"]}`)
    expect curator.delete("{topics}/Tomato").json_at("details") == `{"used_by":"a saved search"}`
  })
}

test "a member has at most 200 saved searches" with scenarios {
  with_topics(curator => {
    for _ in 0..200 { _ = save_search(curator, `{}`) }
    refused = curator.post("/searches", `{"name":"One more","query":{}}`)
    expect refused.text_at("error") == "too_many_searches"
    _ = save_search(member("ann", "reader"), `{}`)
  })
}
