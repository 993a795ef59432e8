import server/scenarios
import ./scenes { add_item, add_term, labels, member, save_search, titles, topics, with_topics }

test "a saved search follows its term through a rename, and finds new items" with scenarios {
  with_topics(curator => {
    reader = member("ann", "reader")
    search = save_search(reader, `{"all_of":["topics:Fruit"],"none_of":["topics:love apple"]}`)
    _ = curator.patch("{topics}/Fruit", `{"label":"Fruits","synonyms":[]}`)
    add_term(curator, "Fruit")
    _ = add_item(curator, "Tart", ["topics:Fruits"])
    _ = add_item(curator, "Soup", ["topics:Tomato"])
    _ = add_item(curator, "Still life", ["topics:Fruit"])

    expect titles(reader, "{search}/items") == ["Tart"]
    expect labels(reader.get(search), "query.all_of") == ["Fruits"]
  })
}

test "a saved search is its owner's alone" with scenarios {
  with_topics(curator => {
    reader = member("ann", "reader")
    search = save_search(reader, `{"any_of":["topics:Fruit"]}`)
    expect curator.get("/searches").int_at("results.size") == 0
    for reply in [curator.get(search), curator.get("{search}/items"), curator.delete(search)] {
      expect reply.status() == 404
    }

    expect reader.get("/searches").int_at("results.size") == 1
    expect reader.delete(search).status() == 204 and reader.get(search).status() == 404
  })
}

test "a member has at most 200 saved searches" with scenarios {
  with_topics(curator => {
    for _ in 0..200 { _ = save_search(curator, `{}`) }
    refused = curator.post("/searches", `{"name":"One more","query":{}}`)
    expect refused.text_at("error") == "too_many_searches"
    _ = save_search(member("ann", "reader"), `{}`)
  })
}
