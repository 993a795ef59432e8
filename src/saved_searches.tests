import tasks
import server/scenarios { kill, start }
import ./scenes {
  add_item, add_term, first_search, first_search_finds, labels, log_in, member, member_path,
  save_search, set_role, settle_as_metal, titles, topics, with_split_mercury, with_topics,
}

test "a saved search follows its term through a rename, and finds new items" with scenarios {
  with_topics(curator => {
    reader = member("ann", "reader")
    search = save_search(reader, `{"all_of":["topics:Fruit"],"none_of":["topics:love apple"]}`)
    _ = curator.patch("{topics}/Fruit", `{"label":"Fruits","synonyms":[]}`)
    add_term(curator, "Fruit")
    _ = add_item(curator, "Tart", ["topics:Fruits"])
    _ = add_item(curator, "Soup", ["topics:Tomato"])
    _ = add_item(curator, "Still life", ["topics:Fruit"])

    expect titles(reader, "{search}/items") == ["Tart"]
    expect labels(reader.get(search), "query.all_of") == ["Fruits"]
  })
}

test "a saved search is its owner's alone" with scenarios {
  with_topics(curator => {
    reader = member("ann", "reader")
    search = save_search(reader, `{"any_of":["topics:Fruit"]}`)
    expect curator.get("/searches").int_at("results.size") == 0
    for reply in [curator.get(search), curator.get("{search}/items"), curator.delete(search)] {
      expect reply.status() == 404
    }

    expect reader.get("/searches").int_at("results.size") == 1
    expect reader.delete(search).status() == 204 and reader.get(search).status() == 404
  })
}

test "a curator learns that a saved search keeps a term, but not which or whose" with scenarios {
  with_topics(curator => {
    _ = save_search(member("ann", "reader"), `{"all_of":["topics:Tomato"]}`)
    expect curator.delete("{topics}/Tomato").json_at("details") == `{"used_by":"a saved search"}`
  })
}

test "a member has at most 200 saved searches" with scenarios {
  with_topics(curator => {
    for _ in 0..200 { _ = save_search(curator, `{}`) }
    refused = curator.post("/searches", `{"name":"One more","query":{}}`)
    expect refused.text_at("error") == "too_many_searches"
    _ = save_search(member("ann", "reader"), `{}`)
  })
}

test "only an admin clears searches, and only those of a member with no access" with scenarios {
  with_split_mercury(curator => {
    admin = log_in("root")
    ann = member_path(admin, "ann")
    _ = member("di", "contributor")
    for name in ["ann", "di", "cy", "root"] {
      refused = admin.delete("{member_path(admin, name)}/searches")
      expect refused.status() == 409 and refused.text_at("error") == "member_has_access"
    }

    set_role(admin, ann, "no_access")
    for caller in [curator, log_in("ann")] {
      expect caller.delete("{ann}/searches").status() == 403
    }

    set_role(admin, ann, "reader")
    expect first_search_finds("ann") == ["orbit", "metal", "other"]
    expect admin.delete("/members/unknown/searches").status() == 404
  })
}

test "clearing a leaver's searches frees their terms, and keeps their account" with scenarios {
  with_split_mercury(curator => {
    (admin, bob) = (log_in("root"), log_in("bob"))
    ann = member_path(admin, "ann")
    settle_as_metal(curator)
    set_role(admin, ann, "no_access")
    for _ in 0..2 {
      cleared = admin.delete("{ann}/searches")
      expect cleared.status() == 204 and cleared.body == ""
    }

    expect first_search_finds("bob") == ["orbit", "metal", "other"]
    refused = curator.delete("{topics}/Mercury")
    expect refused.status() == 409 and refused.text_at("error") == "in_use"
    expect bob.delete(first_search("bob")).status() == 204
    expect curator.delete("{topics}/Mercury").status() == 204

    kill()
    start([])
    set_role(admin, ann, "reader")
    expect log_in("ann").get("/searches").int_at("results.size") == 0
  })
}

test "whatever fails, a leaver's searches are all cleared or all kept" with scenarios {
  with_topics(_ => {
    (admin, reader) = (log_in("root"), member("ann", "reader"))
    ann = member_path(admin, "ann")
    for _ in 0..3 { _ = save_search(reader, `{"all_of":["topics:Tomato"]}`) }
    set_role(admin, ann, "no_access")
    reply = simulate(() => admin.delete("{ann}/searches"))

    set_role(admin, ann, "reader")
    left = reader.get("/searches").int_at("results.size")
    expect left == 0 or (left == 3 and reply.end is not :status(204))
  })
}

test "a clearing that races a member's return spares what they save afterward" with scenarios {
  with_topics(_ => {
    (admin, reader) = (log_in("root"), member("ann", "reader"))
    ann = member_path(admin, "ann")
    earlier = save_search(reader, `{}`)
    set_role(admin, ann, "no_access")
    (cleared, later) = simulate(
      only: [],
      () => tasks.all(
        () => admin.delete("{ann}/searches"),
        () => {
          set_role(admin, ann, "reader")
          save_search(reader, `{}`)
        },
      ),
    )

    expect reader.get(later).status() == 200
    expect (cleared.status(), reader.get(earlier).status()) is (204, 404) | (409, 200)
  })
}
