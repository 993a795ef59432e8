import json
import tasks
import server/scenarios { TestClient }
import ./scenes {
  add_group, add_item, add_term, id_of, item_count, labels, merge_into, move_term, new_term,
  save_search, settle_as_metal, split_term, split_tomato, titles, topics, with_science,
  with_split_mercury, with_topics,
}
import ./lookups

test "a term is found by its id, its label or a synonym, in any case" with scenarios {
  with_topics(curator => {
    tomato = curator.get("{topics}/LOVE%20APPLE")
    expect tomato.text_at("label") == "Tomato"
      and labels(tomato, "broader") == ["Fruit", "Vegetable"]
    expect curator.get("{topics}/{tomato.text_at("id")}").body == tomato.body
    expect labels(curator.get("{topics}/food"), "narrower") == ["Fruit", "Vegetable"]
    expect curator.get("{topics}/Kale").text_at("error") == "unknown_term"

    add_term(curator, "Sweet/Sour: Café")
    expect curator.get("{topics}/sweet%2Fsour:%20CAFE%CC%81").status() == 200
  })
}

test "a name with a dot between slashes needs its id in a path, and only there" with scenarios {
  with_science([], curator => {
    added = curator.post(topics, `{"label":"./configure"}`)
    by_name = curator.get("{topics}/.%2Fconfigure")
    expect added.status() == 201
    expect by_name.status() == 400 and by_name.text_at("error") == "odd_path"
    expect curator.get("{topics}/{added.text_at("id")}").status() == 200

    _ = add_item(curator, "Build notes", ["topics:./configure"])
    expect titles(curator, "/items?all_of=topics:.%2Fconfigure") == ["Build notes"]
  })
}

test "terms are listed by label, a page at a time" with scenarios {
  with_topics(curator => {
    first = curator.get("{topics}?limit=3")
    expect labels(first, "results") == ["Food", "Fruit", "Tomato"]
    expect labels(curator.get("{topics}?from={first.text_at("next")}"), "results") == ["Vegetable"]
  })
}

test "a name means one term in its vocabulary, and links stay within it" with scenarios {
  with_topics(curator => {
    taken = curator.post(topics, `{"label":"Quince","synonyms":["love apple"]}`)
    expect taken.status() == 409 and taken.text_at("details.name") == "love apple"
    expect curator.patch("{topics}/Fruit", `{"label":"FOOD"}`).text_at("error") == "name_taken"
    for label in ["", " Kale", `Ka\nle`] {
      expect curator.post(topics, "\{\"label\":\"{label}\"}").status() == 400
    }

    expect curator.post("/vocabularies/colors/terms", `{"label":"Tomato"}`).status() == 404
    _ = curator.post("/vocabularies", `{"name":"colors"}`)
    color = curator.post("/vocabularies/colors/terms", `{"label":"Tomato"}`).text_at("id")
    expect curator.patch("{topics}/Fruit", "\{\"broader\":[\"{color}\"]}").status() == 404
  })
}

test "a term can't be named by another term's id" with scenarios {
  with_topics(curator => {
    id = id_of(curator, "Tomato")
    refused = curator.patch("{topics}/Fruit", "\{\"synonyms\":[\"{id}\"]}")
    expect refused.status() == 409 and refused.text_at("details.term") == id
  })
}

test "a split term can't be given another term's name or id" with scenarios {
  with_split_mercury(curator => {
    sun = curator.post(topics, `{"label":"Sun","synonyms":["Sol"]}`).text_at("id")
    path = "{topics}/Mercury"
    before = curator.get(path).body
    for body in [
      `{"label":"Sun"}`,
      `{"label":"planet"}`,
      `{"synonyms":["sol"]}`,
      "\{\"synonyms\":[\"{sun}\"]}",
    ] {
      refused = curator.patch(path, body)
      expect refused.status() == 409 and refused.text_at("error") == "name_taken"
    }

    expect curator.get(path).body == before
    expect curator.patch("{topics}/Metal", `{"synonyms":["Mercury"]}`).status() == 200
  })
}

test "a split term can't be given another split term's name" with scenarios {
  with_split_mercury(curator => {
    _ = split_term(curator, "Nature", [new_term("Flora"), new_term("Fauna")])
    nature = id_of(curator, "Nature")
    refused = curator.patch("{topics}/Mercury", `{"synonyms":["nature"]}`)
    expect refused.text_at("error") == "name_taken" and refused.text_at("details.term") == nature
  })
}

test "a split term may keep a name that another term took" with scenarios {
  with_topics(curator => {
    id = curator.post(topics, `{"label":"Gear"}`).text_at("id")
    outcome = split_term(curator, "Gear", [new_term("Gear"), new_term("Tripods")])
    renamed = curator.patch("{topics}/{id}", `{"label":"Old gear"}`)
    expect renamed.status() == 200 and renamed.json_at("synonyms") == `["Gear"]`
    expect id_of(curator, "Gear") == outcome.text_at("terms.0.id")
    expect curator.get("{topics}/Old%20gear").text_at("id") == id

    // It has the name in any case, but can't get it back once it has let it go.
    expect curator.patch("{topics}/{id}", `{"synonyms":["GEAR"]}`).status() == 200
    expect curator.patch("{topics}/{id}", `{"synonyms":[]}`).status() == 200
    expect curator.patch("{topics}/{id}", `{"synonyms":["Gear"]}`).text_at("error") == "name_taken"
  })
}

test "a new term can have 1,000 long synonyms" with scenarios {
  with_topics(curator => {
    names = List.filled_by(1_000, i => "{i}{"水".repeat(97)}")
    body = json.object().put("label", "Water").put("synonyms", names).finish()
    expect curator.post(topics, body).status() == 201
  })
}

test "a renamed term keeps its old label as a synonym" with scenarios {
  with_topics(curator => {
    renamed = curator.patch("{topics}/Tomato", `{"label":"love apple"}`)
    expect renamed.json_at("synonyms") == `["Tomato"]` and renamed.int_at("broader.size") == 2
    expect curator.patch("{topics}/Tomato", `{"synonyms":[]}`).status() == 200
    expect curator.get("{topics}/Tomato").status() == 404
  })
}

test "an edit that would close a cycle changes nothing" with scenarios {
  with_topics(curator => {
    for broader in ["Fruit", "Tomato"] {
      refused = curator.patch("{topics}/Fruit", "\{\"broader\":[\"{broader}\"]}")
      expect refused.status() == 409 and refused.text_at("error") == "cycle"
    }

    expect labels(curator.get("{topics}/Fruit"), "broader") == ["Food"]
  })
}

test "two curators can't each add half of a cycle at once" with scenarios {
  with_topics(curator => {
    edits = [("Fruit", `{"broader":["Vegetable"]}`), ("Vegetable", `{"broader":["Fruit"]}`)]
    statuses = simulate(only: [], () => {
      tasks.map_index(2, i => curator.patch("{topics}/{edits[i].0}", edits[i].1).status())
    })

    expect statuses.sorted() == [200, 409]
  })
}

// The label of the term whose id the refusal gives.
fn left_behind(curator: TestClient, refused: scenarios.Reply) -> Text {
  expect refused.status() == 409 and refused.text_at("error") == "split_left_behind"
  term = curator.get("{topics}/{refused.text_at("details.term")}")
  expect term.text_at("id") == refused.text_at("details.term")
  term.text_at("label")
}

test "a split term can't be moved away from its items" with scenarios {
  with_split_mercury(curator => {
    path = "{topics}/Mercury"
    refused = curator.patch(path, `{"label":"Old Mercury","broader":["Nature"]}`)
    expect left_behind(curator, refused) is "Planet" | "Metal"
    expect curator.get(path).text_at("label") == "Mercury"
    expect item_count(curator, "Science") == 3 and item_count(curator, "Nature") == 0
    expect curator.patch(path, `{"label":"Old Mercury","broader":["Science"]}`).status() == 200
  })
}

test "a split term may follow once all of its new terms have moved" with scenarios {
  with_split_mercury(curator => {
    expect move_term(curator, "Planet", ["Nature"]).status() == 200
    expect left_behind(curator, move_term(curator, "Mercury", ["Nature"])) == "Metal"
    expect move_term(curator, "Metal", ["Planet"]).status() == 200
    expect move_term(curator, "Mercury", ["Nature"]).status() == 200
    expect item_count(curator, "Nature") == 3 and item_count(curator, "Science") == 0

    settle_as_metal(curator)
    expect item_count(curator, "Nature") == 3
  })
}

test "a new term that has been split itself has to move first too" with scenarios {
  with_split_mercury(curator => {
    into = [new_term("Liquid"), new_term("Vapor")]
    expect split_term(curator, "Metal", into).int_at("queued") == 1
    for term in ["Planet", "Liquid", "Vapor"] {
      expect move_term(curator, term, ["Nature"]).status() == 200
    }

    expect left_behind(curator, move_term(curator, "Mercury", ["Nature"])) == "Metal"
    for term in ["Metal", "Mercury"] { expect move_term(curator, term, ["Nature"]).status() == 200 }
    expect item_count(curator, "Nature") == 3
  })
}

test "a split term may keep or lose a broader term that a new term has left" with scenarios {
  with_split_mercury(curator => {
    expect move_term(curator, "Planet", ["Nature"]).status() == 200
    expect move_term(curator, "Mercury", ["Science"]).status() == 200
    expect item_count(curator, "Science") == 2
    expect move_term(curator, "Mercury", []).status() == 200
    expect item_count(curator, "Science") == 1 and item_count(curator, "Mercury") == 3
    expect move_term(curator, "Mercury", ["Nowhere"]).text_at("error") == "unknown_term"
  })
}

test "a split term's move follows merges, and may be to one of its new terms" with scenarios {
  with_split_mercury(curator => {
    expect merge_into(curator, "Planet", "Nature").status() == 200
    expect left_behind(curator, move_term(curator, "Mercury", ["Science", "Nature"])) == "Metal"
    expect move_term(curator, "Metal", ["Nature"]).status() == 200
    expect left_behind(curator, move_term(curator, "Mercury", ["Nature", "Metal"])) == "Nature"
    expect move_term(curator, "Mercury", ["Science", "Nature"]).status() == 200
    expect item_count(curator, "Nature") == 3
  })
}

test "a split term's move that races its new term's is made after it or refused" with scenarios {
  with_split_mercury(curator => {
    _ = move_term(curator, "Planet", ["Nature"])
    (metal, mercury) = simulate(
      only: [],
      () => tasks.all(
        () => move_term(curator, "Metal", ["Nature"]),
        () => move_term(curator, "Mercury", ["Nature"]),
      ),
    )

    expect metal.status() == 200
    if mercury.status() == 200 {
      expect item_count(curator, "Nature") == 3
    } else {
      expect left_behind(curator, mercury) == "Metal" and item_count(curator, "Science") == 1
    }
  })
}

test "a move that leaves a new term behind gets any other refusal first" with scenarios {
  with_split_mercury(curator => {
    add_group(curator, "field", ["Science", "Nature"])
    synonyms = json.object().put("synonyms", List.filled_by(1_000, i => "Hg{i}")).finish()
    expect curator.patch("{topics}/Mercury", synonyms).status() == 200
    for (body, problem) in [
      (`{"broader":["Nature","Nowhere"]}`, "unknown_term"),
      (`{"broader":["Nature","Mercury"]}`, "term_was_split"),
      (`{"broader":["Nature","Science"]}`, "term_breaks_group"),
      (`{"broader":["Nature"],"label":"Old Mercury"}`, "too_many_synonyms"),
    ] {
      expect curator.patch("{topics}/Mercury", body).text_at("error") == problem
    }
  })
}

test "a move that leaves a new term behind gets 507 if it's past the quota of links" {
  set_time_limit(120s)
  var state = State {}
  for name in ["split", "part", "a", "b"] {
    save_new(edit state, TermId { text: name }, "v", name, [])
  }

  (split, part) = (lookups.find(state, "v", "split"), lookups.find(state, "v", "part"))
  _ = state.terms.update(split, term => term.successors.push(part))

  for i in 0..199_999 { _ = state.hierarchy.link(TermId { text: "{i}" }, part) }
  var other = copy state
  expect change(edit state, split, TermChanges { broader: ["a"] }) fails error.Error {
    status: 409,
    ..,
  }

  expect change(edit other, split, TermChanges { broader: ["a", "b"] }) fails error.Error {
    status: 507,
    ..,
  }
}

test "a term can't be deleted while anything depends on it" with scenarios {
  with_topics(curator => {
    item = add_item(curator, "Soup", ["topics:Tomato"])
    search = save_search(curator, `{"none_of":["topics:Tomato"]}`)
    _ = split_tomato(curator)
    expect curator.delete("{topics}/Fruit").text_at("details.used_by") == "a narrower term"
    expect curator.delete("{topics}/Plum").text_at("details.used_by") == "a split term"
    expect curator.delete("{topics}/Tomato").text_at("details.used_by") == "an item"
    _ = curator.delete(item)
    expect curator.delete("{topics}/Tomato").text_at("details.used_by") == "a saved search"
    _ = curator.delete(search)
    expect curator.delete("{topics}/Tomato").status() == 204
    expect labels(curator.get("{topics}/Fruit"), "narrower") == ["Cherry", "Plum"]
  })
}

test "a vocabulary can be deleted once its terms are, and its groups go with it" with scenarios {
  with_topics(curator => {
    add_term(curator, "Drink")
    add_group(curator, "kind", ["Food", "Drink"])
    for term in ["Drink", "Tomato", "Fruit", "Vegetable", "Food"] {
      expect curator.delete("/vocabularies/topics").text_at("error") == "in_use"
      expect curator.delete("{topics}/{term}").status() == 204
    }

    expect curator.delete("/vocabularies/topics").status() == 204
    expect curator.post("/vocabularies", `{"name":"topics"}`).status() == 201
    expect curator.get("/vocabularies/topics/groups").int_at("results.size") == 0
  })
}
