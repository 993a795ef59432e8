import json
import server/scenarios
import ./scenes {
  add_group, add_item, add_term, expect_undone, first_search_finds, id_of, labels, member,
  merge_into, save_search, split_mercury, titles, topics, undo_path, with_science, with_topics,
}

test "a merge updates items, links and other people's saved searches" with scenarios {
  with_topics(curator => {
    reader = member("ann", "reader")
    add_term(curator, "Plants")
    add_term(curator, "Greens", ["Plants"])
    add_term(curator, "Kale", ["Greens"])
    slaw = add_item(curator, "Slaw", ["topics:Greens", "topics:Vegetable"])
    _ = add_item(curator, "Chips", ["topics:Kale"])
    _ = add_item(curator, "Soup", ["topics:Tomato"])
    _ = add_item(curator, "Tart", ["topics:Fruit"])
    wanted = save_search(reader, `{"any_of":["topics:Greens","topics:Vegetable"]}`)
    unwanted = save_search(reader, `{"all_of":["topics:Food"],"none_of":["topics:Greens"]}`)

    merged = merge_into(curator, "Greens", "Vegetable")
    expect labels(merged, "broader") == ["Food", "Plants"]
      and labels(merged, "narrower") == ["Kale", "Tomato"]
    expect labels(curator.get(slaw), "tags") == ["Vegetable"]
    expect labels(reader.get(wanted), "query.any_of") == ["Vegetable"]
    expect titles(reader, "{wanted}/items") == ["Slaw", "Chips", "Soup"]
    expect titles(reader, "{unwanted}/items") == ["Tart"]
  })
}

test "a merged term's names and id still work, even after a second merge" with scenarios {
  with_topics(curator => {
    id = id_of(curator, "Tomato")
    expect merge_into(curator, "Tomato", "Fruit").json_at("synonyms") == `["Tomato","Love apple"]`
    expect merge_into(curator, "Fruit", "Vegetable").status() == 200
    expect curator.get("{topics}/{id}").text_at("label") == "Vegetable"
    expect labels(curator.get(add_item(curator, "Soup", [id, "topics:love apple"])), "tags")
      == ["Vegetable"]
    expect merge_into(curator, "Tomato", "Vegetable").text_at("error") == "same_term"
  })
}

test "a term merges with its child, but not across a term between them" with scenarios {
  with_topics(curator => {
    expect merge_into(curator, "Food", "Tomato").text_at("error") == "cycle"
    expect merge_into(curator, "Tomato", "Food").text_at("error") == "cycle"
    merged = merge_into(curator, "Food", "Fruit")
    expect labels(merged, "broader").is_empty()
      and labels(merged, "narrower") == ["Tomato", "Vegetable"]
  })
}

test "a merge that would give an item two terms of a group changes nothing" with scenarios {
  with_topics(curator => {
    for label in ["Draft", "Final", "Done"] { add_term(curator, label) }
    add_group(curator, "status", ["Draft", "Final"])
    item = add_item(curator, "Soup", ["topics:Draft", "topics:Done"])
    for refused in [merge_into(curator, "Done", "Final"), merge_into(curator, "Final", "Done")] {
      expect "/items/{refused.text_at("details.item")}" == item
    }

    expect labels(curator.delete("{item}/tags/topics:Draft"), "tags") == ["Done"]
    expect merge_into(curator, "Final", "Done").status() == 200
    expect curator.put("{item}/tags/topics:Draft", "").text_at("error") == "item_breaks_group"
  })
}

test "merging a split's new term into a broader one widens a search for the split term"
    with scenarios {
  with_science(["orbit", "metal"], curator => {
    _ = add_item(curator, "survey", ["topics:Science"])
    _ = save_search(curator, `{"all_of":["topics:Mercury"]}`)
    expect split_mercury(curator).status() == 200
    expect first_search_finds("cy") == ["orbit", "metal"]

    expect merge_into(curator, "Planet", "Science").status() == 200
    expect first_search_finds("cy") == ["orbit", "metal", "survey"]
    expect_undone(curator, undo_path(curator))
    expect first_search_finds("cy") == ["orbit", "metal"]
  })
}

test "a merge can't put a split term beneath a new term that shares its group" with scenarios {
  with_science([], curator => {
    add_group(curator, "kind", ["Mercury", "Gear"])
    expect split_mercury(curator).status() == 200
    refused = merge_into(curator, "Planet", "Science")
    expect refused.status() == 409 and refused.text_at("error") == "term_breaks_group"
    expect refused.text_at("details.term") == "Mercury"
  })
}

// Names are the last thing that a merge moves.
test "a merge with too many names between its terms changes nothing" with scenarios {
  with_topics(curator => {
    names = List.filled_by(1_000, i => "Name {i}")
    body = json.object().put("label", "Produce").put("synonyms", names).finish()
    expect curator.post(topics, body).status() == 201
    item = add_item(curator, "Tart", ["topics:Fruit"])
    search = save_search(curator, `{"all_of":["topics:Fruit"]}`)

    expect merge_into(curator, "Fruit", "Produce").text_at("error") == "too_many_synonyms"
    expect labels(curator.get(item), "tags") == ["Fruit"]
    expect labels(curator.get(search), "query.all_of") == ["Fruit"]
    expect labels(curator.get("{topics}/Tomato"), "broader") == ["Fruit", "Vegetable"]

    _ = curator.patch("{topics}/Produce", json.object().put("synonyms", names[1..]).finish())
    expect merge_into(curator, "Fruit", "Produce").int_at("synonyms.size") == 1_000
  })
}
