import server/scenarios { stored_rows }
import ./scenes { add_item, add_term, id_of, labels, member, with_topics }

test "tagging by any synonym gives the item the term, once" with scenarios {
  with_topics(curator => {
    contributor = member("bo", "contributor")
    item = add_item(contributor, "Soup", ["topics:love apple", "topics:Tomato"])
    expect labels(contributor.get(item), "tags") == ["Tomato"]

    food = id_of(curator, "Food")
    for _ in 0..2 {
      expect labels(contributor.put("{item}/tags/{food}", ""), "tags") == ["Food", "Tomato"]
    }

    expect labels(contributor.delete("{item}/tags/topics:LOVE%20APPLE"), "tags") == ["Food"]
  })
}

test "an item with a tag that isn't in a vocabulary is refused" with scenarios {
  with_topics(curator => {
    for tag in ["topics:Kale", "colors:Tomato", "Tomato", ":"] {
      refused = curator.post("/items", "\{\"title\":\"Soup\",\"tags\":[\"{tag}\"]}")
      expect refused.status() == 404 and refused.text_at("error") == "unknown_term"
    }

    expect curator.put("/items/nothing/tags/topics:Food", "").status() == 404
    expect stored_rows("items").is_empty()
  })
}

test "an edit keeps an item's tags, and a deletion takes them too" with scenarios {
  with_topics(curator => {
    item = add_item(curator, "Soup", ["topics:Tomato"])
    edited = curator.patch(item, `{"fields":{"season":"Winter"}}`)
    expect edited.text_at("title") == "Soup" and edited.text_at("fields.season") == "Winter"
    expect labels(edited, "tags") == ["Tomato"]

    expect curator.delete(item).status() == 204
    expect curator.get(item).status() == 404 and stored_rows("tags").is_empty()
  })
}

test "an item has at most 100 tags" with scenarios {
  with_topics(curator => {
    for i in 0..100 { add_term(curator, "Term {i}") }
    item = add_item(curator, "Soup", List.filled_by(100, i => "topics:Term {i}"))
    expect curator.put("{item}/tags/topics:Food", "").text_at("error") == "too_many_tags"
    expect curator.put("{item}/tags/topics:Term%200", "").status() == 200
  })
}
