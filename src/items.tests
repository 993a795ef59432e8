import json
import server/scenarios { stored_rows }
import ./scenes { add_item, add_term, id_of, labels, member, with_topics, with_vocabulary }

test "tagging by any synonym gives the item the term, once" with scenarios {
  with_topics(curator => {
    contributor = member("bo", "contributor")
    item = add_item(contributor, "Soup", ["topics:love apple", "topics:Tomato"])
    expect labels(contributor.get(item), "tags") == ["Tomato"]

    food = id_of(curator, "Food")
    for _ in 0..2 {
      expect labels(contributor.put("{item}/tags/{food}", ""), "tags") == ["Food", "Tomato"]
    }

    expect labels(contributor.delete("{item}/tags/topics:LOVE%20APPLE"), "tags") == ["Food"]
  })
}

test "an item with a tag that isn't in a vocabulary is refused" with scenarios {
  with_topics(curator => {
    for tag in ["topics:Kale", "colors:Tomato", "Tomato", ":"] {
      refused = curator.post("/items", "\{\"title\":\"Soup\",\"tags\":[\"{tag}\"]}")
      expect refused.status() == 404 and refused.text_at("error") == "unknown_term"
    }

    expect curator.put("/items/nothing/tags/topics:Food", "").status() == 404
    expect stored_rows("items").is_empty()
  })
}

test "an edit keeps an item's tags, and a deletion takes them too" with scenarios {
  with_topics(curator => {
    item = add_item(curator, "Soup", ["topics:Tomato"])
    edited = curator.patch(item, `{"fields":{"season":"Winter"}}`)
    expect edited.text_at("title") == "Soup" and edited.text_at("fields.season") == "Winter"
    expect labels(edited, "tags") == ["Tomato"]

    expect curator.delete(item).status() == 204
    expect curator.get(item).status() == 404 and stored_rows("tags").is_empty()
  })
}

test "an edit replaces all of an item's fields, and is refused whole past a limit" with scenarios {
  with_vocabulary(curator => {
    new = `{"title":"Soup","description":"Hot","fields":{"a":"1","b":"2"}}`
    item = "/items/{curator.post("/items", new).text_at("id")}"
    edited = curator.patch(item, `{"fields":{"b":"3"}}`)
    expect edited.json_at("fields") == `{"b":"3"}`
    expect edited.text_at("title") == "Soup" and edited.text_at("description") == "Hot"

    too_many = Map.of_pairs(List.filled_by(21, i => ("f{i}", "1")))
    for body in [
      `{"title":null}`,
      json.object().put("title", "é".repeat(251)).finish(),
      json.object().put("description", "a".repeat(2_001)).finish(),
      json.object().put("fields", too_many).finish(),
    ] {
      refused = curator.patch(item, body)
      expect refused.status() == 400 and refused.text_at("error") == "bad_request"
      expect curator.get(item).body == edited.body
    }

    expect curator.patch(item, json.object().put("title", "é".repeat(250)).finish()).status() == 200
  })
}

test "an item has at most 100 tags" with scenarios {
  with_topics(curator => {
    for i in 0..100 { add_term(curator, "Term {i}") }
    item = add_item(curator, "Soup", List.filled_by(100, i => "topics:Term {i}"))
    expect curator.put("{item}/tags/topics:Food", "").text_at("error") == "too_many_tags"
    expect curator.put("{item}/tags/topics:Term%200", "").status() == 200
  })
}
