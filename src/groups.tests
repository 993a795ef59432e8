import tasks
import server/scenarios { TestClient }
import ./scenes { add_group, add_item, add_term, labels, topics, with_topics }

const status_group = "/vocabularies/topics/groups/status"

fn with_statuses(scene: fn(TestClient)) {
  with_topics(curator => {
    for status in ["Draft", "Final"] { add_term(curator, status) }
    add_term(curator, "Sketch", ["Draft"])
    add_group(curator, "status", ["Draft", "Final"])
    scene(curator)
  })
}

test "an item takes one member of a group, counting the terms beneath it" with scenarios {
  with_statuses(curator => {
    expect labels(curator.get("/vocabularies/topics/groups"), "results.0.terms")
      == ["Draft", "Final"]
    item = add_item(curator, "Soup", ["topics:Final", "topics:Tomato"])
    for tag in ["Draft", "Sketch"] {
      refused = curator.put("{item}/tags/topics:{tag}", "")
      expect refused.text_at("error") == "item_breaks_group"
        and refused.text_at("details.group") == "status"
    }

    expect curator.post("/items", `{"title":"Stew","tags":["topics:Sketch","topics:Final"]}`)
        .status()
      == 409
    _ = add_item(curator, "Stew", ["topics:Sketch", "topics:Draft"])

    expect curator.delete(status_group).status() == 204
    expect curator.put("{item}/tags/topics:Draft", "").status() == 200
  })
}

test "a group or a link that an item would break is refused, and names the item" with scenarios {
  with_statuses(curator => {
    item = add_item(curator, "Soup", ["topics:Final", "topics:Tomato"])
    by_group = curator.put(status_group, `{"terms":["Final","Food"]}`)
    by_link = curator.patch("{topics}/Food", `{"broader":["Sketch"]}`)
    for refused in [by_group, by_link] {
      expect refused.text_at("error") == "item_breaks_group"
        and "/items/{refused.text_at("details.item")}" == item
    }
  })
}

test "no term lies beneath two members of a group" with scenarios {
  with_statuses(curator => {
    for refused in [
      curator.put(status_group, `{"terms":["Fruit","Vegetable"]}`),
      curator.put(status_group, `{"terms":["Draft","Sketch"]}`),
      curator.post(topics, `{"label":"Proof","broader":["Sketch","Final"]}`),
      curator.patch("{topics}/Final", `{"broader":["Sketch"]}`),
    ] {
      expect refused.text_at("error") == "term_breaks_group"
    }
  })
}

test "when two members of a group are added to an item at once, one is refused" with scenarios {
  with_statuses(curator => {
    (item, tags) = (add_item(curator, "Soup", []), ["Draft", "Final"])
    statuses = simulate(only: [], () => {
      tasks.map_index(2, i => curator.put("{item}/tags/topics:{tags[i]}", "").status())
    })

    expect statuses.sorted() == [200, 409]
  })
}

test "when a tag and a curator's edit would together break a group, one is refused" with scenarios {
  kind = each("group", "link", "merge")
  with_statuses(curator => {
    item = add_item(curator, "Soup", ["topics:Final"])
    (tagged, edited) = simulate(
      only: [],
      () => tasks.all(
        () => curator.put("{item}/tags/topics:Tomato", ""),
        () => match kind {
          "group" => curator.put(status_group, `{"terms":["Final","Food"]}`)
          "link" => curator.patch("{topics}/Food", `{"broader":["Sketch"]}`)
          else => curator.post("{topics}/Food/merge", `{"into":"Sketch"}`)
        },
      ),
    )

    expect [tagged.status(), edited.status()].sorted() == [200, 409]
    expect labels(curator.get(item), "tags").has("Tomato") == (tagged.status() == 200)
  })
}
