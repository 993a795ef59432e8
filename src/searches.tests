import server/scenarios { TestClient }
import ./scenes { add_item, column, titles, topics, with_topics, with_vocabulary }

fn add_dishes(contributor: TestClient) {
  _ = add_item(contributor, "Soup", ["topics:Tomato"])
  _ = add_item(contributor, "Salad", ["topics:Tomato", "topics:Fruit", "topics:Food"])
  _ = add_item(contributor, "Tart", ["topics:Fruit"])
  _ = add_item(contributor, "Bread", ["topics:Food"])
  _ = add_item(contributor, "Menu", [])
}

test "an item is found once under a broader term, however many paths lead there" with scenarios {
  with_topics(curator => {
    add_dishes(curator)
    found = curator.get("/items?all_of=topics:Food")
    expect found.int_at("total") == 4 and curator.get("{topics}/Food").int_at("item_count") == 4
    expect column(found, "results", "title") == ["Soup", "Salad", "Tart", "Bread"]
    expect titles(curator, "/items?all_of=topics:love%20apple") == ["Soup", "Salad"]
  })
}

test "a search combines terms" with scenarios {
  with_topics(curator => {
    add_dishes(curator)
    expect titles(curator, "/items").size == 5
    expect titles(curator, "/items?all_of=topics:Fruit&all_of=topics:Vegetable")
      == ["Soup", "Salad"]
    expect titles(curator, "/items?any_of=topics:Vegetable&any_of=topics:Fruit")
      == ["Soup", "Salad", "Tart"]
    expect titles(curator, "/items?all_of=topics:Vegetable&any_of=topics:Fruit")
      == ["Soup", "Salad"]
    expect titles(curator, "/items?none_of=topics:Fruit") == ["Bread", "Menu"]
    expect curator.get("/items?none_of=topics:Kale").text_at("error") == "unknown_term"
  })
}

test "pages have each item once, even if the last one shown is deleted" with scenarios {
  with_topics(curator => {
    add_dishes(curator)
    first = curator.get("/items?all_of=topics:Food&limit=2")
    expect column(first, "results", "title") == ["Soup", "Salad"]
    _ = curator.delete("/items/{first.text_at("results.1.id")}")

    second = curator.get("/items?all_of=topics:Food&limit=2&from={first.text_at("next")}")
    expect column(second, "results", "title") == ["Tart", "Bread"]
      and second.json_at("next") == "null"
  })
}

test "a page's limit is from 1 to 200" with scenarios {
  with_vocabulary(curator => {
    expect [0, 1, 200, 201].map(limit => curator.get("/items?limit={limit}").status())
      == [400, 200, 200, 400]
  })
}
