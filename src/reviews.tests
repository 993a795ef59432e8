import tasks
import server/scenarios { TestClient }
import ./scenes {
  add_group, add_item, add_term, column, labels, member, save_search, split_tomato, titles, topics,
  with_topics,
}

fn queue(client: TestClient) -> List<Text> {
  column(client.get("/reviews"), "results", "item.title")
}

test "a person settles what a split couldn't, and is told why it couldn't" with scenarios {
  with_topics(curator => {
    contributor = member("bo", "contributor")
    tart = add_item(curator, "Cherry and plum tart", ["topics:Tomato"])
    for title in ["Plum sauce", "Soup"] { _ = add_item(curator, title, ["topics:Tomato"]) }
    _ = split_tomato(curator)

    reviews = contributor.get("/reviews")
    expect queue(contributor) == ["Cherry and plum tart", "Soup"]
    expect column(reviews, "results", "reason") == ["several_fit", "none_fit"]
    expect labels(reviews, "results.0.fitting") == ["Cherry", "Plum"]
    expect labels(reviews, "results.1.choices") == ["Cherry", "Plum"]

    review = "{tart}/reviews/{reviews.text_at("results.0.term.id")}"
    expect contributor.post(review, `{"terms":[]}`).status() == 400
    expect contributor.post(review, `{"terms":["topics:Food"]}`).text_at("error") == "not_a_choice"
    both = `{"terms":["topics:Cherry","topics:Plum"]}`
    expect labels(contributor.post(review, both), "tags") == ["Cherry", "Plum"]
    expect contributor.post(review, both).status() == 404 and queue(contributor) == ["Soup"]
  })
}

test "removing the old tag or the item takes it off the queue" with scenarios {
  with_topics(curator => {
    paths = ["Soup", "Stew"].map(title => add_item(curator, title, ["topics:Tomato"]))
    _ = split_tomato(curator)
    _ = curator.delete("{paths[0]}/tags/topics:Tomato")
    _ = curator.delete(paths[1])
    expect queue(curator).is_empty()
  })
}

test "a review and a saved search follow later merges and splits" with scenarios {
  with_topics(curator => {
    add_term(curator, "Roma")
    tart = add_item(curator, "Cherry and plum tart", ["topics:Tomato"])
    search = save_search(curator, `{"all_of":["topics:Tomato"]}`)
    _ = split_tomato(curator)
    _ = curator.post("{topics}/Plum/merge", `{"into":"Roma"}`)
    _ = curator.post("{topics}/Cherry/split", `{"into":[{"label":"Red"},{"label":"Yellow"}]}`)

    expect labels(curator.get("/reviews"), "results.0.choices") == ["Red", "Roma", "Yellow"]
    expect labels(curator.get("/reviews"), "results.0.fitting") == ["Cherry", "Roma"]
    expect curator.post("{tart}/reviews/topics:Tomato", `{"terms":["topics:Red"]}`).status() == 200
    expect titles(curator, "{search}/items") == ["Cherry and plum tart"]
  })
}

test "a review keeps to groups, and only one of two people at once settles it" with scenarios {
  with_topics(curator => {
    add_term(curator, "Rice")
    add_group(curator, "base", ["Tomato", "Rice"])
    item = add_item(curator, "Soup", ["topics:Tomato"])
    _ = split_tomato(curator)
    review = "{item}/reviews/topics:Tomato"
    expect curator.post(review, `{"terms":["topics:Cherry","topics:Plum"]}`).status() == 409

    decisions = [`{"terms":["topics:Cherry"]}`, `{"terms":["topics:Plum"]}`]
    statuses =
      simulate(only: [], () => tasks.map_index(2, i => curator.post(review, decisions[i]).status()))
    expect statuses.sorted() == [200, 404] and curator.get(item).int_at("tags.size") == 1
  })
}
