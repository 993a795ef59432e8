import tasks
import server/scenarios { TestClient, kill, start }
import ./scenes {
  add_group, add_item, add_mercury, add_term, changes, column, expect_refusal, expect_undone,
  first_search_finds, id_of, item_count, item_path, labels, member, mentions, merge_into, new_term,
  planet_or_metal, queue, save_search, snapshot, split_term, split_tomato, tags_of, titles, topics,
  undo_path, with_science, with_topics, with_vocabulary,
}

test "a person settles what a split couldn't, and is told why it couldn't" with scenarios {
  with_topics(curator => {
    contributor = member("bo", "contributor")
    tart = add_item(curator, "Cherry and plum tart", ["topics:Tomato"])
    for title in ["Plum sauce", "Soup"] { _ = add_item(curator, title, ["topics:Tomato"]) }
    _ = split_tomato(curator)

    reviews = contributor.get("/reviews")
    expect queue(contributor) == ["Cherry and plum tart", "Soup"]
    expect column(reviews, "results", "reason") == ["several_fit", "none_fit"]
    expect labels(reviews, "results.0.fitting") == ["Cherry", "Plum"]
    expect labels(reviews, "results.1.choices") == ["Cherry", "Plum"]

    review = "{tart}/reviews/{reviews.text_at("results.0.term.id")}"
    expect contributor.post(review, `{"terms":[]}`).status() == 400
    expect contributor.post(review, `{"terms":["topics:Food"]}`).text_at("error") == "not_a_choice"
    both = `{"terms":["topics:Cherry","topics:Plum"]}`
    expect labels(contributor.post(review, both), "tags") == ["Cherry", "Plum"]
    expect contributor.post(review, both).status() == 404 and queue(contributor) == ["Soup"]
  })
}

test "removing the old tag or the item takes it off the queue" with scenarios {
  with_topics(curator => {
    paths = ["Soup", "Stew"].map(title => add_item(curator, title, ["topics:Tomato"]))
    _ = split_tomato(curator)
    _ = curator.delete("{paths[0]}/tags/topics:Tomato")
    _ = curator.delete(paths[1])
    expect queue(curator).is_empty()
  })
}

test "a review and a saved search follow later merges and splits" with scenarios {
  with_topics(curator => {
    add_term(curator, "Roma")
    tart = add_item(curator, "Cherry and plum tart", ["topics:Tomato"])
    search = save_search(curator, `{"all_of":["topics:Tomato"]}`)
    _ = split_tomato(curator)
    _ = merge_into(curator, "Plum", "Roma")
    _ = split_term(curator, "Cherry", [new_term("Red"), new_term("Yellow")])

    expect labels(curator.get("/reviews"), "results.0.choices") == ["Red", "Roma", "Yellow"]
    expect labels(curator.get("/reviews"), "results.0.fitting") == ["Cherry", "Roma"]
    expect curator.post("{tart}/reviews/topics:Tomato", `{"terms":["topics:Red"]}`).status() == 200
    expect titles(curator, "{search}/items") == ["Cherry and plum tart"]
  })
}

test "a review keeps to groups, and only one of two people at once settles it" with scenarios {
  with_topics(curator => {
    add_term(curator, "Rice")
    add_group(curator, "base", ["Tomato", "Rice"])
    item = add_item(curator, "Soup", ["topics:Tomato"])
    _ = split_tomato(curator)
    review = "{item}/reviews/topics:Tomato"
    expect curator.post(review, `{"terms":["topics:Cherry","topics:Plum"]}`).status() == 409

    decisions = [`{"terms":["topics:Cherry"]}`, `{"terms":["topics:Plum"]}`]
    statuses =
      simulate(only: [], () => tasks.map_index(2, i => curator.post(review, decisions[i]).status()))
    expect statuses.sorted() == [200, 404] and curator.get(item).int_at("tags.size") == 1
  })
}

const all_five: List<Text> = ["orbit", "metal", "orbit metal", "probe", "flyby"]

// Runs a scene in which Mercury was on all five items. "flyby" has Sun too, and Ann has saved a
// search for Mercury. It has since been split into Planet (or Hermes) and Metal, so "orbit metal"
// waits since several fit, and "probe" and "flyby" since none does.
fn with_queue(scene: fn(TestClient)) {
  with_vocabulary(curator => {
    add_mercury(curator, all_five)
    add_term(curator, "Sun")
    tag(curator, "flyby", "Sun")
    _ = save_search(member("ann", "reader"), `{"all_of":["topics:Mercury"]}`)

    planet = new_term("Planet", mentions(["orbit"]), synonyms: ["Hermes"])
    expect split_term(curator, "Mercury", [planet, planet_or_metal[1]]).status() == 200
    expect queue(curator) == ["orbit metal", "probe", "flyby"]
    scene(curator)
  })
}

fn tag(curator: TestClient, title: Text, term: Str) {
  expect curator.put("{item_path(curator, title)}/tags/topics:{term}", "").status() == 200
}

fn settle_path(term: Str = "Mercury") -> Text { "{topics}/{term}/settle" }

// Returns the reply's `settled` and `waiting`.
fn tally(curator: TestClient, body: Str) -> (Int, Int) {
  reply = curator.post(settle_path(), body)
  expect reply.status() == 200
  (reply.int_at("settled"), reply.int_at("waiting"))
}

test "settling many takes just the items that wait for the reason" with scenarios {
  with_queue(curator => {
    body = `{"as":"Planet","reason":"none_fit"}`
    expect tally(curator, body) == (2, 1) and queue(curator) == ["orbit metal"]
    expect tags_of(curator, "probe") == ["Planet"]
    expect tags_of(curator, "flyby") == ["Planet", "Sun"]
    expect item_count(curator, "Planet") == 3 and item_count(curator, "Science") == 5
    expect first_search_finds("ann") == all_five
    expect tally(curator, body) == (0, 1)
  })
}

test "settling many with no reason takes all, and gives no item a term twice" with scenarios {
  with_queue(curator => {
    tag(curator, "probe", "Planet")
    expect tally(curator, `{"as":"hermes"}`) == (3, 0)
    expect tags_of(curator, "probe") == ["Planet"]

    kill()
    start([])
    expect queue(curator).is_empty()
    expect item_count(curator, "Planet") == 4 and item_count(curator, "Metal") == 1
  })
}

test "settling many refuses a bad body, then an unknown term, then a wrong one" with scenarios {
  with_queue(curator => {
    _ = expect_refusal(curator, settle_path(), `{"as":"Sun"}`, 409, "not_a_choice")
    _ = expect_refusal(curator, settle_path(), `{"as":"Mercury"}`, 409, "not_a_choice")
    _ = expect_refusal(curator, settle_path("Sun"), `{"as":"Planet"}`, 409, "not_split")
    for term in ["Mercury", "Sun"] {
      _ = expect_refusal(curator, settle_path(term), `{"as":"Venus"}`, 404, "unknown_term")
    }

    _ = expect_refusal(curator, settle_path("Venus"), `{"as":"Planet"}`, 404, "unknown_term")
    for body in [`{"as":"Planet","reason":"other"}`, `{"as":"Planet","reason":null}`, `{}`] {
      for term in ["Mercury", "Venus"] {
        _ = expect_refusal(curator, settle_path(term), body, 400, "bad_request")
      }
    }

    expect member("bo", "contributor").post(settle_path(), `{"as":"Planet"}`).status() == 403
    expect queue(curator).size == 3

    expect tally(curator, `{"as":"Planet"}`) == (3, 0)
    _ = expect_refusal(curator, settle_path(), `{"as":"Sun"}`, 409, "not_a_choice")
  })
}

test "a split term whose name a new term took is settled by its id" with scenarios {
  with_science(["probe"], curator => {
    mercury = id_of(curator, "Mercury")
    expect split_term(curator, "Mercury", [new_term("Mercury"), new_term("Metal")]).status() == 200
    refused = curator.post(settle_path("Mercury"), `{"as":"Metal"}`)
    expect refused.status() == 409 and refused.text_at("error") == "not_split"
    expect curator.delete("{item_path(curator, "probe")}/tags/topics:Mercury").status() == 200
    expect queue(curator) == ["probe"]
    expect curator.post(settle_path(mercury), `{"as":"Metal"}`).body == `{"settled":1,"waiting":0}`
  })
}

test "settling many follows a later split, and leaves that split's reviews" with scenarios {
  with_queue(curator => {
    into = ["Inner", "Outer"].map(label => new_term(label, mentions([label])))
    expect split_term(curator, "Planet", into).status() == 200
    _ = expect_refusal(curator, settle_path(), `{"as":"Planet"}`, 409, "not_a_choice")
    expect tally(curator, `{"as":"Inner"}`) == (3, 0) and item_count(curator, "Inner") == 3
    expect queue(curator) == ["orbit"] and queue(curator, "term.label") == ["Planet"]
  })
}

test "settling many leaves an item's review of another term" with scenarios {
  with_queue(curator => {
    into = ["Star", "Newspaper"].map(label => new_term(label, mentions([label])))
    expect split_term(curator, "Sun", into).status() == 200
    expect tally(curator, `{"as":"Metal"}`) == (3, 0)
    expect tags_of(curator, "flyby") == ["Metal", "Sun"]
    expect queue(curator) == ["flyby"] and queue(curator, "term.label") == ["Sun"]
  })
}

test "settling many isn't in the history, and the split can still be undone" with scenarios {
  with_queue(curator => {
    expect tally(curator, `{"as":"Metal"}`) == (3, 0)
    expect curator.get(changes).int_at("results.size") == 1
    expect_undone(curator, undo_path(curator))
    for title in all_five[..4] { expect tags_of(curator, title) == ["Mercury"] }
    expect tags_of(curator, "flyby") == ["Mercury", "Sun"]
    _ = expect_refusal(curator, settle_path(), `{"as":"Sun"}`, 409, "not_split")
  })
}

test "items that were settled as a merge's remaining term keep it when it's undone" with scenarios {
  with_queue(curator => {
    expect merge_into(curator, "Planet", "Sun").status() == 200
    expect tally(curator, `{"as":"Sun","reason":"none_fit"}`) == (2, 1)
    expect_undone(curator, undo_path(curator))
    expect tags_of(curator, "orbit") == ["Planet"]
    for title in ["probe", "flyby"] { expect tags_of(curator, title) == ["Sun"] }
    expect first_search_finds("ann") == ["orbit", "metal", "orbit metal"]
  })
}

test "a settled item that had a merge's returning term gets that one back instead" with scenarios {
  with_queue(curator => {
    tag(curator, "probe", "Planet")
    expect merge_into(curator, "Planet", "Sun").status() == 200
    expect tally(curator, `{"as":"Sun"}`) == (3, 0)
    expect_undone(curator, undo_path(curator))
    expect tags_of(curator, "probe") == ["Planet"]
  })
}

test "settling many settles none if a group bars one, and names that item" with scenarios {
  with_queue(curator => {
    add_group(curator, "body", ["Planet", "Sun"])
    refused = expect_refusal(curator, settle_path(), `{"as":"Planet"}`, 409, "item_breaks_group")
    expect "/items/{refused.text_at("details.item")}" == item_path(curator, "flyby")

    expect tally(curator, `{"as":"Planet","reason":"several_fit"}`) == (1, 2)
    expect tally(curator, `{"as":"Metal"}`) == (2, 0)
  })
}

test "settling many can take just the items that a group barred from a split" with scenarios {
  with_topics(curator => {
    add_term(curator, "Roma", ["Tomato"])
    add_term(curator, "Rice")
    add_group(curator, "base", ["Tomato", "Rice"])
    _ = add_item(curator, "Cherry salad", ["topics:Tomato", "topics:Roma"])
    _ = add_item(curator, "Soup", ["topics:Tomato"])
    into = [new_term("Cherry", mentions(["Cherry"])), new_term("Plum", narrower: ["Roma"])]
    expect split_term(curator, "Tomato", into).status() == 200
    expect queue(curator, "reason") == ["barred_by_group", "none_fit"]

    reply = curator.post(settle_path("Tomato"), `{"as":"Plum","reason":"barred_by_group"}`)
    expect reply.body == `{"settled":1,"waiting":1}` and queue(curator) == ["Soup"]
    expect tags_of(curator, "Cherry salad") == ["Plum", "Roma"]
  })
}

test "whatever fails, many are settled or none, and a retry gets the first tally" with scenarios {
  with_queue(curator => {
    before = snapshot(curator)
    retrying = curator.with_header("idempotency-key", "settle")
    reply = simulate(() => retrying.post(settle_path(), `{"as":"Planet"}`))

    expect (queue(curator).is_empty() and item_count(curator, "Planet") == 4)
      or (snapshot(curator) == before and reply.end is not :status(200))
    expect tally(retrying, `{"as":"Planet"}`) == (3, 0)
    expect queue(curator).is_empty() and first_search_finds("ann") == all_five
  })
}

test "when two curators and a contributor race, each item is settled once" with scenarios {
  with_queue(curator => {
    (other, contributor) = (member("di", "curator"), member("bo", "contributor"))
    review = "{item_path(curator, "probe")}/reviews/topics:Mercury"
    (planets, metals, status) = simulate(
      only: [],
      () => tasks.all(
        () => tally(curator, `{"as":"Planet","reason":"none_fit"}`).0,
        () => tally(other, `{"as":"Metal"}`).0,
        () => contributor.post(review, `{"terms":["topics:Metal"]}`).status(),
      ),
    )

    by_hand = if status == 404 { 0 } else { 1 }
    expect status is 200 | 404 and planets + metals + by_hand == 3 and queue(curator).is_empty()
    expect item_count(curator, "Planet") == 1 + planets
    expect item_count(curator, "Metal") == 1 + metals + by_hand
  })
}

test "settling many comes wholly before an undo that it races, or is refused" with scenarios {
  with_queue(curator => {
    undo = undo_path(curator)
    (reply, undone) = simulate(
      only: [],
      () => tasks.all(
        () => curator.post(settle_path(), `{"as":"Planet"}`),
        () => curator.post(undo, ""),
      ),
    )

    expect reply.body == `{"settled":3,"waiting":0}` or reply.text_at("error") == "unknown_term"
    expect undone.status() == 200 and queue(curator).is_empty()
    for title in all_five[..4] { expect tags_of(curator, title) == ["Mercury"] }
  })
}
