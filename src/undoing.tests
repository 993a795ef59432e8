import tasks
import server/scenarios { TestClient, kill, start }
import ./scenes {
  add_group, add_item, add_term, changes, expect_refusal, expect_undone, first_search,
  first_search_finds, id_of, item_count, item_path, labels, log_in, member, merge_into, new_term,
  queue, save_search, snapshot, split_mercury, split_term, tags_of, titles, topics, undo_path,
  with_languages, with_science,
}

// These two make a change, and return the path that undoes it.
fn merge_to_undo(curator: TestClient, source: Str = "Java", target: Str = "JavaScript") -> Text {
  expect merge_into(curator, source, target).status() == 200
  undo_path(curator)
}

fn split_to_undo(curator: TestClient) -> Text {
  expect split_mercury(curator).status() == 200
  undo_path(curator)
}

fn expect_changed(curator: TestClient, path: Str, id: Str) {
  expect expect_refusal(curator, path, "", 409, "changed_since").text_at("details.term") == id
}

test "a merge is undone once, even after a restart" with scenarios {
  with_languages(curator => {
    (before, java) = (snapshot(curator), id_of(curator, "Java"))
    merge = merge_to_undo(curator)
    expect first_search_finds("ann").is_empty()
    listed = curator.get(changes).json_at("results.0")
    expect member("bo", "contributor").post(merge, "").status() == 403

    kill()
    start([])
    reply = curator.post(merge, "")
    expect reply.status() == 200
      and reply.body == listed.replace(`"undone_by":null`, `"undone_by":"cy"`)
    expect id_of(curator, "Java") == java
    expect curator.get("{topics}/Java").json_at("synonyms") == `["JDK"]`
    expect curator.get("{topics}/JavaScript").json_at("synonyms") == `[]`
    expect tags_of(curator, "c") == ["Java", "JavaScript"]
    expect item_count(curator, "Backend") == 3 and item_count(curator, "Frontend") == 2
    expect first_search_finds("ann") == ["a", "d"]
    expect snapshot(curator) == before

    _ = expect_refusal(curator, merge, "", 409, "already_undone")
    expect curator.get(changes).json_at("results") == "[{reply.body}]"
  })
}

test "undoing a merge leaves later items and searches with the remaining term" with scenarios {
  with_languages(curator => {
    (ann, bob) = (log_in("ann"), member("bob", "reader"))
    merge = merge_to_undo(curator)
    _ = add_item(curator, "e", ["topics:JDK"])
    _ = curator.delete("{item_path(curator, "c")}/tags/topics:JavaScript")
    expect ann.delete(first_search("ann")).status() == 204
    search = save_search(bob, `{"all_of":["topics:Java"]}`)

    expect_undone(curator, merge)
    expect tags_of(curator, "a") == ["Java"] and tags_of(curator, "c").is_empty()
    expect tags_of(curator, "e") == ["JavaScript"]
    expect labels(bob.get(search), "query.all_of") == ["JavaScript"]
    expect titles(bob, "{search}/items") == ["b", "e"]
    expect ann.get("/searches").int_at("results.size") == 0
  })
}

test "undoing a split gives the old term to all that has a new one" with scenarios {
  with_languages(curator => {
    bob = member("bob", "reader")
    change = split_to_undo(curator)
    planet = id_of(curator, "Planet")
    review = "{item_path(curator, "other")}/reviews/topics:Mercury"
    expect curator.post(review, `{"terms":["topics:Metal"]}`).status() == 200
    _ = add_item(curator, "probe", ["topics:Planet"])
    search = save_search(bob, `{"all_of":["topics:Planet"]}`)

    expect member("di", "curator").post(change, "").text_at("undone_by") == "di"
    five: List<Text> = ["orbit", "metal", "orbit metal", "other", "probe"]
    for title in five { expect tags_of(curator, title) == ["Mercury"] }
    expect queue(curator).is_empty() and titles(bob, "{search}/items") == five
    expect curator.get("{topics}/{planet}").text_at("label") == "Mercury"
    expect curator.get("{topics}/Planet").text_at("error") == "unknown_term"

    again = split_mercury(curator)
    expect again.int_at("moved") == 2 and again.int_at("queued") == 3
  })
}

test "a later merge has to be undone first, even if it's covered up" with scenarios {
  with_languages(curator => {
    (before, javascript) = (snapshot(curator), id_of(curator, "JavaScript"))
    (first, second) = (merge_to_undo(curator), merge_to_undo(curator, "Mercury"))
    expect_changed(curator, first, javascript)
    _ = curator.patch("{topics}/JavaScript", `{"synonyms":["Java","JDK"]}`)
    expect_changed(curator, first, javascript)

    _ = curator.patch("{topics}/JavaScript", `{"synonyms":["Java","JDK","Mercury"]}`)
    for change in [second, first] { expect_undone(curator, change) }
    expect snapshot(curator) == before
  })
}

test "an undo works once its term is put right, whatever happened to others" with scenarios {
  with_languages(curator => {
    merge = merge_to_undo(curator)
    _ = split_to_undo(curator)
    add_term(curator, "Vue", ["JavaScript"])
    expect_changed(curator, merge, id_of(curator, "JavaScript"))
    _ = curator.delete("{topics}/Vue")
    expect_undone(curator, merge)

    expect labels(curator.get("{topics}/Mercury"), "split_into") == ["Metal", "Planet"]
    expect queue(curator).size == 2
    listed = curator.get(changes)
    expect listed.text_at("results.0.kind") == "split" and listed.int_at("results.0.items") == 4
    expect listed.json_at("results.0.undone_by") == "null"
  })
}

test "a split can't be undone while another term has the old one's name" with scenarios {
  with_languages(curator => {
    change = split_to_undo(curator)
    add_term(curator, "Mercury")
    _ = expect_refusal(curator, change, "", 409, "name_taken")
    expect queue(curator).size == 2
    expect curator.delete("{topics}/Mercury").status() == 204
    expect_undone(curator, change)
  })
}

test "a merge can't be undone while that would break a group" with scenarios {
  with_languages(curator => {
    _ = curator.delete("{item_path(curator, "c")}/tags/topics:Java")
    add_group(curator, "language", ["Java", "JavaScript"])
    merge = merge_to_undo(curator)
    react = "{item_path(curator, "a")}/tags/topics:React"
    expect curator.put(react, "").status() == 200
    _ = expect_refusal(curator, merge, "", 409, "item_breaks_group")
    expect id_of(curator, "Java") == id_of(curator, "JavaScript")

    _ = curator.delete(react)
    expect_undone(curator, merge)
    expect labels(curator.get("/vocabularies/topics/groups"), "results.0.terms")
      == ["Java", "JavaScript"]
  })
}

test "a change is only found in its own vocabulary" with scenarios {
  with_languages(curator => {
    merge = merge_to_undo(curator)
    _ = curator.post("/vocabularies", `{"name":"spare"}`)
    for path in [
      merge.replace("topics", "spare"),
      merge.replace("topics", "none"),
      "{changes}/1/undo",
    ] {
      expect curator.post(path, "").status() == 404
    }
  })
}

test "each way in which a term differs blocks an undo until it's put right" with scenarios {
  (edit_json, mend_json) = each(
    (
      `{"label":"JS","synonyms":["Java","JDK"]}`,
      `{"label":"JavaScript","synonyms":["JDK","Java"]}`,
    ),
    (`{"synonyms":["Java","jdk"]}`, `{"synonyms":["JDK","Java"]}`),
    (`{"broader":["Backend"]}`, `{"broader":["Frontend","Backend"]}`),
  )

  with_languages(curator => {
    (before, javascript) = (snapshot(curator), id_of(curator, "JavaScript"))
    merge = merge_to_undo(curator)
    expect curator.patch("{topics}/{javascript}", edit_json).status() == 200
    expect_changed(curator, merge, javascript)
    expect curator.patch("{topics}/{javascript}", mend_json).status() == 200

    add_group(curator, "kind", ["JavaScript", "Mercury"])
    expect_changed(curator, merge, javascript)
    _ = curator.delete("/vocabularies/topics/groups/kind")

    _ = curator.patch("{topics}/Spring", `{"label":"Boot"}`)
    expect_undone(curator, merge)
    _ = curator.patch("{topics}/Spring", `{"label":"Spring","synonyms":[]}`)
    expect snapshot(curator) == before
  })
}

test "changes unwind in turn, and each id goes back to the term that it came from" with scenarios {
  with_languages(curator => {
    mercury = id_of(curator, "Mercury")
    merge = merge_to_undo(curator, "Spring", "Mercury")
    outer = split_to_undo(curator)
    (planet, metal) = (id_of(curator, "Planet"), id_of(curator, "Metal"))
    _ = split_term(curator, "Planet", [new_term("Mercury"), new_term("Rock")])
    (inner, rock) = (undo_path(curator), id_of(curator, "Rock"))
    away = merge_to_undo(curator, "Metal", "React")

    expect_changed(curator, merge, mercury)
    expect_changed(curator, outer, planet)
    expect_undone(curator, inner)
    expect_changed(curator, outer, metal)
    expect_undone(curator, away)
    expect labels(curator.get("/reviews"), "results.0.choices") == ["Metal", "Planet"]

    for change in [outer, merge] { expect_undone(curator, change) }
    for id in [planet, metal, rock] { expect id_of(curator, id) == mercury }
    expect tags_of(curator, "d") == ["Spring"] and tags_of(curator, "orbit") == ["Mercury"]
  })
}

test "undoing an older change first can block a newer one's undo" with scenarios {
  is_newest_first = each(false, true)
  with_science([], curator => {
    _ = member("ann", "reader")  // A refusal is checked against her searches too.
    into = [new_term("Astronomy", narrower: ["Mercury", "Sun"]), new_term("Chemistry")]
    expect split_term(curator, "Science", into).status() == 200
    split = undo_path(curator)
    merge = merge_to_undo(curator, "Gear", "Mercury")
    if is_newest_first {
      for change in [merge, split] { expect_undone(curator, change) }
    } else {
      expect_undone(curator, split)
      expect_changed(curator, merge, id_of(curator, "Mercury"))
    }
  })
}

test "an undo brings back nothing that was deleted" with scenarios {
  with_languages(curator => {
    change = split_to_undo(curator)
    mercury = id_of(curator, "Mercury")
    merge = merge_to_undo(curator, "Planet", "React")
    for title in ["orbit", "orbit metal", "other"] { _ = curator.delete(item_path(curator, title)) }
    expect curator.delete("{topics}/Mercury").status() == 204

    expect_undone(curator, merge)
    expect titles(curator, "/items") == ["a", "b", "c", "d", "metal"]
    expect item_count(curator, "Planet") == 0
    expect_changed(curator, change, mercury)
  })
}

test "a merge can't be undone while that would give an item over 100 tags" with scenarios {
  with_languages(curator => {
    merge = merge_to_undo(curator)
    paths = [item_path(curator, "a"), item_path(curator, "c")]
    for i in 0..99 {
      add_term(curator, "t{i}")
      for path in paths {
        expect curator.put("{path}/tags/topics:t{i}", "").status() == 200
      }
    }

    refused = expect_refusal(curator, merge, "", 409, "too_many_tags")
    expect "/items/{refused.text_at("details.item")}" == paths[1]
    _ = curator.delete("{paths[1]}/tags/topics:t0")
    expect_undone(curator, merge)
    for path in paths { expect curator.get(path).int_at("tags.size") == 100 }
  })
}

test "whatever fails, an undo is saved whole or not at all" with scenarios {
  with_languages(curator => {
    before = snapshot(curator)
    merge = merge_to_undo(curator)
    during = snapshot(curator)
    retrying = curator.with_header("idempotency-key", "undo")
    reply = simulate(() => retrying.post(merge, ""))

    is_undone = curator.get(changes).json_at("results.0.undone_by") != "null"
    expect is_undone or reply.end is not :status(200)
    expect snapshot(curator) == if is_undone { before } else { during }
    expect_undone(retrying, merge)
    expect snapshot(curator) == before
  })
}

test "of two undos that race, one works, and no item keeps a term that goes" with scenarios {
  with_languages(curator => {
    change = split_to_undo(curator)
    planet = id_of(curator, "Planet")
    (first, second, item) = simulate(
      only: [],
      () => tasks.all(
        () => curator.post(change, "").status(),
        () => curator.post(change, "").status(),
        () => add_item(curator, "probe", [planet]),
      ),
    )

    expect [first, second].sorted() == [200, 409]
    expect labels(curator.get(item), "tags") == ["Mercury"]
  })
}
