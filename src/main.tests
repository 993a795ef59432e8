// Tests of the whole server. Each feature's own tests are beside its module.
import json
import tasks
import server/scenarios { kill, start }
import ./scenes {
  add_group, add_item, labels, log_in, member, merge_into, new_term, preview_split, queue,
  save_search, split_term, split_tomato, titles, topics, with_server, with_topics,
}

test "a vocabulary's name stays taken after a crash" with scenarios {
  with_server(() => {
    ann = member("ann", "curator")
    expect ann.post("/vocabularies", `{"name":"topics"}`).status() == 201
    expect ann.post("/vocabularies", `{"name":"a:b"}`).status() == 400

    kill()
    start([])
    expect ann.post("/vocabularies", `{"name":"topics"}`).text_at("error") == "name_taken"
  })
}

test "whatever fails, a split is saved whole or not at all, and a retry makes it once"
    with scenarios {
  with_topics(curator => {
    paths = ["Cherry salad", "Plum sauce", "Soup"].map(title => add_item(curator, title, [
      "topics:Tomato",
    ]))
    retrying = curator.with_header("idempotency-key", "split")
    reply = simulate(() => split_tomato(retrying))

    tags = paths.flat_map(path => labels(curator.get(path), "tags"))
    expect tags == ["Cherry", "Plum", "Tomato"]
      or (tags == ["Tomato", "Tomato", "Tomato"] and reply.end is not :status(200))
    expect split_tomato(retrying).int_at("moved") == 2
    expect queue(curator).size == 1
  })
}

test "a tag and a search that race a merge end up with the merged term" with scenarios {
  with_topics(curator => {
    (search, _, item) = simulate(
      only: [],
      () => tasks.all(
        () => save_search(curator, `{"all_of":["topics:Fruit"]}`),
        () => merge_into(curator, "Fruit", "Vegetable"),
        () => add_item(curator, "Tart", ["topics:Fruit"]),
      ),
    )

    expect labels(curator.get(item), "tags") == ["Vegetable"]
    expect titles(curator, "{search}/items") == ["Tart"]
  })
}

test "an item that races a split is sorted by it or refused" with scenarios {
  with_topics(curator => {
    (_, added) = simulate(
      only: [],
      () => tasks.all(
        () => split_tomato(curator),
        () => curator.post("/items", `{"title":"Plum sauce","tags":["topics:Tomato"]}`),
      ),
    )

    if added.status() == 201 {
      expect titles(curator, "/items?all_of=topics:Plum") == ["Plum sauce"]
    } else {
      expect added.text_at("error") == "term_was_split"
    }
  })
}

test "each list has the same rows in pages of one as it has whole" with scenarios {
  with_topics(_ => {
    admin = log_in("root")

    // Each split leaves one more term with the label Tomato.
    for name in ["a", "b"] {
      _ = admin.post("/vocabularies", "\{\"name\":\"{name}\"}")
      _ = add_item(admin, name, ["topics:Tomato"])
      _ = save_search(admin, `{}`)
      _ = split_term(admin, "Tomato", [new_term("Tomato"), new_term(name)])
      add_group(admin, name, ["Tomato", name])
    }

    for path in [
      topics,
      "/vocabularies",
      "/vocabularies/topics/groups",
      "/vocabularies/topics/changes",
      "/reviews",
      "/searches",
      "/members",
    ] {
      whole = admin.get(path)
      count = whole.int_at("results.size")
      expect count >= 2
      var page = admin.get("{path}?limit=1")
      for i in 0..count {
        if i > 0 {
          page = admin.get("{path}?limit=1&from={page.text_at("next")}")
        }

        expect page.json_at("results") == "[{whole.json_at("results.{i}")}]"
      }

      expect page.json_at("next") == "null"
    }
  })
}

// Names of about the most bytes that a name can have.
fn long_names(prefix: Str, count: Size) -> List<Text> {
  List.filled_by(count, i => "{prefix}{i.zero_pad(3)}{"🙂".repeat(96)}")
}

test "each write accepts a body that has its lists full of the longest names" with scenarios {
  set_time_limit(5m)
  with_topics(curator => {
    names = long_names("t", 3)
    ids = names.map(name => {
      curator.post(topics, json.object().put("label", name).finish()).text_at("id")
    })

    with_synonyms = ["a", "b"].map(label => {
      json.object()
        .put("label", label)
        .put("synonyms", long_names(label, 1_000))
        .put("broader", List.filled(100, names[0]))
        .finish()
    })

    expect curator.post(topics, with_synonyms[0]).status() == 201
    expect curator.patch("{topics}/a", with_synonyms[1]).status() == 200
    add_group(curator, "kind", List.filled_by(1_000, i => names[i % 2]))

    tags = List.filled(100, "topics:{names[2]}")
    fields = Map.of_pairs(List.filled_by(20, i => (i.zero_pad(64), names[0])))
    item = json.object()
      .put("title", "t".repeat(500))
      .put("description", "d".repeat(2_000))
      .put("fields", fields)
      .put("tags", tags)
    item_id = curator.post("/items", item.finish()).text_at("id")

    wanted = copy tags[..20]
    query = json.object().put("all_of", wanted).put("any_of", wanted).put("none_of", wanted)
    _ = save_search(curator, query.finish())

    new_labels = long_names("p", 10)
    into = List.filled_by(10, i => new_term(new_labels[i], synonyms: long_names("{i}", 1_000)))
    expect preview_split(curator, ids[2], into).status() == 200
    expect split_term(curator, ids[2], into).status() == 200

    decision = json.object().put("terms", List.filled(100, "topics:{new_labels[0]}")).finish()
    expect curator.post("/items/{item_id}/reviews/{ids[2]}", decision).status() == 200
  })
}
