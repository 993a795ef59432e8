// Tests of the whole server. Each feature's own tests are beside its module.
import json
import tasks
import server/access_test { Customer }
import server/request_search
import server/scenarios { anonymous, kill, start }
import server/two_worlds
import ./scenes {
  add_item, labels, member, save_search, split_tomato, titles, topics, with_server, with_topics,
}

test "a vocabulary's name stays taken after a crash" with scenarios {
  with_server(() => {
    ann = member("ann", "curator")
    expect ann.post("/vocabularies", `{"name":"topics"}`).status() == 201
    expect ann.post("/vocabularies", `{"name":"a:b"}`).status() == 400

    kill()
    start([])
    expect ann.post("/vocabularies", `{"name":"topics"}`).text_at("error") == "name_taken"
  })
}

test "whatever fails, a split is saved whole or not at all, and a retry makes it once"
    with scenarios {
  with_topics(curator => {
    paths = ["Cherry salad", "Plum sauce", "Soup"].map(title => add_item(curator, title, [
      "topics:Tomato",
    ]))
    retrying = curator.with_header("idempotency-key", "split")
    reply = simulate(() => split_tomato(retrying))

    tags = paths.flat_map(path => labels(curator.get(path), "tags"))
    expect tags == ["Cherry", "Plum", "Tomato"]
      or (tags == ["Tomato", "Tomato", "Tomato"] and reply.end is not :status(200))
    expect split_tomato(retrying).int_at("moved") == 2
    expect curator.get("/reviews").int_at("results.size") == 1
  })
}

test "a tag and a search that race a merge end up with the merged term" with scenarios {
  with_topics(curator => {
    (search, _, item) = simulate(
      only: [],
      () => tasks.all(
        () => save_search(curator, `{"all_of":["topics:Fruit"]}`),
        () => curator.post("{topics}/Fruit/merge", `{"into":"Vegetable"}`),
        () => add_item(curator, "Tart", ["topics:Fruit"]),
      ),
    )

    expect labels(curator.get(item), "tags") == ["Vegetable"]
    expect titles(curator, "{search}/items") == ["Tart"]
  })
}

test "an item that races a split is sorted by it or refused" with scenarios {
  with_topics(curator => {
    (_, added) = simulate(
      only: [],
      () => tasks.all(
        () => split_tomato(curator),
        () => curator.post("/items", `{"title":"Plum sauce","tags":["topics:Tomato"]}`),
      ),
    )

    if added.status() == 201 {
      expect titles(curator, "/items?all_of=topics:Plum") == ["Plum sauce"]
    } else {
      expect added.text_at("error") == "term_was_split"
    }
  })
}

test "each list has the same rows in pages of one as it has whole" with scenarios {
  with_topics(_ => {
    admin = scenes.log_in("root")

    // Each split leaves one more term with the label Tomato.
    for name in ["a", "b"] {
      _ = admin.post("/vocabularies", "\{\"name\":\"{name}\"}")
      _ = add_item(admin, name, ["topics:Tomato"])
      _ = save_search(admin, `{}`)
      _ = admin.post(
        "{topics}/Tomato/split",
        "\{\"into\":[\{\"label\":\"Tomato\"},\{\"label\":\"{name}\"}]}",
      )
      scenes.add_group(admin, name, ["Tomato", name])
    }

    for path in [
      topics,
      "/vocabularies",
      "/vocabularies/topics/groups",
      "/vocabularies/topics/changes",
      "/reviews",
      "/searches",
      "/members",
    ] {
      whole = admin.get(path)
      count = whole.int_at("results.size")
      expect count >= 2
      var page = admin.get("{path}?limit=1")
      for i in 0..count {
        if i > 0 {
          page = admin.get("{path}?limit=1&from={page.text_at("next")}")
        }

        expect page.json_at("results") == "[{whole.json_at("results.{i}")}]"
      }

      expect page.json_at("next") == "null"
    }
  })
}

// Names of about the most bytes that a name can have.
fn long_names(prefix: Str, count: Size) -> List<Text> {
  List.filled_by(count, i => "{prefix}{i.zero_pad(3)}{"🙂".repeat(96)}")
}

test "each write accepts a body that has its lists full of the longest names" with scenarios {
  set_time_limit(5m)
  with_topics(curator => {
    names = long_names("t", 3)
    ids = names.map(name => {
      curator.post(topics, json.object().put("label", name).finish()).text_at("id")
    })

    with_synonyms = ["a", "b"].map(label => {
      json.object()
        .put("label", label)
        .put("synonyms", long_names(label, 1_000))
        .put("broader", List.filled(100, names[0]))
        .finish()
    })

    expect curator.post(topics, with_synonyms[0]).status() == 201
    expect curator.patch("{topics}/a", with_synonyms[1]).status() == 200
    scenes.add_group(curator, "kind", List.filled_by(1_000, i => names[i % 2]))

    tags = List.filled(100, "topics:{names[2]}")
    fields = Map.of_pairs(List.filled_by(20, i => (i.zero_pad(64), names[0])))
    item = json.object()
      .put("title", "t".repeat(500))
      .put("description", "d".repeat(2_000))
      .put("fields", fields)
      .put("tags", tags)
    item_id = curator.post("/items", item.finish()).text_at("id")

    wanted = copy tags[..20]
    query = json.object().put("all_of", wanted).put("any_of", wanted).put("none_of", wanted)
    _ = save_search(curator, query.finish())

    new_labels = long_names("p", 10)
    parts = List.filled_by(10, i => {
      json.object().put("label", new_labels[i]).put("synonyms", long_names("{i}", 1_000)).finish()
    })

    for action in ["split-preview", "split"] {
      body = "\{\"into\":[{parts.join(",")}]}"
      expect curator.post("{topics}/{ids[2]}/{action}", body).status() == 200
    }

    decision = json.object().put("terms", List.filled(100, "topics:{new_labels[0]}")).finish()
    expect curator.post("/items/{item_id}/reviews/{ids[2]}", decision).status() == 200
  })
}

// Someone in each role, and a vocabulary of theirs that has been through every kind of change.
fn set_up_team(name: Str) -> Customer {
  curator = member("{name}-curator", "curator")
  (contributor, reader) =
    (member("{name}-contributor", "contributor"), member("{name}-reader", "reader"))
  (vocabulary, terms) = ("/vocabularies/{name}", "/vocabularies/{name}/terms")
  for slug in [name, "{name}-spare"] { _ = curator.post("/vocabularies", "\{\"name\":\"{slug}\"}") }
  for label in ["a", "b", "c", "d", "e"] { _ = curator.post(terms, "\{\"label\":\"{label}\"}") }
  _ = curator.patch("{terms}/b", `{"broader":["a"]}`)
  _ = curator.post(terms, `{"label":"h","broader":["d","e"]}`)
  _ = reader.get("/items?any_of={name}:a&none_of={name}:c")
  _ = curator.put("{vocabulary}/groups/kind", `{"terms":["a","c"]}`)
  items = ["Soup", "Stew", "Tart"].map(title => add_item(contributor, title, ["{name}:b"]))
  for saver in [curator, reader] { _ = save_search(saver, "\{\"all_of\":[\"{name}:a\"]}") }
  _ = contributor.put("{items[0]}/tags/{name}:d", "")
  _ = contributor.delete("{items[0]}/tags/{name}:e")
  _ = curator.post("{terms}/d/merge", `{"into":"e"}`)
  merge = curator.get("{vocabulary}/changes").text_at("results.0.id")
  expect curator.post("{vocabulary}/changes/{merge}/undo", "").status() == 200
  _ = curator.post("{terms}/d/merge", `{"into":"e"}`)
  parts = `{"into":[{"label":"f","when":{"all_of":[{"phrase":"tart"}]}},`
    + `{"label":"g","when":{"all_of":[{"phrase":"tart"}]}}]}`
  for action in ["split-preview", "split"] { _ = curator.post("{terms}/b/{action}", parts) }

  settled = contributor.post("{items[0]}/reviews/{name}:b", "\{\"terms\":[\"{name}:f\"]}")
  expect settled.status() == 200
  tally = curator.post("{terms}/b/settle", `{"as":"g","reason":"several_fit"}`)
  expect tally.int_at("settled") == 1 and tally.int_at("waiting") == 1

  admin = scenes.log_in("root")
  _ = save_search(member("{name}-leaver", "reader"), "\{\"all_of\":[\"{name}:c\"]}")
  leaver = scenes.member_path(admin, "{name}-leaver")
  scenes.set_role(admin, leaver, "no_access")
  expect admin.delete("{leaver}/searches").status() == 204

  Customer {
    people: [curator, contributor, reader],
    staff: [admin],
    staff_only: ["/members/*"],
    refused: [
      (contributor, "POST PUT PATCH DELETE /vocabularies/*"),
      (reader, "POST PUT PATCH DELETE /vocabularies/*"),
      (reader, "POST PUT PATCH DELETE /items/*"),
      (reader, "/reviews"),
      (contributor, "/vocabularies/:vocabulary/changes"),
      (reader, "/vocabularies/:vocabulary/changes"),
      (member("{name}-newcomer", "no_access"), "/* except /join /login /logout /healthz"),
    ],
  }
}

// Everyone shares one library, and a saved search may use anyone's terms. The next test covers the
// privacy of the searches themselves.
test "each route keeps to its roles" with scenarios {
  set_time_limit(5m)
  access_test.run(with_server, set_up_team, [:shared("/*")])
}

test "another reader can't tell that Ann has a saved search" with scenarios {
  set_time_limit(5m)
  two_worlds.run(with_server, worlds => {
    (ann, bo) = (set_up_team("ann").people[2], set_up_team("bo").people[2])
    _ = worlds.secretly(
      owner: ann,
      outsiders: [bo, anonymous()],
      () => ann.post("/searches", `{"name":"Job hunt","query":{"all_of":["bo:c"]}}`),
    )
  })
}

test "no sequence of requests breaks a rule" (seed: request_search.Seed) with scenarios {
  set_time_limit(5m)
  never_saves = ["POST /vocabularies/:vocabulary/terms/:term*/split-preview"]
  request_search.run(with_server, seed, set_up_team, except: never_saves)
}
