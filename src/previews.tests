import server/scenarios { Reply, TestClient, kill, start }
import ./scenes {
  add_group, add_item, add_term, column, id_of, item_path, labels, member, mentions, new_term,
  planet_or_metal, preview_split, snapshot, split_mercury, split_term, titles, topics,
  with_languages, with_science,
}

fn preview_mercury(client: TestClient) -> Reply {
  preview_split(client, "Mercury", planet_or_metal)
}

test "a preview says what a split would do, and changes nothing" with scenarios {
  with_languages(curator => {
    before = snapshot(curator)
    reply = preview_mercury(curator)
    expect reply.status() == 200 and reply.int_at("moved") == 2 and reply.int_at("queued") == 2
    expect labels(reply, "terms") == ["Planet", "Metal"]
    for i, title in ["orbit", "metal"] {
      expect reply.int_at("terms.{i}.moved") == 1
      expect column(reply, "terms.{i}.sample", "title") == [title]
      expect labels(reply, "terms.{i}.sample.0.tags") == ["Mercury"]
    }

    expect column(reply, "waiting", "item.title") == ["orbit metal", "other"]
    expect column(reply, "waiting", "reason") == ["several_fit", "none_fit"]

    expect curator.get("{topics}/Planet").text_at("error") == "unknown_term"
    expect snapshot(curator) == before
    kill()
    start([])
    expect snapshot(curator) == before
    expect preview_mercury(member("bo", "contributor")).status() == 403
  })
}

test "a preview gives the refusal that the split would" with scenarios {
  with_languages(curator => {
    add_group(curator, "side", ["Frontend", "Mercury"])
    _ = split_term(curator, "React", [new_term("Web"), new_term("Native")])
    under_both = ["A", "B"].map(label => new_term(label, narrower: ["JavaScript"]))
    cases: List<(Text, List<Text>, Text)> = [
      ("Mercury", [planet_or_metal[0], new_term("Spring", mentions(["metal"]))], "name_taken"),
      ("React", planet_or_metal, "term_was_split"),
      ("Venus", planet_or_metal, "unknown_term"),
      ("Java", planet_or_metal, "narrower_not_placed"),
      ("Frontend", under_both, "term_breaks_group"),
      ("Mercury", [new_term("A")], "bad_request"),
    ]

    for (term, into, problem) in cases {
      previewed = preview_split(curator, term, into)
      refused = split_term(curator, term, into)
      expect previewed.text_at("error") == problem
      expect previewed.status() == refused.status() and previewed.body == refused.body
    }
  })
}

test "a preview counts every item, and shows the ten oldest of each kind" with scenarios {
  with_languages(curator => {
    for i in reverse 0..11 {
      for word in ["orbit", "other"] { _ = add_item(curator, "{word} {i}", ["topics:Mercury"]) }
    }

    reply = preview_mercury(curator)
    expect column(reply, "terms", "moved") == ["12", "1"] and reply.int_at("queued") == 13

    outcome = split_mercury(curator)
    for field in ["moved", "queued"] { expect reply.int_at(field) == outcome.int_at(field) }
    expect column(reply, "terms.0.sample", "title")
      == titles(curator, "/items?all_of=topics:Planet&limit=10")
    for field in ["item.title", "reason"] {
      expect column(reply, "waiting", field)
        == column(curator.get("/reviews?limit=10"), "results", field)
    }
  })
}

test "a preview shows an item that a group would hold back" with scenarios {
  with_languages(curator => {
    add_term(curator, "Amalgam", ["Mercury"])
    add_group(curator, "kind", ["Mercury", "Backend"])
    _ = add_item(curator, "orbit again", ["topics:Mercury", "topics:Amalgam"])
    metal = new_term("Metal", mentions(["metal"]), narrower: ["Amalgam"])
    reply = preview_split(curator, "Mercury", [planet_or_metal[0], metal])
    expect column(reply, "waiting", "reason") == ["several_fit", "none_fit", "barred_by_group"]
  })
}

test "names and field tests tell apostrophes apart" with scenarios {
  with_science(["probe"], curator => {
    for label in ["Kepler's", "Kepler’s"] { add_term(curator, label) }
    expect id_of(curator, "Kepler's") != id_of(curator, "Kepler%E2%80%99s")

    _ = curator.patch(item_path(curator, "probe"), `{"fields":{"law":"Kepler’s"}}`)
    previews = ["Kepler's", "KEPLER’S"].map(value => {
      when = `{"all_of":[{"field":{"name":"law","value":"VALUE"}}]}`.replace("VALUE", value)
      preview_split(curator, "Mercury", [new_term("Planet", when), new_term("Metal")])
    })

    expect column(previews[0], "waiting", "reason") == ["none_fit"]
    expect column(previews[1], "terms.0.sample", "title") == ["probe"]
  })
}

test "a preview is never replayed, and leaves its idempotency key for the split" with scenarios {
  with_languages(curator => {
    retrying = curator.with_header("idempotency-key", "mercury")
    expect preview_mercury(retrying).int_at("moved") == 2
    _ = add_item(curator, "Heavy metal", ["topics:Mercury"])
    expect preview_mercury(retrying).int_at("moved") == 3
    expect split_mercury(retrying).int_at("moved") == 3
  })
}
