import server/scenarios { TestClient }
import ./scenes {
  add_group, add_item, add_mercury, add_term, column, item_count, labels, mentions, merge_into,
  new_term, planet_or_metal, preview_split, queue, save_search, split_term, split_tomato, tags_of,
  titles, topics, with_science, with_split_mercury, with_topics, with_vocabulary,
}

test "a split moves only the items that exactly one condition fits" with scenarios {
  with_topics(curator => {
    dishes: List<Text> = ["Cherry salad", "Plum sauce", "Cherry and plum tart", "Soup"]
    paths = dishes.map(title => add_item(curator, title, ["topics:Tomato"]))
    searches = [`{"all_of":["topics:Tomato"]}`, `{"any_of":["topics:Food"]}`].map(
      query => save_search(curator, query)
    )
    without = save_search(curator, `{"none_of":["topics:Tomato"]}`)

    outcome = split_tomato(curator)
    expect outcome.int_at("moved") == 2 and outcome.int_at("queued") == 2
    expect labels(outcome, "terms.0.broader") == ["Fruit", "Vegetable"]
    expect paths.flat_map(path => labels(curator.get(path), "tags"))
      == ["Cherry", "Plum", "Tomato", "Tomato"]
    for search in searches { expect titles(curator, "{search}/items") == dishes }
    expect titles(curator, "{without}/items").is_empty()
  })
}

test "an item isn't moved by a phrase that it only seems to have" with scenarios {
  (phrase, title) = each((".NET", "Sales fell. Net income rose"), ("수성", "특수성 연구"))
  with_topics(curator => {
    for text in [title, phrase] { _ = add_item(curator, text, ["topics:Tomato"]) }
    into = [new_term("A", mentions([phrase])), new_term("B")]
    expect split_term(curator, "Tomato", into).int_at("queued") == 1
    expect titles(curator, "/items?all_of=topics:A") == [phrase]
  })
}

test "an invisible character doesn't hide that two conditions fit" with scenarios {
  with_topics(curator => {
    _ = add_item(curator, "Cher\u{ad}ry and plum tart", ["topics:Tomato"])  // a soft hyphen
    expect split_tomato(curator).int_at("queued") == 1
  })
}

test "a phrase is found in half-width and in ordinary katakana, typed either way" with scenarios {
  camera = each("カメラ", "ｶﾒﾗ")
  with_topics(curator => {
    add_term(curator, "Gear")
    for title in ["ﾃﾞｼﾞﾀﾙｶﾒﾗ 三脚", "デジタルカメラ 三脚", "USBｶﾒﾗ"] {
      _ = add_item(curator, title, ["topics:Gear"])
    }

    into = [new_term("Cameras", mentions([camera])), new_term("Tripods", mentions(["三脚"]))]
    preview = preview_split(curator, "Gear", into)
    expect column(preview, "terms.0.sample", "title") == ["USBｶﾒﾗ"]
    expect column(preview, "waiting", "reason") == ["several_fit", "several_fit"]
    for reply in [preview, split_term(curator, "Gear", into)] {
      expect reply.int_at("moved") == 1 and reply.int_at("queued") == 2
    }

    expect titles(curator, "/items?all_of=topics:Cameras") == ["USBｶﾒﾗ"]
    expect queue(curator, "reason") == ["several_fit", "several_fit"]
  })
}

test "pasted punctuation doesn't hide that two conditions fit" with scenarios {
  with_vocabulary(curator => {
    pasted: List<Text> = [
      "Kepler’s metal",
      "solar\u{2011}wind metal",
      "ＵＳＢ metal",
      "“hot” metal",
      "Keplers metal",
    ]

    add_mercury(curator, pasted)
    planet = new_term("Planet", mentions(["Kepler's", "solar-wind", "USB", `"hot"`]))
    outcome = split_term(curator, "Mercury", [planet, planet_or_metal[1]])
    expect outcome.int_at("moved") == 1 and outcome.int_at("queued") == 4
    expect titles(curator, "/items?all_of=topics:Metal") == ["Keplers metal"]
    expect queue(curator, "reason") == List.filled(4, "several_fit")
    expect titles(curator, "/items") == pasted
  })
}

// Runs a scene in which three items have Mercury, and "flyby" has Sun too. Both are beneath
// Science.
fn with_flyby(scene: fn(TestClient)) {
  with_science(["thermometers", "metal"], curator => {
    _ = add_item(curator, "flyby", ["topics:Mercury", "topics:Sun"])
    scene(curator)
  })
}

test "an `under` test doesn't count the tag that's being split" with scenarios {
  with_flyby(curator => {
    into = [new_term("Planet", `{"any_of":[{"under":"topics:Science"}]}`), planet_or_metal[1]]
    for reply in [preview_split(curator, "Mercury", into), split_term(curator, "Mercury", into)] {
      expect reply.int_at("moved") == 2 and reply.int_at("queued") == 1
    }

    expect tags_of(curator, "flyby") == ["Planet", "Sun"] and tags_of(curator, "metal") == ["Metal"]
    expect queue(curator) == ["thermometers"] and queue(curator, "reason") == ["none_fit"]
    expect item_count(curator, "Science") == 3
  })
}

test "an `under` test sees the item's other tags, even beneath the split term" with scenarios {
  with_flyby(curator => {
    add_term(curator, "Craters", ["Mercury"])
    _ = add_item(curator, "Caloris", ["topics:Mercury", "topics:Craters"])
    planet = new_term("Planet", `{"all_of":[{"under":"topics:Mercury"}]}`, narrower: ["Craters"])
    metal = new_term("Metal", `{"none_of":[{"under":"topics:Science"}]}`)
    outcome = split_term(curator, "Mercury", [planet, metal])
    expect outcome.int_at("moved") == 3 and outcome.int_at("queued") == 1
    expect tags_of(curator, "Caloris") == ["Craters", "Planet"]
    for title in ["thermometers", "metal"] { expect tags_of(curator, title) == ["Metal"] }
    expect queue(curator) == ["flyby"] and queue(curator, "reason") == ["none_fit"]
  })
}

test "a split term can't be used again, and a new term may take its name" with scenarios {
  with_topics(curator => {
    _ = split_term(curator, "Tomato", [new_term("Tomato"), new_term("Tomatillo")])
    item = add_item(curator, "Soup", ["topics:Tomato"])
    expect curator.get(item).json_at("tags.0.is_split") == "false"
    for refused in [
      curator.put("{item}/tags/topics:love%20apple", ""),
      curator.post(topics, `{"label":"Roma","broader":["Love apple"]}`),
      merge_into(curator, "Love%20apple", "Fruit"),
      merge_into(curator, "Fruit", "Love apple"),
      split_term(curator, "Love%20apple", [new_term("A"), new_term("B")]),
    ] {
      expect refused.text_at("error") == "term_was_split"
    }

    expect labels(curator.get("{topics}/love%20apple"), "split_into") == ["Tomatillo", "Tomato"]
  })
}

test "each new term gets its own synonyms, which may be the old term's" with scenarios {
  with_topics(curator => {
    into = [new_term("Cherry", synonyms: ["Love apple"]), new_term("Plum", synonyms: ["Roma"])]
    _ = split_term(curator, "Tomato", into)
    for (name, label) in [("love apple", "Cherry"), ("roma", "Plum")] {
      expect labels(curator.get(add_item(curator, "Soup", ["topics:{name}"])), "tags") == [label]
    }
  })
}

test "a split has to place each narrower term, and no other" with scenarios {
  with_topics(curator => {
    (both, childless) = (new_term("A", narrower: ["Fruit", "Vegetable"]), new_term("B"))
    cases: List<(List<Text>, Text)> = [
      ([new_term("A", narrower: ["Fruit"]), childless], "narrower_not_placed"),
      ([new_term("A", narrower: ["Fruit", "Vegetable", "Tomato"]), childless], "not_narrower"),
      ([both, new_term("a")], "name_taken"),
      ([both], "bad_request"),
    ]

    for (into, problem) in cases {
      expect split_term(curator, "Food", into).text_at("error") == problem
    }

    _ = add_item(curator, "Tart", ["topics:Food", "topics:Fruit"])
    lunch = add_item(curator, "Lunch", ["topics:Food"])
    _ = curator.patch(lunch, `{"fields":{"course":"Main"}}`)
    sweet = new_term("Sweet", `{"all_of":[{"under":"topics:Fruit"}]}`, narrower: ["Fruit"])
    main_course = `{"all_of":[{"field":{"name":"course","value":"main"}}]}`
    savory = new_term("Savory", main_course, narrower: ["Vegetable"])
    expect split_term(curator, "Food", [sweet, savory]).int_at("moved") == 2
    expect titles(curator, "/items?all_of=topics:Savory") == ["Lunch"]
    expect titles(curator, "/items?all_of=topics:Food") == ["Tart", "Lunch"]
  })
}

test "the new terms join the old one's group, and no move breaks it" with scenarios {
  with_topics(curator => {
    add_term(curator, "Rice")
    add_term(curator, "Roma", ["Tomato"])
    add_group(curator, "base", ["Tomato", "Rice"])
    item = add_item(curator, "Cherry salad", ["topics:Tomato", "topics:Roma"])
    into = [new_term("Cherry", mentions(["cherry"])), new_term("Plum", narrower: ["Roma"])]
    expect split_term(curator, "Tomato", into).int_at("queued") == 1
    expect curator.get("{topics}/Cherry").json_at("groups") == `["base"]`
    expect queue(curator, "reason") == ["barred_by_group"]

    // An item that waits can still be tagged, within the group's rule.
    expect curator.put("{item}/tags/topics:Food", "").status() == 200
    for tag in ["Rice", "Cherry"] {
      expect curator.put("{item}/tags/topics:{tag}", "").text_at("error") == "item_breaks_group"
    }
  })
}

test "splitting a broader term may part a split term from its new terms" with scenarios {
  with_split_mercury(curator => {
    astronomy = new_term("Astronomy", narrower: ["Mercury", "Planet"])
    chemistry = new_term("Chemistry", narrower: ["Metal"])
    expect split_term(curator, "Science", [astronomy, chemistry]).status() == 200
    expect titles(curator, "/items?all_of=topics:Astronomy") == ["orbit", "other"]
    expect titles(curator, "/items?all_of=topics:Chemistry") == ["metal"]
    for term in ["Mercury", "Science"] {
      expect titles(curator, "/items?all_of=topics:{term}") == ["orbit", "metal", "other"]
    }
  })
}
