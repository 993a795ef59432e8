import server/scenarios { Reply }
import ./scenes { add_item, add_term, planet_or_metal, split_mercury, titles, topics, with_topics }

fn expect_unknown(reply: Reply, name: Str) {
  expect reply.status() == 400 and reply.text_at("error") == "unknown_name"
  expect reply.text_at("message").contains(name)
}

test "a slip in a URL is refused, and doesn't split, settle or list everything" with scenarios {
  with_topics(curator => {
    add_term(curator, "Science")
    add_term(curator, "Mercury", ["Science"])
    all: List<Text> = ["orbit metal", "probe", "flyby"]
    for title in all { _ = add_item(curator, title, ["topics:Mercury"]) }

    expect_unknown(curator.post("{topics}/Mercury/split?dry_run=true", planet_or_metal), "dry_run")
    expect curator.get("{topics}/Mercury").int_at("split_into.size") == 0
    expect split_mercury(curator).int_at("queued") == 3

    settle = "{topics}/Mercury/settle?reason=several_fit"
    expect_unknown(curator.post(settle, `{"as":"Planet"}`), "reason")
    expect_unknown(curator.get("/items?allof=topics:Planet"), "allof")
    expect_unknown(curator.get("/reviews?reason=none_fit"), "reason")
    expect curator.get("/reviews").int_at("results.size") == 3
    expect titles(curator, "/items?all_of=topics:Science&all_of=topics:Mercury&limit=50&from=")
      == all
  })
}
