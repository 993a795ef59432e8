import server/scenarios { Reply, anonymous, fill_in_path, served_routes, stored_rows }
import ./scenes {
  add_mercury, log_in, member, planet_or_metal, queue, split_body, split_mercury, titles, topics,
  with_topics, with_vocabulary,
}

fn expect_unknown(reply: Reply, name: Str) {
  expect reply.status() == 400 and reply.text_at("error") == "unknown_name"
  expect reply.text_at("message").contains(name)
}

test "a slip in a URL is refused, and doesn't split, settle or list everything" with scenarios {
  with_vocabulary(curator => {
    all: List<Text> = ["orbit metal", "probe", "flyby"]
    add_mercury(curator, all)

    dry_run = "{topics}/Mercury/split?dry_run=true"
    expect_unknown(curator.post(dry_run, split_body(planet_or_metal)), "dry_run")
    expect curator.get("{topics}/Mercury").int_at("split_into.size") == 0
    expect split_mercury(curator).int_at("queued") == 3

    settle = "{topics}/Mercury/settle?reason=several_fit"
    expect_unknown(curator.post(settle, `{"as":"Planet"}`), "reason")
    expect_unknown(curator.get("/items?allof=topics:Planet"), "allof")
    expect_unknown(curator.get("/reviews?reason=none_fit"), "reason")
    expect queue(curator).size == 3
    expect titles(curator, "/items?all_of=topics:Science&all_of=topics:Mercury&limit=50&from=")
      == all
  })
}

// Each is a name, and how it's sent.
const parameters: List<(Text, Text)> = [
  ("from", "from="),
  ("limit", "limit=5"),
  ("limit", "%6cimit=5"),
  ("all_of", "all_of=topics:Food"),
  ("any_of", "any_of=topics:Food"),
  ("none_of", "none_of=topics:Food"),
  ("Limit", "Limit=5"),
  ("all_of[]", "all_of%5B%5D=topics:Food"),
  ("dry_run", "dry_run"),
  ("水", "&%E6%B0%B4=&"),
  ("", "=5"),
]

test "each route of the library takes just its own parameters" with scenarios {
  with_topics(curator => {
    routes = served_routes().filter(((_, pattern)) => {
      ["/vocabularies", "/items", "/reviews", "/searches"].any(top => pattern.starts_with(top))
    })

    expect routes.has(("GET", "/items"))
    before = stored_rows()
    for (method, pattern) in routes {
      path = fill_in_path(pattern, ["topics"])[0]
      is_list = pattern.ends_with("s")  // The other reads end with :id or :term.
      for (name, query) in parameters {
        reply = curator.call(method, "{path}?{query}", "")
        is_taken = method == "GET" and match name {
          "from" | "limit" => is_list
          "all_of" | "any_of" | "none_of" => pattern == "/items"
          else => false
        }

        if is_taken { expect reply.status() != 400 } else { expect_unknown(reply, name) }
      }
    }

    expect stored_rows() == before
  })
}

test "an unknown parameter is refused beside known ones, but only after the role is checked"
    with scenarios {
  with_topics(curator => {
    expect_unknown(curator.get("/items?limit=5&sort=title&from="), "sort")
    expect curator.call("HEAD", "/items?limit=5", "").status() == 200
    expect curator.get("/items?").status() == 200
    expect anonymous().get("/items?sort=title").status() == 401
    expect member("ann", "reader").get("/reviews?sort=title").status() == 403
    expect log_in("root").get("/members?sort=name").status() == 200
  })
}
