import codec
import time
import server/scenarios { kill, start }
import ./scenes {
  changes, column, member, merge_into, planet_or_metal, preview_split, split_mercury, topics,
  with_languages,
}
import ./state { Group }

test "the history lists merges and splits, newest first, as they were then" with scenarios {
  with_languages(curator => {
    _ = preview_split(curator, "Mercury", planet_or_metal)
    expect merge_into(curator, "Java", "JDK").status() == 409
    expect curator.get(changes).body == `{"results":[],"next":null}`

    began = Clock.now()
    _ = merge_into(curator, "JDK", "JavaScript")
    scenarios.wait(1h)
    _ = split_mercury(member("di", "curator"))
    _ = curator.patch("{topics}/JavaScript", `{"label":"ECMAScript"}`)
    kill()
    start([])

    listed = curator.get(changes)
    expect column(listed, "results", "kind") == ["split", "merge"]
    expect column(listed, "results", "by") == ["di", "cy"]
    expect column(listed, "results", "from") == ["Mercury", "Java"]
    expect listed.json_at("results.0.into") == `["Planet","Metal"]`
    expect listed.json_at("results.1.into") == `["JavaScript"]`
    expect listed.int_at("results.0.items") == 4 and listed.int_at("results.1.items") == 2
    expect listed.json_at("results.0.undone_by") == "null"
    expect time.parse(listed.text_at("results.0.at")) is some(at)
      and began + 1h <= at <= Clock.now()
    expect member("bo", "contributor").get(changes).status() == 403
  })
}

test "a history blocks no deletion, and goes with its vocabulary alone" with scenarios {
  with_languages(curator => {
    _ = split_mercury(curator)
    spare = "/vocabularies/spare"
    _ = curator.post("/vocabularies", `{"name":"spare"}`)
    for label in ["a", "b"] {
      _ = curator.post("{spare}/terms", "\{\"label\":\"{label}\"}")
    }

    _ = curator.post("{spare}/terms/a/merge", `{"into":"b"}`)
    expect column(curator.get("{spare}/changes"), "results", "from") == ["a"]

    for path in ["{spare}/terms/b", spare] { expect curator.delete(path).status() == 204 }
    expect curator.get("{spare}/changes").status() == 404
    _ = curator.post("/vocabularies", `{"name":"spare"}`)
    expect curator.get("{spare}/changes").int_at("results.size") == 0
    expect column(curator.get(changes), "results", "from") == ["Mercury"]
  })
}

// Adds these changes in turn, to two vocabularies, and returns the positions of those that are
// kept.
fn kept_of(made: [(ChangeKind, Size)]) -> List<Int> {
  var state = State {}
  for i, (kind, items) in made {
    vocabulary = "v{i % 2}"
    change = Change {
      vocabulary,
      kind,
      at: Moment.epoch(),
      by: "cy",
      from: "a",
      into: [],
      items,
      status: :undone_by("di"),
    }

    state.changes.insert(i.zero_pad(4), change)
    forget_oldest(edit state)
  }

  state.changes.all().keys().filter_map(id => id.to_int())
}

fn positions(first: Int, last: Int) -> List<Int> {
  List.filled_by(last - first + 1, i => first + i)
}

test "the library keeps its newest 1,000 changes" {
  change = each((ChangeKind.merge, Size(1_000)), (ChangeKind.split, Size(100_000)))
  expect kept_of(List.filled(1_000, change)) == positions(0, 999)
  expect kept_of(List.filled(1_002, change)) == positions(2, 1_001)
}

test "the oldest changes go sooner only while the merges' items total over a million" {
  var made: List<(ChangeKind, Size)> = [
    (:split, 100_000),
    (:merge, 1),
    (:split, 5),
    (:merge, 99_999),
  ]
  made.grow_by(9, (:merge, 100_000))
  expect kept_of(made) == positions(0, 12)

  made.push((:merge, 1))
  expect kept_of(made) == positions(2, 13)

  made.push((:merge, 1))
  expect kept_of(made) == positions(4, 14)
}

// If this changed, no change that an earlier release saved could be undone.
test "a term's fingerprint is the same in every release" {
  var state = State {}
  java = TermId { text: "java" }
  terms.save_new(edit state, java, "v", "Java", ["JVM", "JDK"])
  expect state.hierarchy.link(java, TermId { text: "backend" })
  expect state.hierarchy.link(TermId { text: "spring" }, java)
  state.groups.insert(("v", "kind"), Group { terms: [java] })
  expect codec.hex(fingerprint(state, java))
    == "0847acfee092d38f10fbd86a7d8e9f2a9085788a43df6f5130a2f1e0ea1c8475"
}
