// Helpers for the tests that run the real server, on a simulated network, disk and clock.
import json
import server/scenarios { Reply, TestClient, anonymous, as_user }
import ./main

pub fn with_server(scene: fn()) {
  scenarios.run(main.main, settings: ["ADMIN_NAME=root", "ADMIN_PASSWORD=root password"], scene)
}

pub fn log_in(name: Str) -> TestClient {
  as_user(name)
    .with_login(anonymous().post("/login", "name={name}&password={name}+password", :form))
}

pub fn member_path(admin: TestClient, name: Text) -> Text {
  everyone = admin.get("/members")
  at = column(everyone, "results", "name").find(name) else panic("they have joined")
  "/members/{everyone.text_at("results.{at}.id")}"
}

pub fn set_role(admin: TestClient, path: Str, role: Str) {
  expect admin.put("{path}/role", "\{\"role\":\"{role}\"}").status() == 204
}

// Someone who has joined, and whom the admin has given this role.
pub fn member(name: Str, role: Str) -> TestClient {
  joined = anonymous().post("/join", "name={name}&password={name}+password", :form)
  set_role(log_in("root"), "/members/{joined.text_at("id")}", role)
  as_user(name).with_login(joined)
}

pub const topics = "/vocabularies/topics/terms"
pub const changes = "/vocabularies/topics/changes"

pub fn add_term(curator: TestClient, label: Str, broader: [Text] = []) {
  body = json.object().put("label", label).put("broader", broader).finish()
  expect curator.post(topics, body).status() == 201
}

// Runs a scene as the curator cy, with an empty vocabulary.
pub fn with_vocabulary(scene: fn(TestClient)) {
  with_server(() => {
    curator = member("cy", "curator")
    expect curator.post("/vocabularies", `{"name":"topics"}`).status() == 201
    scene(curator)
  })
}

// Runs a scene in which Tomato has two paths to Food.
pub fn with_topics(scene: fn(TestClient)) {
  with_vocabulary(curator => {
    add_term(curator, "Food")
    for kind in ["Fruit", "Vegetable"] { add_term(curator, kind, ["Food"]) }
    tomato = `{"label":"Tomato","synonyms":["Love apple"],"broader":["Fruit","Vegetable"]}`
    expect curator.post(topics, tomato).status() == 201
    scene(curator)
  })
}

// One field of each record in a reply's list.
pub fn column(reply: Reply, list: Str, field: Str) -> List<Text> {
  List.filled_by(reply.int_at("{list}.size"), i => reply.text_at("{list}.{i}.{field}"))
}

pub fn labels(reply: Reply, list: Str) -> List<Text> { column(reply, list, "label") }

// Returns the new item's path.
pub fn add_item(contributor: TestClient, title: Str, tags: [Text]) -> Text {
  reply = contributor.post("/items", json.object().put("title", title).put("tags", tags).finish())
  expect reply.status() == 201
  "/items/{reply.text_at("id")}"
}

pub fn add_group(curator: TestClient, name: Str, terms: [Text]) {
  body = json.object().put("terms", terms).finish()
  expect curator.put("/vocabularies/topics/groups/{name}", body).status() == 200
}

pub fn titles(reader: TestClient, path: Str) -> List<Text> {
  column(reader.get(path), "results", "title")
}

// Returns the saved search's path.
pub fn save_search(reader: TestClient, query: Str) -> Text {
  reply = reader.post("/searches", "\{\"name\":\"Mine\",\"query\":{query}}")
  expect reply.status() == 201
  "/searches/{reply.text_at("id")}"
}

pub fn merge_into(curator: TestClient, source: Str, target: Str) -> Reply {
  curator.post("{topics}/{source}/merge", "\{\"into\":\"{target}\"}")
}

// The condition that fits the items which have any of these phrases.
pub fn mentions(phrases: [Text]) -> Text {
  tests = phrases.map(phrase => json.object().put("phrase", phrase).finish())
  "\{\"any_of\":[{tests.join(",")}]}"
}

// One of a split's new terms. What isn't given is left out, so the server's defaults are tested.
pub fn new_term(label: Str, when: Str = "", narrower: [Text] = [], synonyms: [Text] = []) -> Text {
  var members: List<Text> = ["\"label\":{json.quote(label)}"]
  if when != "" { members.push("\"when\":{when}") }
  if not narrower.is_empty() { members.push("\"narrower\":{json.encode(narrower)}") }
  if not synonyms.is_empty() { members.push("\"synonyms\":{json.encode(synonyms)}") }
  "\{{members.join(",")}}"
}

pub fn split_body(into: [Text]) -> Text { "\{\"into\":[{into.join(",")}]}" }

pub fn split_term(curator: TestClient, term: Str, into: [Text]) -> Reply {
  curator.post("{topics}/{term}/split", split_body(into))
}

pub fn preview_split(curator: TestClient, term: Str, into: [Text]) -> Reply {
  curator.post("{topics}/{term}/split-preview", split_body(into))
}

// Splits Tomato into Cherry and Plum, by whether an item mentions those words.
pub fn split_tomato(curator: TestClient) -> Reply {
  into = [new_term("Cherry", mentions(["cherry"])), new_term("Plum", mentions(["plum"]))]
  split_term(curator, "Tomato", into)
}

pub fn item_count(reader: TestClient, term: Str) -> Int {
  reader.get("{topics}/{term}").int_at("item_count")
}

pub fn move_term(curator: TestClient, term: Str, broader: [Text]) -> Reply {
  curator.patch("{topics}/{term}", json.object().put("broader", broader).finish())
}

// Adds Science, Mercury beneath it, and an item tagged Mercury for each title.
pub fn add_mercury(curator: TestClient, item_titles: [Text]) {
  add_term(curator, "Science")
  add_term(curator, "Mercury", ["Science"])
  for title in item_titles { _ = add_item(curator, title, ["topics:Mercury"]) }
}

// Runs a scene with Gear and Science, and Mercury and Sun beneath Science. These items have
// Mercury.
pub fn with_science(item_titles: [Text], scene: fn(TestClient)) {
  with_vocabulary(curator => {
    add_term(curator, "Gear")
    add_mercury(curator, item_titles)
    add_term(curator, "Sun", ["Science"])
    scene(curator)
  })
}

pub const planet_or_metal: List<Text> = [
  new_term("Planet", mentions(["orbit"])),
  new_term("Metal", mentions(["metal"])),
]

pub fn split_mercury(curator: TestClient) -> Reply {
  split_term(curator, "Mercury", planet_or_metal)
}

// Runs a scene in which the readers Ann and Bob have each saved a search for Mercury. It has since
// been split, so "orbit" is tagged Planet, "metal" is tagged Metal, and "other" waits. Nature is a
// spare term.
pub fn with_split_mercury(scene: fn(TestClient)) {
  with_vocabulary(curator => {
    add_mercury(curator, ["orbit", "metal", "other"])
    add_term(curator, "Nature")
    for name in ["ann", "bob"] {
      _ = save_search(member(name, "reader"), `{"all_of":["topics:Mercury"]}`)
    }

    outcome = split_mercury(curator)
    expect outcome.int_at("moved") == 2 and outcome.int_at("queued") == 1
    scene(curator)
  })
}

// One field of each review that waits.
pub fn queue(contributor: TestClient, field: Str = "item.title") -> List<Text> {
  column(contributor.get("/reviews"), "results", field)
}

// Settles the one review that the split of Mercury left.
pub fn settle_as_metal(contributor: TestClient) {
  item = queue(contributor, "item.id")[0]
  path = "/items/{item}/reviews/topics:Mercury"
  expect contributor.post(path, `{"terms":["topics:Metal"]}`).status() == 200
}

// Runs a scene in which Java (or JDK) is beneath Backend and above Spring, and JavaScript is
// beneath Frontend and above React. Item "a" has Java, "b" JavaScript, "c" both and "d" Spring, and
// four more have Mercury. The reader Ann has saved a search for Java but not JavaScript.
pub fn with_languages(scene: fn(TestClient)) {
  with_vocabulary(curator => {
    for label in ["Backend", "Frontend"] { add_term(curator, label) }
    java = `{"label":"Java","synonyms":["JDK"],"broader":["Backend"]}`
    expect curator.post(topics, java).status() == 201
    for (label, parent) in [
      ("Spring", "Java"),
      ("JavaScript", "Frontend"),
      ("React", "JavaScript"),
    ] {
      add_term(curator, label, [parent])
    }

    _ = add_item(curator, "a", ["topics:Java"])
    _ = add_item(curator, "b", ["topics:JavaScript"])
    _ = add_item(curator, "c", ["topics:Java", "topics:JavaScript"])
    _ = add_item(curator, "d", ["topics:Spring"])
    add_mercury(curator, ["orbit", "metal", "orbit metal", "other"])

    query = `{"all_of":["topics:Java"],"none_of":["topics:JavaScript"]}`
    _ = save_search(member("ann", "reader"), query)
    scene(curator)
  })
}

// All that Ann and a curator can read of the terms, groups, items, reviews and her searches.
pub fn snapshot(curator: TestClient) -> List<Text> {
  [topics, "/vocabularies/topics/groups", "/items", "/reviews"].map(path => curator.get(path).body)
    + [log_in("ann").get("/searches").body]
}

// Posts a request, and checks that it gets this status and error, and changes nothing.
pub fn expect_refusal(
  curator: TestClient,
  path: Str,
  body: Str,
  status: Int,
  problem: Str,
) -> Reply {
  before = snapshot(curator) + [curator.get(changes).body]
  refused = curator.post(path, body)
  expect refused.status() == status and refused.text_at("error") == problem
  expect snapshot(curator) + [curator.get(changes).body] == before
  refused
}

// The path that undoes the newest change.
pub fn undo_path(curator: TestClient) -> Text {
  "{changes}/{curator.get(changes).text_at("results.0.id")}/undo"
}

pub fn expect_undone(curator: TestClient, path: Str) {
  expect curator.post(path, "").status() == 200
}

pub fn id_of(reader: TestClient, term: Str) -> Text { reader.get("{topics}/{term}").text_at("id") }

pub fn item_path(curator: TestClient, title: Text) -> Text {
  all = curator.get("/items")
  at = column(all, "results", "title").find(title) else panic("the scene has that item")
  "/items/{all.text_at("results.{at}.id")}"
}

pub fn tags_of(curator: TestClient, title: Text) -> List<Text> {
  labels(curator.get(item_path(curator, title)), "tags")
}

// The path of this member's oldest saved search.
pub fn first_search(name: Str) -> Text {
  "/searches/{log_in(name).get("/searches").text_at("results.0.id")}"
}

pub fn first_search_finds(name: Str) -> List<Text> {
  titles(log_in(name), "{first_search(name)}/items")
}
