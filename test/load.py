#!/usr/bin/env python3
"""Runs the built server on three large libraries, and prints how long each step takes.

- A full library is searched, has every item merged, split, settled and undone, and outlasts a kill.
- A second has the largest changes that can be made, and then more than its history keeps.
- A third has long texts, which are split while someone else writes.

The arguments are the number of items and of terms. slow/full.sh passes the largest allowed.
"""
import http.client
import json
import os
import subprocess
import sys
import threading
import time
from concurrent.futures import ThreadPoolExecutor
from contextlib import contextmanager

ITEMS, TERMS = map(int, sys.argv[1:] or [2_000, 2_000])
TOPICS = "/vocabularies/topics/terms"
CHANGES = "/vocabularies/topics/changes"
IS_FULL = (ITEMS, TERMS) == (100_000, 50_000)
ADMIN = {"name": "root", "password": "a long password"}
TITLES = ["An orbit", "A toxic metal", "The orbit of a metal", "A messenger"]
DESCRIPTION = ("Some words, and ünusual ones. " * 70).encode()[:2_000].decode(errors="ignore")
local, headers = threading.local(), {"content-type": "application/json"}


class Server:
    def __init__(self, folder):
        self.folder = folder
        self.start()

    def start(self):
        env = dict(os.environ, DATA=self.folder, ADMIN_NAME=ADMIN["name"], ADMIN_PASSWORD=ADMIN["password"])
        with open("server.log", "a") as log:
            self.process = subprocess.Popen([env["PROGRAM"]], env=env, stdout=subprocess.PIPE, stderr=log)
        assert self.process.stdout.readline(), "the server didn't start"

    def kill(self):
        self.process.kill()
        self.process.wait()


@contextmanager
def new_library(folder):
    """Runs a server with an empty vocabulary and the admin logged in. It has to stop cleanly."""
    server = Server(folder)
    try:
        vars(local).clear()
        headers.pop("authorization", None)
        headers["authorization"] = "Bearer " + call("POST", "/login", ADMIN)["token"]
        call("POST", "/vocabularies", {"name": "topics"})
        yield server
        server.process.terminate()
        assert server.process.wait() == 0
    finally:
        server.kill()


def call(method, path, body=None, headers=headers, refusal=None):
    if not hasattr(local, "connection"):
        local.connection = http.client.HTTPConnection("127.0.0.1", int(os.environ["PORT"]))
    local.connection.request(method, path, body and json.dumps(body).encode(), headers)
    reply = local.connection.getresponse()
    text = reply.read()
    assert reply.status == refusal if refusal else reply.status < 300, (method, path, reply.status, text)
    return text and json.loads(text)


def timed(name, action, *args):
    vars(local).clear()  # The last connection may have been idle for too long.
    began = time.monotonic()
    result = action(*args)
    print(f"{time.monotonic() - began:6.2f} s  {name}", flush=True)
    return result


def each(action, numbers):
    with ThreadPoolExecutor(16) as pool:
        list(pool.map(action, numbers))


def beside(write, edit, *args):
    """Makes a long edit, with another write sent while it runs. Both have to succeed."""
    with ThreadPoolExecutor(1) as pool:
        other = pool.submit(lambda: (time.sleep(1 if IS_FULL else 0.01), write()))
        result = edit(*args)
        other.result()
    return result


def retitle():
    oldest = call("GET", "/items?limit=1")["results"][0]
    call("PATCH", f"/items/{oldest['id']}", {"title": "orbit"})


def join():
    stranger = {"name": "stranger", "password": "another long password"}
    call("POST", "/join", stranger, {"content-type": "application/json"})


def add_term(label, broader):
    call("POST", TOPICS, {"label": label, "broader": broader})


def add_terms():
    """Twenty broad terms under Everything, and the rest beneath two of those each."""
    for label in ["Everything", "Other", "Planet"]:
        add_term(label, [])
    add_term("Mercury", ["Everything"])
    for i in range(20):
        add_term(f"b{i}", ["Everything"])
    each(lambda i: add_term(f"t{i}", [f"b{i % 20}", f"b{i // 20 % 20}"]), range(TERMS - 34))
    call("PUT", "/vocabularies/topics/groups/kind", {"terms": ["Everything", "Other"]})


def add_item(i):
    tags = ["topics:Mercury"] + [f"topics:t{(i * 9 + k) % (TERMS - 34)}" for k in range(9)]
    call("POST", "/items", {"title": TITLES[i % 4], "description": DESCRIPTION, "tags": tags})


def split(action="split", refusal=None):
    """The most new terms that a split may have, and a full list of tests for each."""
    misses = [{"phrase": f"some words {i}"} for i in range(20)]
    words = ["orbit", "metal"] + [f"word{i}" for i in range(8)]
    into = [{"label": w, "when": {"all_of": [{"phrase": w}], "none_of": misses}} for w in words]
    return call("POST", f"{TOPICS}/Mercury/{action}", {"into": into}, refusal=refusal)


def merge(source, target):
    call("POST", f"{TOPICS}/{source}/merge", {"into": target})


def undo(refusal=None):
    """Undoes the newest change."""
    newest = call("GET", f"{CHANGES}?limit=1")["results"][0]
    return call("POST", f"{CHANGES}/{newest['id']}/undo", refusal=refusal)


def settle(body, refusal=None):
    return call("POST", f"{TOPICS}/Mercury/settle", body, refusal=refusal)


def settle_every_item():
    """New terms with no conditions leave every item waiting. A group then bars some from one."""
    outcome = call("POST", f"{TOPICS}/Mercury/split", {"into": [{"label": "x"}, {"label": "y"}]})
    assert outcome["queued"] == ITEMS
    rivals = "/vocabularies/topics/groups/rivals"
    call("PUT", rivals, {"terms": ["y", "t2"]})
    assert timed("refuse to settle every item", settle, {"as": "y"}, 409)["error"] == "item_breaks_group"
    call("DELETE", rivals)
    assert timed("settle every item", settle, {"as": "x"}) == {"settled": ITEMS, "waiting": 0}
    assert total("/items?all_of=topics:x") == total("/items?all_of=topics:Mercury") == ITEMS
    assert count_reviews() == 0
    undo()


def check_term_quota():
    """Just after the merge, there's room for eleven more terms."""
    for i in range(11):
        add_term(f"filler {i}", [])
    assert split("split-preview", 507) == split("split", 507)
    undo(507)
    for i in range(11):
        call("DELETE", f"{TOPICS}/filler%20{i}")


def move_split_term(parts):
    """Its new terms have to go first. Each gets the most broader terms that a request may give."""
    move = {"broader": [f"b{i}" for i in range(20)] + [f"t{i}" for i in range(80)]}
    for part in parts:
        call("PATCH", f"{TOPICS}/{part['id']}", move)
    timed("move a split term", call, "PATCH", f"{TOPICS}/Mercury", move)
    assert total("/items?all_of=topics:t79") == ITEMS


def clear_searches():
    """A member saves the most searches that they may, with the most terms, and then leaves."""
    leaver = call("POST", "/join", {"name": "ann", "password": "another long password"})
    path, theirs = f"/members/{leaver['id']}", {**headers, "authorization": "Bearer " + leaver["token"]}
    call("PUT", f"{path}/role", {"role": "reader"})
    for i in range(200):
        names = [f"topics:t{(i * 60 + k) % (TERMS - 34)}" for k in range(60)]
        query = {"all_of": names[:20], "any_of": names[20:40], "none_of": names[40:]}
        call("POST", "/searches", {"name": "Mine", "query": query}, theirs)
    call("PUT", f"{path}/role", {"role": "no_access"})
    timed("clear a leaver's searches", call, "DELETE", f"{path}/searches")
    call("PUT", f"{path}/role", {"role": "reader"})
    assert call("GET", "/searches", headers=theirs)["results"] == []


def save_searches(member, names):
    """The most that one member may save, each with the longest name and full lists."""
    joined = call("POST", "/join", {"name": f"reader{member}", "password": "another long password"})
    call("PUT", f"/members/{joined['id']}/role", {"role": "reader"})
    theirs = {**headers, "authorization": "Bearer " + joined["token"]}
    search = {"name": "🙂" * 100, "query": {"all_of": names, "any_of": names, "none_of": names}}
    each(lambda _: call("POST", "/searches", search, theirs), range(200))


def make_largest_changes():
    """In an empty library, a split's terms get every tag, saved search and narrower term."""
    for label in ["Mercury"] + [f"m{i}" for i in range(12)] + [f"s{i}" for i in range(10)]:
        add_term(label, [])
    parts = [part["id"] for part in split()["terms"]]
    each(lambda _: call("POST", "/items", {"title": "Item", "tags": parts}), range(ITEMS))
    others = [f"topics:s{i}" for i in range(10)]
    for member in range(ITEMS // 1_000):
        save_searches(member, parts + others)
    timed("undo a split whose terms have every tag and search", beside, retitle, undo)
    assert total("/items?all_of=topics:Mercury") == ITEMS
    assert {tuple(tag["label"] for tag in item["tags"]) for item in every("/items")} == {("Mercury",)}

    each(lambda i: add_term(f"t{i}", ["Mercury"]), range(TERMS - 23))
    timed("merge a term on every item and search, with every narrower term", merge, "Mercury", "m0")
    timed("undo that", undo)
    for i in range(12):
        merge("Mercury", f"m{i}")
    kept = timed("list the changes", call, "GET", CHANGES)["results"]
    assert len(kept) == (10 if IS_FULL else 14), len(kept)


def overflow_history():
    """A thousand changes push out all that came before them, even if they're undone."""
    earlier = call("GET", CHANGES)["results"][0]["id"]
    add_term("a", [])
    add_term("b", [])
    for _ in range(999):
        merge("a", "b")
        undo()
    call("POST", f"{CHANGES}/{earlier}/undo")
    merge("a", "b")
    call("POST", f"{CHANGES}/{earlier}/undo", refusal=404)


def split_long_texts():
    """At full size, each split takes longer than the store lets a change keep another waiting."""
    words = "Sao Thủy là hành tinh gần Mặt Trời nhất. "
    fields = {f"f{i}": (words * 2).strip() for i in range(20)}
    item = {"title": "orbit", "description": words * 36, "fields": fields, "tags": ["topics:Mercury"]}
    add_term("Mercury", [])
    each(lambda _: call("POST", "/items", item), range(ITEMS))
    parts = [("Planet", "orbit"), ("Metal", "metal")]
    body = {"into": [{"label": label, "when": {"any_of": [{"phrase": word}]}} for label, word in parts]}
    for write in [retitle, join]:
        name = f"split long texts, and {write.__name__}"
        assert timed(name, beside, write, call, "POST", f"{TOPICS}/Mercury/split", body)["moved"] == ITEMS
        undo()


def every(path):
    cursor = ""
    while cursor is not None:
        page = call("GET", f"{path}?limit=200&from={cursor}")
        yield from page["results"]
        cursor = page["next"]


def count_reviews():
    return sum(1 for _ in every("/reviews"))


def total(path):
    return call("GET", path)["total"]


def search_and_list():
    assert timed("search by a narrow term", total, "/items?all_of=topics:t1") > 0
    assert timed("search by the top term", total, "/items?all_of=topics:Everything") == ITEMS
    timed("search by 20 broad terms", total, "/items?" + "&".join(f"all_of=topics:b{i}" for i in range(20)))
    assert timed("count", call, "GET", f"{TOPICS}/Everything")["item_count"] == ITEMS
    timed("list terms", call, "GET", f"{TOPICS}?limit=200")


def move_and_merge():
    """Leaves Mercury merged into Planet."""
    timed("move a term", call, "PATCH", f"{TOPICS}/t1", {"broader": ["b2"]})
    timed("define a group", call, "PUT", "/vocabularies/topics/groups/kind", {"terms": ["Everything", "Other"]})
    timed("merge a term on every item", merge, "Mercury", "Planet")
    if IS_FULL:
        check_term_quota()
    assert timed("undo the merge", undo)["items"] == ITEMS
    assert total("/items?all_of=topics:Planet") == 0
    merge("Mercury", "Planet")


def split_and_settle():
    """Leaves a quarter of the items with "orbit", half with "metal", and the rest waiting."""
    preview = timed("preview a split", split, "split-preview")
    assert preview["moved"] == preview["queued"] == ITEMS // 2, preview
    split()
    timed("undo a split", undo)
    assert count_reviews() == 0
    settle_every_item()
    outcome = timed("split a term on every item", split)
    assert outcome["moved"] == outcome["queued"] == ITEMS // 2, outcome
    assert timed("page through the reviews", count_reviews) == ITEMS // 2
    move_split_term(outcome["terms"])
    tally = timed("settle half of the queue", settle, {"as": "metal", "reason": "none_fit"})
    assert tally["settled"] == tally["waiting"] == ITEMS // 4, tally


def run_full_library():
    with new_library("data") as server:
        timed("add the terms", add_terms)
        timed("add the items", each, add_item, range(ITEMS))
        saved = call("POST", "/searches", {"name": "Mine", "query": {"all_of": ["topics:Mercury"]}})
        search_and_list()
        move_and_merge()
        split_and_settle()
        clear_searches()

        server.kill()
        timed("start again", server.start)
        assert total(f"/searches/{saved['id']}/items") == ITEMS
        assert total("/items?all_of=topics:orbit") == count_reviews() == ITEMS // 4
        assert total("/items?all_of=topics:metal") == ITEMS // 2


def run_largest_changes():
    with new_library("second"):
        make_largest_changes()
        timed("overflow the history", overflow_history)


def run_long_texts():
    with new_library("third"):
        split_long_texts()


run_full_library()
run_largest_changes()
run_long_texts()
