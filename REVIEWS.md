# Reviews

## 2027-01-07, at 2b40ca8
Two bugs, of which the first misfiles items. No lost write, panic or leak was found.

### What was tried
All of it was on the built server.
- About 41,000 random edits, merges, splits, settlements and undos, with kills between some. Refusals changed nothing, previews agreed with their splits, every immediate undo gave everything back, and the counts from settling added up.
- A stranger and each role on twelve routes, repeats with an `Idempotency-Key` (also across a kill), racing settlements, and a second server on the same data.
- Odd labels in paths, queries and cursors, malformed bodies, and about 45 pairs of phrase and title in several scripts.
- A split of 100,000 items by 200 phrases (10 s), smaller ones in seven other languages, 990 groups of 1,000 terms, and a kill after each of the largest merges and undos.

### Bugs
Below, TERMS is /vocabularies/t/terms.

**1. A split misses a phrase in half-width katakana, and moves an item that two conditions fit.**

    POST TERMS             {"label":"Gear"}
    POST /items            {"title":"ﾃﾞｼﾞﾀﾙｶﾒﾗ 三脚","tags":["t:Gear"]}
    POST /items            {"title":"デジタルカメラ 三脚","tags":["t:Gear"]}
    POST TERMS/Gear/split  {"into":[
      {"label":"Cameras","when":{"any_of":[{"phrase":"ｶﾒﾗ"},{"phrase":"カメラ"}]}},
      {"label":"Tripods","when":{"any_of":[{"phrase":"三脚"}]}}]}

- Right: `moved` 0 and `queued` 2. Both titles say "digital camera, tripod", and each contains a phrase of both conditions, character for character. README.md and NOTES.md say that a phrase is found anywhere in Japanese, even inside a longer word, and SPEC.md moves an item only when exactly one condition fits.
- Seen: `moved` 1 and `queued` 1. The first item was moved to Tripods, with no review. The phrase "USB" is likewise found in "USBカメラ" but not in "USBｶﾒﾗ".

**2. Some labels can't be used in a path (minor).** Send `POST TERMS` with `{"label":"./configure"}`, which gets 201, and then `GET TERMS/.%2Fconfigure`.
- Right: 200. README.md says that a request may name a term by its label, and NOTES.md excepts only the names "." and "..".
- Seen: 400 `odd_path`, as for the labels `../`, `a/../b` and `.\x`. The term's id works, and so does `AC%2FDC`.

### For the owner to decide
The documents give or allow each of these, but they could hurt a user. Mercury is split into Planet and Metal, as in the tickets.
1. **Undoing a merge can take a whole settled queue out of its subject.** Merge Planet into Sun, settle Mercury as Sun, and undo the merge. Mercury and its broader term went from four items to two, and undoing the split too didn't bring them back. Nothing records which items they were.
2. **Settling many as the wrong term can't be taken back by itself.** Undoing the split works, but it also discards every review that was settled by hand.
3. **Items that a group bars from `as` are named one refusal at a time.** If the group or the rival tag came after the split, they still wait as `none_fit`, so no `reason` sets them apart. This is the open question in NOTES.md.
4. **A missed phrase moves an item that should wait,** whenever one other condition fits it. That was seen for "Kepler's" in "Kepler’s law" (a curly apostrophe), "수성" in "수성은", and a word inside a Thai sentence. It was also seen for "istanbul" in "İstanbul", though NOTES.md says "in any case" with no exception for Turkish.
5. **A broader term can find fewer items than a split term beneath it.** After Science was split, with Mercury and Planet placed under Astronomy, that found three of Mercury's four. The same happened after Planet was moved out and Science was merged into another term.
6. **A search by name can change at a split.** In README.md's example, `/items?all_of=topics:Hg` finds two items before and none after, since Quicksilver takes that name. Saved searches are safe, but a bookmarked URL isn't.
7. **A misspelled search parameter is ignored.** `/items?allof=t:Planet` answers 200 with the whole library, though the same slip in a saved search gets 400.
8. **Any reader can keep a term from being deleted,** by saving a search for it, and the curator can't learn whom to ask.
9. **An admin can never be removed,** nor a leaked password changed. Even the first admin gets 403 for demoting another.
10. **Large edits hold up every write.** Moving an empty term beneath 100 groups that each covered 20,000 items took 1.1 s. A preview with 200 `under` tests on a term with 45,000 narrower terms ran for 7 s, and then got 413. README.md mentions only 600.
11. **The history can take gigabytes.** README.md estimates 9 GB for 1,000 of the largest merges. Only twenty merges of that term were tried, after which the server restarted in 2 s and used 117 MB in all.

## 2027-01-07, a second review, at 92715b4
Two more bugs, of which the first can stop a large split or undo in any library that's in use. No panic or leak was found. The code hasn't changed since the review above, so its bugs are still open.

### What was tried
All of it was on the built server, and in places that the review above didn't look.
- Splits, previews and an undo of about 100,000 items while other callers wrote, joined, logged in or read.
- About 2,600 runs of random merges, splits and settlements, which were then undone. Undoing newest first always gave back every term, tag, group and saved search. So did any other order that the server allowed to the end (but see gap 1).
- Data files that were cut short, corrupted, missing, reached through a link, replaced while in use or unable to grow. Data saved by 3be2630, from before the history, was upgraded whole. A journal cut in half lost its later writes, with a line in the log. No other case lost a write and went on serving.
- The largest pages of terms, groups and items, a term in 1,000 groups, and repeats of a preview and of a demoted member's write.
- About 100 more pairs of phrase and title, odd field values and labels, and edits to split terms.

### Bugs
**1. A split or an undo that takes over 10 seconds fails if anyone else writes meanwhile.**

Add 100,000 items tagged Mercury and titled "orbit". With X as "Sao Thủy là hành tinh gần Mặt Trời nhất. ", each has a description of X 36 times, and 20 fields of X twice (trimmed). Then send these, the second a second after the first:

    POST  TERMS/Mercury/split  {"into":[
      {"label":"Planet","when":{"any_of":[{"phrase":"orbit"}]}},
      {"label":"Metal","when":{"any_of":[{"phrase":"metal"}]}}]}
    PATCH /items/:id           {"title":"orbit"}

- Right: 200, with the PATCH answered afterward. README.md and NOTES.md say that a curator's edit has no limit on its time but its request's budget, which is 60 s of CPU, and that other writes wait for it. README.md's own times include a split of 13 s and an undo of 18 s.
- Seen: 503 `unavailable` after 16 to 18 s, three times out of three, and nothing was split. With no PATCH, it got 200 in 16 s. The log says that the change "wasn't saved, because it took more than 10 s and other writers that were waiting went first".
- One `POST /join` by a stranger, in place of the PATCH, also made a split of those items fail. A read didn't. A preview got 200 in spite of the PATCH, so it gives no warning.
- An undo fails too. Split a term into ten, add 100,000 items that have all ten, and undo the split. That got 503 after 14 s with the PATCH, and 200 in 15 s without it.
- Splits that took 7 to 9.5 s got 200 with the PATCH, so a faster machine may need more phrases to show this.

**2. A split term can be given another term's name or id (minor).**

    POST  TERMS             {"label":"Sun"}
    POST  TERMS             {"label":"Gear"}
    POST  /items            {"title":"x","tags":["t:Gear"]}
    POST  TERMS/Gear/split  {"into":[{"label":"G1"},{"label":"G2"}]}
    PATCH TERMS/Gear        {"label":"Sun"}

- Right: 409 `name_taken`, as the same PATCH of G1 gets. NOTES.md says that a name belongs to one term of its vocabulary, and can't be another one's id. It lets other terms take a split term's names, but not the reverse.
- Seen: 200. The vocabulary lists two terms called Sun, and the item's term is one of them, but `/items?all_of=t:Sun` finds nothing. Sun's id was accepted as a synonym too.

### For the owner to decide
The documents allow each of these, or don't say, but they could hurt a user.
1. **Undoing an older change can block a newer one's undo for good.** Split Science into Astronomy and Chemistry, with Mercury beneath Astronomy. Merge Hg into Mercury, and then undo the split. Undoing the merge now gets `changed_since`, which says "Put that right first", but nothing can, since Astronomy's id is gone. Splitting Science again didn't help. Of 1,771 runs that undid changes in a random order, 416 ended with one that couldn't be undone.
2. **An `under` test counts the tag that's being split.** With Mercury beneath Space, `{"under":"t:Space"}` fits every one of Mercury's items. So "Old thermometers", which had no other tag, was moved to Planet with no review. A curator probably means the item's other tags.
3. **A `reason` in the URL settles the whole queue.** `POST TERMS/Mercury/settle?reason=several_fit` with `{"as":"Planet"}` settled two items that no condition fit. This is gap 7 above, but on a write. `/reviews?term=…&reason=…` likewise lists every review, and the queue has no filter by which to see just what a settlement would take.
4. **Merging a new term into its parent widens the searches for the split term.** After Planet was merged into Space, a saved search for Mercury also found an item that was only ever tagged Space.
5. **A new term that keeps the old label hides the old term.** Split Jaguar into Jaguar and Jaguar Cars. For an item that waits, `DELETE /items/:id/tags/t:Jaguar` gets 200 and leaves its tag, which is shown as Jaguar. `POST TERMS/Jaguar/settle` gets `not_split`.
6. **More phrases are missed, each of which moved an item that another condition fit.** They were "orbit" in "Orbit¹" (a footnote), "PC" in "ノートPC2台", "solar-wind" written with a non-breaking hyphen, and a word inside Burmese, which the documents don't list with Thai.
7. **Names that look the same count as different.** "Solar system" with a no-break space, or "Draft" with a zero-width space, makes a second term. A field test misses such a value, though a phrase wouldn't. A stranger can also join as "аnn", with a Cyrillic а, beside "ann", and an admin has only the name to go by when giving a role.
8. **`/healthz` says "ok" while no write can be saved,** as when the data folder was replaced (503) or the journal couldn't grow (507).
