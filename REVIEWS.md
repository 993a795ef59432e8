# Reviews

## 2027-01-07, at 2b40ca8
Two bugs, of which the first misfiles items. No lost write, panic or leak was found.

### What was tried
All of it was on the built server.
- About 41,000 random edits, merges, splits, settlements and undos, with kills between some. Refusals changed nothing, previews agreed with their splits, every immediate undo gave everything back, and the counts from settling added up.
- A stranger and each role on twelve routes, repeats with an `Idempotency-Key` (also across a kill), racing settlements, and a second server on the same data.
- Odd labels in paths, queries and cursors, malformed bodies, and about 45 pairs of phrase and title in several scripts.
- A split of 100,000 items by 200 phrases (10 s), smaller ones in seven other languages, 990 groups of 1,000 terms, and a kill after each of the largest merges and undos.

### Bugs
Below, TERMS is /vocabularies/t/terms.

**1. A split misses a phrase in half-width katakana, and moves an item that two conditions fit.**

    POST TERMS             {"label":"Gear"}
    POST /items            {"title":"ﾃﾞｼﾞﾀﾙｶﾒﾗ 三脚","tags":["t:Gear"]}
    POST /items            {"title":"デジタルカメラ 三脚","tags":["t:Gear"]}
    POST TERMS/Gear/split  {"into":[
      {"label":"Cameras","when":{"any_of":[{"phrase":"ｶﾒﾗ"},{"phrase":"カメラ"}]}},
      {"label":"Tripods","when":{"any_of":[{"phrase":"三脚"}]}}]}

- Right: `moved` 0 and `queued` 2. Both titles say "digital camera, tripod", and each contains a phrase of both conditions, character for character. README.md and NOTES.md say that a phrase is found anywhere in Japanese, even inside a longer word, and SPEC.md moves an item only when exactly one condition fits.
- Seen: `moved` 1 and `queued` 1. The first item was moved to Tripods, with no review. The phrase "USB" is likewise found in "USBカメラ" but not in "USBｶﾒﾗ".

**2. Some labels can't be used in a path (minor).** Send `POST TERMS` with `{"label":"./configure"}`, which gets 201, and then `GET TERMS/.%2Fconfigure`.
- Right: 200. README.md says that a request may name a term by its label, and NOTES.md excepts only the names "." and "..".
- Seen: 400 `odd_path`, as for the labels `../`, `a/../b` and `.\x`. The term's id works, and so does `AC%2FDC`.

### For the owner to decide
The documents give or allow each of these, but they could hurt a user. Mercury is split into Planet and Metal, as in the tickets.
1. **Undoing a merge can take a whole settled queue out of its subject.** Merge Planet into Sun, settle Mercury as Sun, and undo the merge. Mercury and its broader term went from four items to two, and undoing the split too didn't bring them back. Nothing records which items they were.
2. **Settling many as the wrong term can't be taken back by itself.** Undoing the split works, but it also discards every review that was settled by hand.
3. **Items that a group bars from `as` are named one refusal at a time.** If the group or the rival tag came after the split, they still wait as `none_fit`, so no `reason` sets them apart. This is the open question in NOTES.md.
4. **A missed phrase moves an item that should wait,** whenever one other condition fits it. That was seen for "Kepler's" in "Kepler’s law" (a curly apostrophe), "수성" in "수성은", and a word inside a Thai sentence. It was also seen for "istanbul" in "İstanbul", though NOTES.md says "in any case" with no exception for Turkish.
5. **A broader term can find fewer items than a split term beneath it.** After Science was split, with Mercury and Planet placed under Astronomy, that found three of Mercury's four. The same happened after Planet was moved out and Science was merged into another term.
6. **A search by name can change at a split.** In README.md's example, `/items?all_of=topics:Hg` finds two items before and none after, since Quicksilver takes that name. Saved searches are safe, but a bookmarked URL isn't.
7. **A misspelled search parameter is ignored.** `/items?allof=t:Planet` answers 200 with the whole library, though the same slip in a saved search gets 400.
8. **Any reader can keep a term from being deleted,** by saving a search for it, and the curator can't learn whom to ask.
9. **An admin can never be removed,** nor a leaked password changed. Even the first admin gets 403 for demoting another.
10. **Large edits hold up every write.** Moving an empty term beneath 100 groups that each covered 20,000 items took 1.1 s. A preview with 200 `under` tests on a term with 45,000 narrower terms ran for 7 s, and then got 413. README.md mentions only 600.
11. **The history can take gigabytes.** README.md estimates 9 GB for 1,000 of the largest merges. Only twenty merges of that term were tried, after which the server restarted in 2 s and used 117 MB in all.
