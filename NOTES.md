# Notes

## Open questions
None.

## Rules that must always hold
1. No term is ever its own ancestor.
2. An item counts exactly once under a broader term, however many paths lead there.
3. A split moves an item automatically only when exactly one of the new terms' conditions fits it. Every other item waits for a person.
4. An `under` test never fits an item whose only tag is the term that's being split.
5. Swapping characters that count as the same (see Conditions), in a phrase or in an item's title or description, never changes where a split sends the item.
6. No item has two terms from one group, counting the terms beneath its members.
7. Saved searches keep their meaning. A split changes no search's results, and after a merge, a search for either term finds the items of both.
8. No item loses a tag to a merge, a split or a deletion, and nothing but the history refers to a term that's gone.
9. Just after a PATCH gives a term a new broader term, split or not, the broader term finds every item that the term finds.
10. Only curators change vocabularies, and only contributors and curators change items.
11. Nobody else can read a member's saved searches, and no reply from a preview, the history or an undo shows whether any was touched.
12. Nobody else can delete a member's saved searches while they have a role, and clearing them changes nothing else.
13. An undo changes no tag or saved search except as to its own terms and the one that returns, and never brings back a deleted item or search. Made straight away, it gives back every term, tag, group, review and saved search as it was.
14. A preview changes nothing, and says just what the split would do at that moment.
15. The history never blocks a merge, a split or a deletion.
16. Settling many at once changes no other tag, no other review and no saved search, and the split term finds the same items as before. `settled` and `waiting` add up to the number that waited. If a group bars any of the items, none is settled.
17. A request that's refused changes nothing.

## Other rules
**Terms**
- A name belongs to one term of its vocabulary, and can't be another one's id. Names that only look alike, such as "Kepler's" and "Kepler’s", are different. Links, groups and merges stay within a vocabulary.
- A renamed term keeps its old label as a synonym, unless the same request replaces the synonyms.
- A term can't be deleted while an item, anyone's saved search, a narrower term or a split term refers to it. A deleted term leaves its groups.

**Groups**
- If Draft and Final are a group, no term may lie beneath both. An edit that would break a group is refused, and the reply names the item or the term.
- If exactly one of a split's conditions fits an item, but a group bars the move, the item waits.
- A split term doesn't clash with the terms that it was split into, and naming it in a group adds those too. It can't lie beneath one of them, though, so none that shares a group with it can be merged into its broader term.

**Merges**
- The remaining term takes the other's names, broader and narrower terms, and groups. The old id leads to it too.
- A term may be merged with its parent or its child. If another term lies between the two, the merge is refused as a cycle.
- A saved search for "A but not B" finds nothing once A and B are merged, until that's undone.

**Splits**
- The new terms start with the old one's broader terms and groups. Each of its narrower terms has to be placed beneath at least one of them.
- The old term stays, marked `is_split`, until a curator deletes it. A search for it covers all that it was split into, even after later merges and splits. It can't be given to an item, merged, split again or made a broader term.
- A split term's names still lead to it, except for those that another term takes. A name that only split terms have leads to the newest of them. It may keep the names that it has, in any case, but a PATCH that gives it any other name or id of another term gets `name_taken`.
- A PATCH may give a split term a new broader term only if every term that it was split into, even one that has been split again, is that term or lies beneath it. Otherwise it gets 409 `split_left_behind`, with one of their ids in `details.term`. Any other refusal comes first, even a quota's.
- A split term may be parted from its new terms, by moving those, by a merge or by splitting its broader term. A term above it then finds only those of its items that wait, or whose new term is beneath that one too.
- Items are sorted once. Editing one that waits doesn't sort it again, and removing its old tag takes it off the queue.
- A preview has `moved`, `queued`, `terms` and `waiting`. `terms` has each new term's `label`, `moved` and `sample`, which is the ten oldest items that it would get. `waiting` has the ten oldest that would wait, each as `item` and `reason`. Items are shown as they are now, with their old tag.

**Conditions**
- A new term with no condition fits no item.
- A phrase matches whole words of the title or the description, in any case. Punctuation has to match too, and so does where the spaces are, so ".NET" isn't in "fell. Net income". Each punctuation mark is a word by itself, so "C" is in "C#". Invisible characters, such as soft hyphens, are ignored.
- For phrases alone, a half-width or full-width character is the same as its ordinary form. So are the apostrophes ' ‘ ’, the quotation marks " “ ” and the hyphens U+002D, U+2010 and U+2011. Other characters that look alike differ, such as a dash and a hyphen.
- A field test matches the whole value, in any case.

**Settling many at once**
- With a `reason` (`none_fit`, `several_fit` or `barred_by_group`), it takes only the items that wait for that reason. `waiting` counts those that still wait under the term for any reason. Having none to settle is no error.
- A bad body, including a null `reason`, or an unknown term is refused first. Next come 409 `not_split` and `not_a_choice`, even if nothing waits. Last is 409 `item_breaks_group`, with a barred item's id in `details.item`.
- The history doesn't list it, and the split can still be undone.

**History and undo**
- A change has `id`, `kind` (`merge` or `split`), `at`, `by`, `from` and `into` (labels, as they were then), `items` (how many were tagged `from` itself) and `undone_by`. Its terms are the term that remained, or the split term and its new terms.
- The library keeps its newest 1,000 changes, across all vocabularies, and forgets the oldest sooner only while the kept merges' `items` total over 1,000,000. Changes that were undone count toward both. Deleting a vocabulary deletes its history.
- Any curator may undo any change, and the reply is its entry. An unknown or forgotten change gets 404. Next come 409 `already_undone` and `changed_since`. Last is the usual refusal if the undo would break a group, take a name that's in use, give an item over 100 tags or pass a quota. Its `too_many_tags` names the item.
- `changed_since` has an id in `details.term`. That's one of the change's terms that's gone, has taken part in a later merge or split that isn't undone, or has a different label, synonyms, broader terms, narrower terms or groups than the change left it. Order doesn't matter, but a name's case does. Groups are compared by name, and links by id, so merging away a term's parent changes that term too.
- Undoing a merge gives both terms back their names, ids, links, groups and places among split terms' choices. An item or a saved search's list that had the returning term, and has the remaining one now, gets it back, and keeps the remaining one only if it had both. All others keep the remaining term. That includes an item that was settled as it, even if the split term then stops finding that item.
- Undoing a split puts the old term back in use, with its narrower terms, and its reviews leave the queue. Whatever has one of the new terms gets the old one instead, so a search for "Planet but not Metal" then finds nothing. The new terms' names are freed, and their ids lead to the old term.

**Items and people**
- Any contributor may edit or delete any item. A PATCH keeps what it leaves out, and its `fields` replace all of the old ones. Searches list items oldest first.
- An admin who tries to change an admin's role, even their own, gets 403 `outranked`.
- A curator who tries to delete a term may learn that some saved search names it, but not whose or which.
- Giving someone `no_access` deletes nothing. Clearing their searches frees those terms and their share of the quota, keeps the account, and gets 204 even if there were none. For a member with any other role it gets 409 `member_has_access`.

**Requests**
- Under /vocabularies, /items, /reviews and /searches, a query parameter that the route doesn't take gets 400 `unknown_name`, as an unknown name in a body does. That comes after 401 and 403, and before any refusal of the path's names or the body. It names the first such parameter, even one with no value.
- A request has 120 s, and a join or a login 60 s, including any wait for a curator's edit. A write that's sent during a merge, a split, an undo, a move or settling many at once comes wholly after it. One that runs out of time gets 503 `unavailable`. A preview holds up other writes for about 10 s at most.

**Quotas**
- The library holds 100,000 items, 1,000,000 tags, 50,000 terms, 200,000 links between terms, 1,000 vocabularies, 1,000 groups and 20,000 saved searches. A write past one of those gets 507.
- An item has at most 100 tags and 20 fields, a term 1,000 synonyms, and a member 200 saved searches.
- A request may give a term 100 broader terms, a group 1,000 terms, and each list of a search or a condition 20 entries.
- A request's body has at most 256 KB, or 8 MB to create, edit, merge or split a term, to preview a split, to settle many at once or to define a group. A search whose names don't fit in a URL has to use ids.
- A label, a synonym, a phrase or a field's value has at most 100 characters. A title has at most 500 bytes, and a description 2,000.
