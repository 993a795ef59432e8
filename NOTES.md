# Notes

## Open questions
None.

## Rules that must always hold
1. No term is ever its own ancestor.
2. An item counts exactly once under a broader term, however many paths lead there.
3. A split moves an item automatically only when exactly one of the new terms' conditions fits it. Every other item waits for a person.
4. No item has two terms from one group, counting the terms beneath its members.
5. Saved searches keep their meaning. A split changes no search's results, and after a merge, a search for either term finds the items of both.
6. No item loses a tag to a merge, a split or a deletion, and nothing but the history refers to a term that's gone.
7. Only curators change vocabularies, and only contributors and curators change items.
8. Just after a PATCH gives a term a new broader term, split or not, the broader term finds every item that the term finds.
9. While I have a role, nobody else can delete my saved searches. Nobody else can ever read them.
10. Clearing a member's searches changes nothing else.
11. Undoing a merge or a split straight away gives back every term, tag, group, review and saved search as it was.
12. An undo changes no tag or saved search except as to its own terms and the one that returns, and never brings back a deleted item or search.
13. A preview changes nothing, and says just what the split would do at that moment.
14. No reply from a preview, the history or an undo shows whether any saved search was touched.
15. The history never blocks a merge, a split or a deletion.
16. Settling many at once changes no other tag, no other review and no saved search.
17. A search for the split term finds the same items just after settling many at once as just before.
18. `settled` and `waiting` add up to the number that waited under the term.
19. Swapping characters that count as the same, in a phrase or in an item's title or description, never changes where a split sends the item. README.md lists them.
20. An `under` test never fits an item whose only tag is the term that's being split.
21. A request that's refused changes nothing.
22. Settling many at once is refused whole if a group bars any of the items.

## Other rules
**Terms**
- A name belongs to one term of its vocabulary, and can't be another one's id. Links, groups and merges stay within a vocabulary.
- A renamed term keeps its old label as a synonym, unless the same request replaces the synonyms.
- A term can't be deleted while an item, anyone's saved search, a narrower term or a split term refers to it. A deleted term leaves its groups.

**Groups**
- A group covers the terms beneath its members. If Draft and Final are a group, an item can't have both "Early draft" and Final, and no term may lie beneath both.
- A merge or any other edit that would break a group is refused, and the reply names the item or the term.
- If exactly one of a split's conditions fits an item, but a group bars the move, the item is queued.
- A split term can't lie beneath one of its new terms if they share a group. So its new terms can't then all be merged into its parent.

**Merges**
- The remaining term takes the other's names, broader and narrower terms, and groups. The old id leads to it too.
- A term may be merged with its parent or its child. If another term lies between the two, the merge is refused as a cycle.
- A saved search that told the two terms apart no longer can, so one for "A but not B" finds nothing until the merge is undone.

**Splits**
- The new terms start with the old one's broader terms and groups. Each of its narrower terms has to be placed beneath at least one of them.
- The old term stays, marked `is_split`, until a curator deletes it. It keeps the items that wait for review, and a search for it covers all that it was split into, even after later merges and splits. It can't be given to an item, merged, split again or made a broader term.
- A PATCH may give it a broader term that it isn't directly beneath yet only if every term that it was split into is that term or lies beneath it. That follows later merges and splits, and includes terms that have since been split themselves. Otherwise the PATCH gets `split_left_behind`, unless it has earned any other refusal, even a quota's.
- Splitting a broader term may part a split term from its new terms, since Planet belongs under Astronomy and Metal under Chemistry. The term that the old Mercury is placed beneath then finds only those of its items that wait, or whose new term is placed there too.
- A split term's names still lead to it, except for those that another term takes. A name that only split terms have leads to the newest of them.
- A split term may keep the names that it has, in any case, even those that another term took. A PATCH that gives it any other name or id of another term, split or not, gets `name_taken`. So it can't get back a name that it has dropped while another term has it.
- In a group, a split term doesn't clash with the terms that it was split into. Naming it in a group adds those too.
- A new term with no condition fits no item.
- A phrase matches whole words of the title or the description, in any case. Punctuation has to match too, and so does where the spaces are, so ".NET" isn't in "fell. Net income". Each punctuation mark, and each Chinese or Japanese character, is a word by itself, so "C" is in "C#". Invisible characters, such as soft hyphens, are ignored.
- A phrase is found anywhere in Chinese or Japanese, even inside a longer word. In Thai, Lao, Khmer and Burmese it has to be all that's between two spaces or marks, and in Korean it has to include the word's particle.
- A field test matches the whole value, in any case.
- Items are sorted once. Editing one that waits doesn't sort it again, and removing its old tag takes it off the queue.

**Settling many at once**
- A curator may give one of a split term's choices to all the items that wait under it, or to those that wait for one reason. It's a single write, which the history doesn't list, and the split can still be undone. Having none to settle is no error.
- A bad body, including a null `reason`, or an unknown term is refused first. Next come `not_split` and `not_a_choice`, even if nothing waits. Last is `item_breaks_group`, if a group bars any of the items from the chosen term, and then none is settled.

**History and undo**
- Any curator may undo any change. A change's terms are the term that remained, or the split term and its new terms.
- An undo is refused while one of its terms is gone, has taken part in a later merge or split that isn't undone, or has a different label, synonyms, broader terms, narrower terms or groups than the change left it. Order doesn't matter, but a name's case does. Groups are compared by name, and links by id, so merging away a term's parent changes that term too.
- Undoing a merge gives both terms back their names, ids, links, groups and places among split terms' choices. An item or a saved search's list that had the returning term, and has the remaining one now, gets it back, and keeps the remaining one only if it had both. All others keep the remaining term.
- So an item that was settled as a merge's remaining term keeps it when the merge is undone, even if a search for the split term then stops finding it. If it also had the returning term before the merge, the line above applies, as though it hadn't been settled.
- Undoing a split puts the old term back in use, with its narrower terms, and its reviews leave the queue. Whatever has one of the new terms gets the old one instead, so a search for "Planet but not Metal" then finds nothing. The new terms' names are freed, and their ids lead to the old term.
- An undo that would break a group, take a name that's in use, give an item over 100 tags or pass a quota gets the usual refusal. Its `too_many_tags` names the item.
- The library keeps its newest 1,000 changes, across all vocabularies, and forgets the oldest sooner only while the kept merges' `items` total over 1,000,000. Changes that were undone count toward both. Nothing else limits it, however many links and saved searches its merges rewrote. Deleting a vocabulary deletes its history.
- A preview shows each item as it is now, with its old tag.

**Saved searches**
- They're private. A curator who tries to delete a term may learn that some search names it, but not whose or which.
- Giving someone `no_access` deletes nothing. An admin may then clear all of their searches in one write, which frees their terms and their share of the quota. The reply doesn't tell whether there were any, and the account stays.

**Items and people**
- Any contributor may edit or delete any item. Searches list items oldest first.
- An admin can't change another admin's role, or their own.
- No account is removed, no password changed and no admin demoted.

**Requests**
- `unknown_name` for a query parameter comes after 401 and 403, and before any refusal of the path's names or the body. It names the first such parameter, even one with no value. The routes for accounts and members ignore their queries.

**Quotas**
- The library holds 100,000 items, 1,000,000 tags, 50,000 terms, 200,000 links between terms, 1,000 vocabularies, 1,000 groups and 20,000 saved searches. A write past one of those gets 507.
- An item has at most 100 tags and 20 fields, a term 1,000 synonyms, and a member 200 saved searches.
- A request may give a term 100 broader terms, a group 1,000 terms, and each list of a search or a condition 20 entries.
- A request's body has at most 256 KB, or 8 MB to create, edit, merge or split a term, to preview a split, to settle many at once or to define a group. A search whose names don't fit in a URL has to use ids, and so does a path to a term named "." or "..".
- A label, a synonym, a phrase or a field's value has at most 100 characters. A title has at most 500 bytes, and a description 2,000.
- A request has 120 s, and a join or a login 60 s, including any wait for a curator's edit. A write that's sent during a merge, a split, an undo, a move or settling many at once comes wholly after it. One that runs out of time gets 503 and changes nothing.
