# Notes

## Open questions
- **Does a group also cover the terms beneath its members?** The spec says that an item may take only one term from a group. Here it does cover them: if Draft and Final are a group, an item can't have both "Early draft" and Final, since readers would then find it under both. It follows that no term may lie beneath two members of one group.
- **What if a merge or another edit would leave an item with two terms of a group?** It's refused, and the reply names the item. The alternative is to drop one of the tags, and nothing says which.
- **What if exactly one condition fits an item, but moving it would break a group?** The spec says when a split may move an item, and not that it must. This item is queued for a person.
- **Who may see a saved search?** Only the member who saved it.

## Rules that must always hold
1. No term is ever its own ancestor.
2. An item counts exactly once under a broader term, however many paths lead there.
3. A split moves an item automatically only when exactly one of the new terms' conditions fits it. Every other item waits for a person.
4. No item has two terms from one group.
5. Saved searches keep their meaning. A split changes no search's results, and after a merge, a search for either term finds the items of both.
6. No item loses a tag to a merge, a split or a deletion, and nothing refers to a term that's gone.
7. Only curators change vocabularies, only contributors and curators change items, and my saved searches are mine alone.
