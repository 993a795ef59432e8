// Makes the same random edits to the server's State and to the plain model, and compares the two.
import random { Rng }
import server/saved_state { Tx }
import ./groups
import ./hierarchy { TermId }
import ./items
import ./matching
import ./merging
import ./model { Library }
import ./reviews
import ./splitting { ConditionJson, NewPart }
import ./state { Query, SavedSearch, State, Vocabulary }
import ./terms

type Edit = add_term | relink | group | add_item | tag | save_search | merge | split | settle

// Term n is labeled "tn". `item_ids` has the server's id for each of the model's items.
data Both { state: State = State {}, model: Library = Library {}, item_ids: List<Text> = [] }

fn label(term: Int) -> Text { "t{term}" }

fn Both.id(self, term: Int) -> TermId {
  terms.find(@state, "v", label(term)) catch _ {
    panic("the model has a term that the server lacks")
  }
}

fn pick<T: Copy>(edit rng: Rng, choices: [T]) -> T { choices[rng.below(choices.size)] }

// Makes a random edit of this kind in the model, and then in the State, which may refuse it. Sets
// `is_allowed` to false if the edit breaks a rule that the model's library doesn't show.
fn Both.make(edit self, kind: Edit, edit rng: Rng, edit tx: Tx, edit is_allowed: Bool) {
  // Edits favor broader terms and groups' members, which is where the rules meet.
  favored = @model.terms()
    + @model.links.map(link => link.1)
    + @model.groups.flat_map(group => group.keys())
  (a, b, c) =
    (pick(edit rng, favored), pick(edit rng, @model.terms()), pick(edit rng, @model.terms()))
  (a_id, b_id) = (@id(a), @id(b))
  some_terms = copy [b, c][..rng.below(3)]
  match kind {
    :add_term => {
      new = @model.term_count
      @model.term_count += 1
      for parent in some_terms { @model.links.add((new, parent)) }
      _ = terms.add(edit @state, edit tx, "v", terms.NewTerm {
        label: label(new),
        broader: some_terms.map(label),
      })
    }
    :relink => {
      @model.links.retain(link => link.0 != a)
      for parent in some_terms { @model.links.add((a, parent)) }
      terms.change(edit @state, a_id, terms.TermChanges { broader: some_terms.map(label) })
    }
    :group => {
      group = rng.below(2)
      @model.groups[group] = Set.of(
        @model.terms()
          .filter(term => [a, b].any(named => term == named or @model.came_from(term, named)))
      )
      groups.define(edit @state, ("v", "g{group}"), [label(a), label(b)])
    }
    :add_item => {
      title: Text = pick(edit rng, ["red", "blue", "red blue", "green"])
      children = @model.links.keys().filter(link => link.1 == a).map(link => link.0)
      tags = [a] + children.first_items(rng.below(3))
      is_allowed = not tags.any(tag => @model.is_split(tag))
      for tag in tags { @model.tags.add((@model.titles.size, tag)) }
      @model.titles.push(title)
      new = items.NewItem { title, tags: tags.map(tag => "v:{label(tag)}") }
      @item_ids.push(items.add(edit @state, edit tx, new))
    }
    :tag => {
      if @item_ids.is_empty() { return }
      item = rng.below(@item_ids.size)
      is_allowed = not @model.is_split(a)
      @model.tags.add((item, a))
      items.tag(edit @state, @item_ids[item], [a_id])
    }
    :save_search => {
      query = Query { all_of: [a_id], any_of: [], none_of: [b_id] }
      @state.searches.insert((tx.user_id, "{@model.searches.size}"), SavedSearch {
        name: "Mine",
        query,
      })

      @model.searches.push((a, b))
    }
    :merge => {
      is_allowed = a != b and not @model.is_split(a) and not @model.is_split(b)
      if is_allowed { @model.merge(a, b) }
      merging.merge(edit @state, a_id, b_id)
    }
    :split => {
      words: List<Text> = ["red", "blue"]
      var children: List<List<Int>> = [[], []]
      for (child, parent) in @model.links {
        if parent == a {
          for i in pick(edit rng, [[0, 0], [1, 1], [0, 1]]) { children[i].push(child) }
        }
      }

      parts = List.filled_by(2, i => NewPart {
        label: label(@model.term_count + i),
        narrower: children[i].map(label),
        when: ConditionJson { all_of: [:phrase(words[i])] },
      })

      is_allowed = not @model.is_split(a)
      if is_allowed { @model.split(a, words, children) }
      _ = splitting.split(edit @state, edit tx, a_id, parts)
    }
    :settle => {
      (item, term) =
        rng.choice(@model.tags.keys().filter(tag => @model.is_split(tag.1))) else return
      chosen =
        pick(edit rng, @model.terms().filter(each => each == a or @model.came_from(each, term)))
      is_allowed = @model.came_from(chosen, term) and not @model.is_split(chosen)
      @model.tags.swap_remove((item, term))
      @model.tags.add((item, chosen))
      reviews.settle(edit @state, @item_ids[item], @id(term), [@id(chosen)])
    }
  }
}

fn Both.found(self, query: Query) -> List<Int> {
  matching.find(@state, query)
    .map(id => Int(@item_ids.find(id) else panic("an item that nobody added")))
    .sorted()
}

fn Both.found_by(self, term: Int) -> List<Int> {
  @found(Query { all_of: [@id(term)], any_of: [], none_of: [] })
}

fn Both.expect_agreement(self, owner: Str) {
  expect @state.tags.size() == @model.tags.size and @state.terms.size() == @model.terms().size
  for (item, term) in @model.tags {
    expect @state.tags.get((@item_ids[item], @id(term))) is some(tag)
      and (tag.doubt is not none) == @model.is_split(term)
  }

  for term in @model.terms() {
    expect @found_by(term) == @model.found_by(term)
    parents = @model.links.keys().filter(link => link.0 == term).map(link => @id(link.1))
    expect Set.of(@state.hierarchy.broader(@id(term))) == Set.of(parents)
  }

  for i, (wanted, unwanted) in @model.searches {
    excluded = @model.found_by(unwanted)
    expect @state.searches.get((owner, "{i}")) is some(search)
      and @found(search.query) == @model.found_by(wanted).filter(item => not excluded.has(item))
  }
}

// What a reader relies on, said without the model's rules.
fn expect_no_harm(kind: Edit, before: Both, after: Both) {
  for term in before.model.terms() {
    (was, now) = (before.found_by(term), after.found_by(term))
    if kind is :split { expect now == was }
    if kind is :merge { expect was.all(item => now.has(item)) }
  }
}

test "the server agrees with the model, and refuses just what breaks a rule" (seed: u64) {
  var rng = random.new(seed)
  var both = Both {}
  var tx = saved_state.fake_tx("cy", Moment.epoch(), role: 3)
  both.state.vocabularies.insert("v", Vocabulary { description: "" })
  for term in 0..6 {
    _ = terms.add(edit both.state, edit tx, "v", terms.NewTerm { label: label(term) })
  }

  both.model.term_count = 6

  for _ in 0..40 {
    kind = pick(edit rng, Edit.all[..] + [Edit.add_item, :tag, :tag])
    var next = copy both, is_allowed = true, was_refused = false
    next.make(kind, edit rng, edit tx, edit is_allowed) catch _ { was_refused = true }
    expect was_refused == not (is_allowed and next.model.is_legal())
    if was_refused { continue }

    saved_state.run_rules(both.state, next.state, edit tx)
    expect tx.broken_rule is none
    next.expect_agreement(tx.user_id)
    expect_no_harm(kind, both, next)
    both = next
  }
}
