// Makes the same random edits to the server's State and to the plain model, and compares the two.
import random { Rng }
import server/saved_state { Tx }
import ./groups
import ./hierarchy { TermId }
import ./items
import ./matching
import ./merging
import ./model { Library }
import ./reviews
import ./splitting { ConditionJson, NewPart }
import ./state { Name, Query, SavedSearch, State, Vocabulary }
import ./terms

type Edit =
  | add_term
  | relink
  | rename
  | delete_term
  | group
  | add_item
  | delete_item
  | tag
  | untag
  | save_search
  | merge
  | split
  | settle

// `term_ids` and `item_ids` have the server's id for each of the model's numbers.
data Both {
  state: State = State {},
  model: Library = Library {},
  term_ids: List<TermId> = [],
  item_ids: List<Text> = [],
}

fn pick<T: Copy>(edit rng: Rng, choices: [T]) -> T { choices[rng.below(choices.size)] }

// There are few enough names that terms often compete for one.
const all_names: List<Text> = List.filled_by(40, n => "t{n}")

fn random_name(edit rng: Rng) -> Name { pick(edit rng, all_names) }

// How a request names a term: by its label, or by its id if another term has taken that.
fn Both.reference(self, term: Int) -> terms.Reference {
  label = @model.labels[term]
  if @model.named(label) == term { label } else { @term_ids[term].text }
}

// Edits favor broader terms and groups' members, which is where the rules meet.
fn Both.favored_term(self, edit rng: Rng) -> Int {
  favored = @model.links.map(link => link.1) + @model.groups.flat_map(group => group.keys())
  pick(edit rng, @model.terms() + favored)
}

fn Both.add_term(edit self, edit tx: Tx, label: Text, broader: [Int]) {
  new = terms.NewTerm { label, broader: broader.map(term => @reference(term)) }
  _ = @model.add_term(label, broader)
  @term_ids.push(terms.add(edit @state, edit tx, "v", new))
}

// Makes a random edit of this kind in the model, and then in the State, which may refuse it. Sets
// `is_allowed` to false if the edit breaks a rule that the model's library doesn't show.
fn Both.make(edit self, kind: Edit, edit rng: Rng, edit tx: Tx, edit is_allowed: Bool) {
  (a, b, c) =
    (@favored_term(edit rng), pick(edit rng, @model.terms()), pick(edit rng, @model.terms()))
  (a_id, b_id) = (@term_ids[a], @term_ids[b])
  some_terms = copy [b, c][..rng.below(3)]
  match kind {
    :add_term => @add_term(edit tx, random_name(edit rng), some_terms)
    :relink => {
      @model.links.retain(link => link.0 != a)
      for parent in some_terms { @model.links.add((a, parent)) }
      broader = some_terms.map(term => @reference(term))
      terms.change(edit @state, a_id, terms.TermChanges { broader })
    }
    :rename => {
      label = random_name(edit rng)
      synonyms = List.filled_by(rng.below(3), _ => random_name(edit rng))
      keeps_synonyms = rng.below(2) == 0
      @model.rename(a, label, if keeps_synonyms { none } else { synonyms })
      var changes = terms.TermChanges { label }
      if not keeps_synonyms { changes.synonyms = synonyms }
      terms.change(edit @state, a_id, changes)
    }
    :delete_term => {
      @model.delete_term(b)
      terms.remove(edit @state, b_id)
    }
    :group => {
      group = rng.below(2)
      @model.groups[group] = Set.of(
        @model.terms()
          .filter(term => [a, b].any(named => term == named or @model.came_from(term, named)))
      )
      groups.define(edit @state, ("v", "g{group}"), [@reference(a), @reference(b)])
    }
    :add_item => {
      title: Text = pick(edit rng, ["red", "blue", "red blue", "green"])
      children = @model.links.keys().filter(link => link.1 == a).map(link => link.0)
      tags = [a] + children.first_items(rng.below(3))
      is_allowed = not tags.any(tag => @model.is_split(tag))
      for tag in tags { @model.tags.add((@model.titles.size, tag)) }
      @model.titles.push(title)
      new = items.NewItem { title, tags: tags.map(tag => "v:{@reference(tag)}") }
      @item_ids.push(items.add(edit @state, edit tx, new))
    }
    :delete_item => {
      if @item_ids.is_empty() { return }
      item = rng.below(@item_ids.size)
      is_allowed = @model.removed_items.add(item)
      @model.tags.retain(tag => tag.0 != item)
      items.remove(edit @state, @item_ids[item])
    }
    :tag => {
      if @item_ids.is_empty() { return }
      item = rng.below(@item_ids.size)
      is_allowed = not @model.is_split(a)
      @model.tags.add((item, a))
      items.tag(edit @state, @item_ids[item], [a_id])
    }
    :untag => {
      (item, term) = rng.choice(@model.tags.keys()) else return
      @model.tags.swap_remove((item, term))
      items.untag(edit @state, @item_ids[item], @term_ids[term])
    }
    :save_search => {
      query = Query { all_of: [a_id], any_of: [], none_of: [b_id] }
      @state.searches.insert((tx.user_id, "{@model.searches.size}"), SavedSearch {
        name: "Mine",
        query,
      })

      @model.searches.push((a, b))
    }
    :merge => {
      is_allowed = a != b and not @model.is_split(a) and not @model.is_split(b)
      if is_allowed { @model.merge(a, b) }
      merging.merge(edit @state, a_id, b_id)
    }
    :split => {
      words: List<Text> = ["red", "blue"]
      labels =
        words.map(_ => if rng.below(5) == 0 { @model.labels[a] } else { random_name(edit rng) })
      var children: List<List<Int>> = [[], []]
      for (child, parent) in @model.links {
        if parent == a {
          for i in pick(edit rng, [[0, 0], [1, 1], [0, 1]]) { children[i].push(child) }
        }
      }

      parts = List.filled_by(2, i => NewPart {
        label: labels[i],
        narrower: children[i].map(child => @reference(child)),
        when: ConditionJson { all_of: [:phrase(words[i])] },
      })

      is_allowed = not @model.is_split(a)
      if is_allowed { @model.split(a, labels, words, children) }
      @term_ids.extend(splitting.split(edit @state, edit tx, a_id, parts).parts)
    }
    :settle => {
      (item, term) =
        rng.choice(@model.tags.keys().filter(tag => @model.is_split(tag.1))) else return
      chosen =
        pick(edit rng, @model.terms().filter(each => each == a or @model.came_from(each, term)))
      is_allowed = @model.came_from(chosen, term) and not @model.is_split(chosen)
      @model.tags.swap_remove((item, term))
      @model.tags.add((item, chosen))
      reviews.settle(edit @state, @item_ids[item], @term_ids[term], [@term_ids[chosen]])
    }
  }
}

fn Both.found(self, query: Query) -> List<Int> {
  matching.find(@state, query)
    .map(id => Int(@item_ids.find(id) else panic("an item that nobody added")))
    .sorted()
}

fn Both.found_by(self, term: Int) -> List<Int> {
  @found(Query { all_of: [@term_ids[term]], any_of: [], none_of: [] })
}

fn Both.looked_up(self, reference: Str) -> Int? {
  id = terms.find(@state, "v", reference) catch _ { return none }
  Int(@term_ids.find(id) else panic("a term that nobody added"))
}

fn Both.expect_agreement(self, owner: Str) {
  expect @state.tags.size() == @model.tags.size and @state.terms.size() == @model.terms().size
  for (item, term) in @model.tags {
    expect @state.tags.get((@item_ids[item], @term_ids[term])) is some(tag)
      and (tag.doubt is not none) == @model.is_split(term)
  }

  for term in @model.terms() {
    expect @found_by(term) == @model.found_by(term)
    parents = @model.links.keys().filter(link => link.0 == term).map(link => @term_ids[link.1])
    expect Set.of(@state.hierarchy.broader(@term_ids[term])) == Set.of(parents)
    expect terms.get(@state, @term_ids[term]).label == @model.labels[term]
  }

  for name in all_names { expect @looked_up(name) == @model.named(name) }
  for term, id in @term_ids { expect @looked_up(id.text) == @model.heir_of(term) }
  expect @found(Query { all_of: [], any_of: [], none_of: [] }) == @model.items()

  for i, (wanted, unwanted) in @model.searches {
    excluded = @model.found_by(unwanted)
    expect @state.searches.get((owner, "{i}")) is some(search)
      and @found(search.query) == @model.found_by(wanted).filter(item => not excluded.has(item))
  }
}

// What a reader relies on, said without the model's rules.
fn expect_no_harm(kind: Edit, before: Both, after: Both) {
  for term in before.model.terms() {
    heir = after.looked_up(before.term_ids[term].text)
    was = before.found_by(term)
    now = if heir is some(each) { after.found_by(each) } else { [] }
    if kind is :split | :rename | :add_term { expect now == was }
    if kind is :delete_term and heir is not none { expect now == was }
    if kind is :merge { expect was.all(item => now.has(item)) }
  }
}

test "the server agrees with the model, and refuses just what breaks a rule" (seed: u64) {
  var rng = random.new(seed)
  var both = Both {}
  var tx = saved_state.fake_tx("cy", Moment.epoch(), role: 3)
  both.state.vocabularies.insert("v", Vocabulary { description: "" })
  for label in all_names[..6] { both.add_term(edit tx, label, []) }

  for _ in 0..60 {
    kinds = Edit.all[..] + [Edit.add_term, :add_item, :add_item, :tag, :tag]
    kind = if both.model.terms().size < 3 { Edit.add_term } else { pick(edit rng, kinds) }
    var next = copy both, is_allowed = true, was_refused = false
    next.make(kind, edit rng, edit tx, edit is_allowed) catch _ { was_refused = true }
    expect was_refused == not (is_allowed and next.model.is_legal())
    if was_refused { continue }

    saved_state.run_rules(both.state, next.state, edit tx)
    expect tx.broken_rule is none
    next.expect_agreement(tx.user_id)
    expect_no_harm(kind, both, next)
    both = next
  }
}
