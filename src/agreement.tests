// Makes the same random edits to the server's State and to the plain model, and compares the two.
import random { Rng }
import server/members { Member }
import server/saved_state { Tx }
import ./conditions { ConditionJson, FieldJson, TestJson }
import ./groups
import ./hierarchy { TermId }
import ./items
import ./lookups
import ./model { Clue, Content, Library, Part, Past, Wish }
import ./paging { Paging }
import ./restructuring
import ./reviews { Reason }
import ./roles { Role }
import ./saved_searches
import ./searches { Wanted }
import ./splitting { NewPart }
import ./state { Name, Query, SavedSearch, State, Vocabulary }
import ./terms
import ./undoing

type Edit =
  | add_term
  | relink
  | relink_split
  | rename
  | delete_term
  | group
  | add_item
  | delete_item
  | tag
  | untag
  | save_search
  | clear_searches
  | merge
  | split
  | settle
  | settle_many
  | undo

// `term_ids` and `item_ids` have the server's id for each of the model's numbers.
data Both {
  state: State = State {},
  model: Library = Library {},
  term_ids: List<TermId> = [],
  item_ids: List<Text> = [],
  history: List<Past> = [],  // the model's, oldest first
}

fn pick<T: Copy>(edit rng: Rng, choices: [T]) -> T { choices[rng.below(choices.size)] }

// There are few enough names that terms often compete for one.
const all_names: List<Text> = List.filled_by(40, n => "t{n}")

fn random_name(edit rng: Rng) -> Name { pick(edit rng, all_names) }

// How a request names a term: by its label, or by its id if another term has taken that.
fn Both.reference(self, term: Int) -> lookups.Reference {
  label = @model.labels[term]
  if @model.named(label) == term { label } else { @term_ids[term].text }
}

// Edits favor broader terms and groups' members, which is where the rules meet.
fn Both.favored_term(self, edit rng: Rng) -> Int {
  favored = @model.links.map(link => link.1) + @model.groups.flat_map(group => group.keys())
  pick(edit rng, @model.terms() + favored)
}

fn Both.add_term(edit self, edit tx: Tx, label: Text, broader: [Int]) {
  new = terms.NewTerm { label, broader: broader.map(term => @reference(term)) }
  _ = @model.add_term(label, broader)
  @term_ids.push(terms.add(edit @state, edit tx, "v", new))
}

fn Both.relink(edit self, term: Int, parents: [Int], edit is_allowed: Bool) {
  successors = @model.terms().filter(each => @model.came_from(each, term))
  is_allowed = parents.all(parent => {
    @model.links.has((term, parent)) or successors.all(each => @model.is_under(each, parent))
  })

  @model.links.retain(link => link.0 != term)
  for parent in parents { @model.links.add((term, parent)) }
  broader = parents.map(parent => @reference(parent))
  terms.change(edit @state, @term_ids[term], terms.TermChanges { broader })
}

fn Both.relink_split(edit self, edit rng: Rng, edit is_allowed: Bool) {
  // These are over one of its new terms, and so have a chance of being over them all.
  (term, successor) = rng.choice(@model.splits.keys()) else return
  homes = @model.terms().filter(each => @model.is_under(successor, each))
  @relink(term, List.filled_by(1 + rng.below(2), _ => pick(edit rng, homes)), edit is_allowed)
}

fn Both.rename(edit self, edit rng: Rng, term: Int, edit is_allowed: Bool) {
  label = random_name(edit rng)
  var synonyms = List.filled_by(rng.below(3), _ => random_name(edit rng))
  keeps_synonyms = rng.below(2) == 0
  if not keeps_synonyms and rng.below(3) == 0 {
    other = rng.below(@term_ids.size)
    synonyms.push(@term_ids[other].text)
    is_allowed = (@model.heir_of(other) else term) == term
  }

  given = if keeps_synonyms { [label] } else { synonyms + [label] }
  if @model.is_split(term) and given.any(name => @model.is_only_anothers(name, term)) {
    is_allowed = false
  }

  @model.rename(term, label, if keeps_synonyms { none } else { synonyms })
  var changes = terms.TermChanges { label }
  if not keeps_synonyms { changes.synonyms = synonyms }
  terms.change(edit @state, @term_ids[term], changes)
}

fn Both.delete_term(edit self, term: Int) {
  @model.delete_term(term)
  terms.remove(edit @state, @term_ids[term])
}

fn Both.define_group(edit self, edit rng: Rng, candidates: [Int]) {
  group = rng.below(2)
  members = copy candidates[..2 + rng.below(2)]
  @model.groups[group] = Set.of(
    @model.terms()
      .filter(term => members.any(named => term == named or @model.came_from(term, named)))
  )
  groups.define(edit @state, ("v", "g{group}"), members.map(term => @reference(term)))
}

fn random_wish<T>(edit rng: Rng, draw: fn(edit Rng) -> T) -> Wish<T> {
  sizes = [0, 0, 0, 1, 1, 2]
  Wish {
    all_of: List.filled_by(pick(edit rng, sizes), _ => draw(edit rng)),
    any_of: List.filled_by(pick(edit rng, sizes), _ => draw(edit rng)),
    none_of: List.filled_by(pick(edit rng, sizes), _ => draw(edit rng)),
  }
}

const colors: List<Text> = ["red", "blue"]

fn Both.random_clue(self, edit rng: Rng) -> Clue {
  match rng.below(3) {
    0 => :word(pick(edit rng, colors))
    1 => :color(pick(edit rng, colors))
    else => :under(@favored_term(edit rng))
  }
}

fn Both.test_for(self, clue: Clue) -> TestJson {
  match clue {
    :word(word) => :phrase(word)
    :color(color) => :field(FieldJson { name: "color", value: color })
    :under(term) => :under("v:{@reference(term)}")
  }
}

fn Both.add_item(edit self, edit rng: Rng, edit tx: Tx, tags: [Int]) {
  texts: List<Text> = ["red", "blue", "red blue", "green", "reddish"]
  content = Content {
    title: pick(edit rng, texts),
    description: pick(edit rng, texts),
    color: colors.get(rng.below(3)),
  }

  for tag in tags { @model.tags.add((@model.contents.size, tag)) }
  @model.contents.push(content)
  var new = items.NewItem {
    title: content.title,
    description: content.description,
    tags: tags.map(tag => "v:{@reference(tag)}"),
  }

  if content.color is some(color) { new.fields = Map.of_pairs([("color", color)]) }
  @item_ids.push(items.add(edit @state, edit tx, new))
}

// The item has this term, and up to two of its narrower terms.
fn Both.add_item_under(edit self, edit rng: Rng, edit tx: Tx, term: Int, edit is_allowed: Bool) {
  children = @model.links.keys().filter(link => link.1 == term).map(link => link.0)
  tags = [term] + children.first_items(rng.below(3))
  is_allowed = not tags.any(tag => @model.is_split(tag))
  @add_item(edit rng, edit tx, tags)
}

fn Both.delete_item(edit self, edit rng: Rng, edit is_allowed: Bool) {
  if @item_ids.is_empty() { return }
  item = rng.below(@item_ids.size)
  is_allowed = @model.removed_items.add(item)
  @model.tags.retain(tag => tag.0 != item)
  items.remove(edit @state, @item_ids[item])
}

fn Both.tag(edit self, edit rng: Rng, term: Int, edit is_allowed: Bool) {
  if @item_ids.is_empty() { return }
  item = rng.below(@item_ids.size)
  is_allowed = not @model.is_split(term)
  @model.tags.add((item, term))
  items.tag(edit @state, @item_ids[item], [@term_ids[term]])
}

fn Both.untag(edit self, edit rng: Rng) {
  (item, term) = rng.choice(@model.tags.keys()) else return
  @model.tags.swap_remove((item, term))
  items.untag(edit @state, @item_ids[item], @term_ids[term])
}

fn Both.search_key(self, owner: Str, number: Int) -> (Text, Text) {
  (owner, "{@model.cleared_searches + number}")
}

fn Both.save_search(edit self, edit rng: Rng, owner: Str) {
  search = random_wish(edit rng, each => @favored_term(edit each))
  query = searches.query_for(@state, Wanted {
    all_of: search.all_of.map(term => "v:{@reference(term)}"),
    any_of: search.any_of.map(term => "v:{@reference(term)}"),
    none_of: search.none_of.map(term => "v:{@reference(term)}"),
  })

  @state.searches.insert(@search_key(owner, @model.searches.size), SavedSearch {
    name: "Mine",
    query,
  })

  @model.searches.push(search)
}

fn Both.clear_searches(edit self, edit rng: Rng, owner: Str, edit is_allowed: Bool) {
  role = pick(edit rng, Role.all)
  is_allowed = role is :no_access
  @model.cleared_searches += @model.searches.size
  @model.searches.clear()
  saved_searches.clear(edit @state, Member { id: owner, name: "cy", role: role.level })
}

fn Both.merge(edit self, edit tx: Tx, source: Int, target: Int, edit is_allowed: Bool) {
  is_allowed = source != target and not @model.is_split(source) and not @model.is_split(target)
  before = copy self
  if is_allowed { @model.merge(source, target) }
  restructuring.merge_and_record(edit @state, edit tx, "cy", @term_ids[source], @term_ids[target])
  @history.push(Past { source, into: [target], before: before.model, after: @model })
  @expect_undo_restores(before.state, [])
}

// Mostly splits a term that's on an item, and otherwise `fallback`. Each narrower term goes beneath
// one or two of the new terms, and now and then beneath none.
fn Both.split(edit self, edit rng: Rng, edit tx: Tx, fallback: Int, edit is_allowed: Bool) {
  in_use = @model.tags.map(tag => tag.1).filter(term => not @model.is_split(term))
  source = if rng.below(3) == 0 { fallback } else { rng.choice(in_use) else fallback }
  var parts = List.filled_by(pick(edit rng, [2, 2, 3, 4]), _ => Part {
    label: if rng.below(8) == 0 { @model.labels[source] } else { random_name(edit rng) },
    children: [],
    condition: random_wish(edit rng, each => @random_clue(edit each)),
  })

  is_allowed = not @model.is_split(source)
  for (child, _) in @model.links.keys().filter(link => link.1 == source) {
    homes = pick(edit rng, [0, 1, 1, 1, 1, 1, 2, 2])
    if homes == 0 { is_allowed = false }
    for _ in 0..homes { parts[rng.below(parts.size)].children.push(child) }
  }

  new = parts.map(part => NewPart {
    label: part.label,
    narrower: part.children.map(child => @reference(child)),
    when: ConditionJson {
      all_of: part.condition.all_of.map(clue => @test_for(clue)),
      any_of: part.condition.any_of.map(clue => @test_for(clue)),
      none_of: part.condition.none_of.map(clue => @test_for(clue)),
    },
  })

  before = copy self
  moved = @model.split(source, parts)
  outcome = restructuring.split_and_record(edit @state, edit tx, "cy", @term_ids[source], new)
  expect outcome.moved == moved and outcome.queued == @model.tags.count(tag => tag.1 == source)
  @term_ids.extend(outcome.parts)
  into = @model.terms().filter(term => term >= before.model.labels.size)
  @history.push(Past { source, into, before: before.model, after: @model })
  @expect_undo_restores(before.state, outcome.parts)
}

// The chosen term is mostly one that the item's was split into, and now and then `stranger`.
fn Both.settle(edit self, edit rng: Rng, stranger: Int, edit is_allowed: Bool) {
  (item, term) = rng.choice(@model.tags.keys().filter(tag => @model.is_split(tag.1))) else return
  chosen =
    pick(edit rng, @model.terms().filter(each => each == stranger or @model.came_from(each, term)))
  is_allowed = @model.came_from(chosen, term) and not @model.is_split(chosen)
  @model.tags.swap_remove((item, term))
  @model.tags.add((item, chosen))
  reviews.settle(edit @state, @item_ids[item], @term_ids[term], [@term_ids[chosen]])
}

// Mostly settles a term that has a queue, and otherwise `fallback`. The chosen term is mostly one
// that it was split into, and now and then `stranger`.
fn Both.settle_many(edit self, edit rng: Rng, fallback: Int, stranger: Int, edit is_allowed: Bool) {
  queues = @model.tags.map(tag => tag.1).filter(each => @model.is_split(each))
  term = pick(edit rng, queues + [fallback])
  successors = @model.terms().filter(each => @model.came_from(each, term))
  chosen = pick(edit rng, successors + successors + [stranger])
  reason: Reason? = Reason.all.get(rng.below(5))
  is_allowed = @model.came_from(chosen, term) and not @model.is_split(chosen)

  (found, waited) = (@found_by(term), @model.tags.count(tag => tag.1 == term))
  settled = @model.settle_many(term, chosen, reason.map(each => "{each}"))
  tally = reviews.settle_many(
    edit @state,
    @term_ids[term],
    @term_ids[chosen],
    reason,
  ) catch refused {
    expect refused.code
      == if not @model.is_split(term) {
        "not_split"
      } else if not is_allowed {
        "not_a_choice"
      } else {
        "item_breaks_group"
      }

    fail refused
  }

  expect tally.settled == settled and tally.settled + tally.waiting == waited
  expect @found_by(term) == found
}

// Newer changes are likelier, since there has been less time for their terms to change.
fn Both.undo(edit self, edit rng: Rng, edit is_allowed: Bool) {
  if @history.is_empty() { return }
  at = max(rng.below(@history.size), rng.below(@history.size))
  past = @history[at]
  changed = @model.changed_since(past, @history[at + 1..])
  is_allowed = not past.is_undone and changed.is_empty()
  if is_allowed { @model.undo(past) }
  @history[at].is_undone = true

  _ = undoing.undo(edit @state, "cy", "v", @state.changes.all().keys()[at]) catch refused {
    expect (refused.code == "already_undone") == past.is_undone
    expect (refused.code == "changed_since") == not (past.is_undone or changed.is_empty())
    fail refused
  }
}

// Undoing the newest change gives back every row, down to the order of its lists, except that the
// ids in `gone` now lead to a term.
fn Both.expect_undo_restores(self, before: State, gone: [TermId]) {
  var undone = copy @state
  [newest] = undone.changes.all().reversed().limit(1).keys() else panic("a change was just made")
  expect undoing.undo(edit undone, "cy", "v", newest) succeeds

  var rows = undone.terms.all().to_list()
  for edit row in rows { row.1.merged_ids.retain(id => not gone.has(id)) }
  expect rows == before.terms.all().to_list()
  expect undone.hierarchy.all_changed_links(before.hierarchy, (_, _, _) => false)
  expect undone.groups.all().to_list() == before.groups.all().to_list()
  expect undone.items.all().to_list() == before.items.all().to_list()
  expect undone.tags.all().to_list() == before.tags.all().to_list()
  expect undone.searches.all().to_list() == before.searches.all().to_list()
}

// Makes a random edit of this kind in the model, and then in the State, which may refuse it. Sets
// `is_allowed` to false if the edit breaks a rule that the model's library doesn't show.
fn Both.make(edit self, kind: Edit, edit rng: Rng, edit tx: Tx, edit is_allowed: Bool) {
  (a, b, c) =
    (@favored_term(edit rng), pick(edit rng, @model.terms()), pick(edit rng, @model.terms()))
  some_terms = copy [b, c][..rng.below(3)]
  match kind {
    :add_term => @add_term(edit tx, random_name(edit rng), some_terms)
    :relink => @relink(a, some_terms, edit is_allowed)
    :relink_split => @relink_split(edit rng, edit is_allowed)
    :rename => @rename(edit rng, a, edit is_allowed)
    :delete_term => @delete_term(b)
    :group => @define_group(edit rng, [a, b, c])
    :add_item => @add_item_under(edit rng, edit tx, a, edit is_allowed)
    :delete_item => @delete_item(edit rng, edit is_allowed)
    :tag => @tag(edit rng, a, edit is_allowed)
    :untag => @untag(edit rng)
    :save_search => @save_search(edit rng, tx.user_id)
    :clear_searches => @clear_searches(edit rng, tx.user_id, edit is_allowed)
    :merge => @merge(edit tx, a, b, edit is_allowed)
    :split => @split(edit rng, edit tx, a, edit is_allowed)
    :settle => @settle(edit rng, a, edit is_allowed)
    :settle_many => @settle_many(edit rng, b, a, edit is_allowed)
    :undo => @undo(edit rng, edit is_allowed)
  }
}

// Reads a search's results as a reader would, a page at a time.
fn Both.found(self, query: Query) -> List<Int> {
  var ids = List<Text>(), paging = Paging { limit: 3 }
  loop {
    page = searches.results(@state, query, paging) catch _ { panic("a search finds real items") }
    ids.extend(page.results.map(item => item.id))
    paging.from = page.next else {
      expect page.total == ids.size
      break
    }
  }

  ids.map(id => Int(@item_ids.find(id) else panic("an item that nobody added")))
}

fn Both.found_by(self, term: Int) -> List<Int> {
  @found(Query { all_of: [@term_ids[term]], any_of: [], none_of: [] })
}

fn Both.looked_up(self, reference: Str) -> Int? {
  id = lookups.find(@state, "v", reference) catch _ { return none }
  Int(@term_ids.find(id) else panic("a term that nobody added"))
}

fn Both.expect_agreement(self, owner: Str) {
  expect @state.tags.size() == @model.tags.size and @state.terms.size() == @model.terms().size
  for (item, term) in @model.tags {
    expect @state.tags.get((@item_ids[item], @term_ids[term])) is some(tag)
      and (tag.doubt is not none) == @model.is_split(term)
      and (tag.doubt?.fitting else []).all(
        id => @looked_up(id.text) is some(heir) and @model.came_from(heir, term)
      )
  }

  for term in @model.terms() {
    expect @found_by(term) == @model.found_by(term)
    parents = @model.links.keys().filter(link => link.0 == term).map(link => @term_ids[link.1])
    expect Set.of(@state.hierarchy.broader(@term_ids[term])) == Set.of(parents)
    expect terms.get(@state, @term_ids[term]).label == @model.labels[term]
    successors = @model.terms().filter(each => @model.came_from(each, term))
    expect Set.of(@state.successors(@term_ids[term])) == @ids_of(successors)
    for i, group in @model.groups {
      expect groups.with_member(@state, @term_ids[term]).has(("v", "g{i}")) == group.has(term)
    }
  }

  for name in all_names { expect @looked_up(name) == @model.named(name) }
  for term, id in @term_ids {
    expect @looked_up(id.text) == (@model.heir_of(term) else @model.named(id.text))
  }

  expect @found(Query { all_of: [], any_of: [], none_of: [] }) == @model.items()

  expect @state.searches.size() == @model.searches.size
  for i, search in @model.searches {
    query = @saved_query(owner, i)
    expect @found(query) == @model.found(search)
    expect [query.all_of, query.any_of, query.none_of].map(ids => Set.of(ids))
      == [search.all_of, search.any_of, search.none_of].map(named => @ids_of(named))
  }
}

fn Both.ids_of(self, numbers: [Int]) -> Set<TermId> { Set.of(numbers.map(term => @term_ids[term])) }

fn Both.saved_query(self, owner: Str, number: Int) -> Query {
  (@state.searches.get(@search_key(owner, number))
    else panic("only clearing deletes a search")).query
}

// What a reader relies on, said without the model's rules.
fn expect_no_harm(kind: Edit, owner: Str, before: Both, after: Both) {
  for i, search in before.model.searches {
    if kind is :clear_searches { break }
    was = before.found(before.saved_query(owner, i))
    now = after.found(after.saved_query(owner, i))
    if kind is :split | :rename | :add_term | :delete_term { expect now == was }
    if kind is :merge and search.none_of.is_empty() { expect was.all(item => now.has(item)) }
  }

  for term in before.model.terms() {
    heir = after.looked_up(before.term_ids[term].text)
    was = before.found_by(term)
    now = if heir is some(each) { after.found_by(each) } else { [] }
    if kind is :split | :rename | :add_term { expect now == was }
    if kind is :delete_term and heir is not none { expect now == was }
    if kind is :merge { expect was.all(item => now.has(item)) }
  }

  // Readers of a term's new broader term find all that the term does.
  if kind is :relink | :relink_split {
    for (term, parent) in after.model.links.difference(before.model.links) {
      expect after.found_by(term).all(item => after.found_by(parent).has(item))
    }
  }

  // A name that a split term is given leads to it, and led to no other term before.
  for term in before.model.terms().filter(each => after.model.is_split(each)) {
    had = terms.get(before.state, before.term_ids[term]).names()
    for name in terms.get(after.state, after.term_ids[term]).names() {
      if had.has(name) { continue }
      expect after.looked_up(name) == term and (before.looked_up(name) else term) == term
    }
  }

  // Each name that's listed for a term in use leads to that term.
  for term in after.model.terms() {
    row = terms.get(after.state, after.term_ids[term])
    expect row.is_split() or row.names().all(name => after.looked_up(name) == term)
  }
}

// Each of `favored` adds to the chance of that kind of edit.
fn expect_agreement_from(seed: u64, favored: [Edit]) {
  var rng = random.new(seed)
  var both = Both {}
  var tx = saved_state.fake_tx("cy", Moment.epoch(), role: 3)
  both.state.vocabularies.insert("v", Vocabulary { description: "" })
  for label in all_names[..6] { both.add_term(edit tx, label, []) }
  for item in 0..6 { both.add_item(edit rng, edit tx, [item % 3]) }

  for _ in 0..70 {
    kinds = Edit.all[..] + favored
    kind = if both.model.terms().size < 3 { Edit.add_term } else { pick(edit rng, kinds) }
    var next = copy both, is_allowed = true, was_refused = false
    next.make(kind, edit rng, edit tx, edit is_allowed) catch _ { was_refused = true }
    expect was_refused == not (is_allowed and next.model.is_legal())
    if was_refused { continue }

    saved_state.run_rules(both.state, next.state, edit tx)
    expect tx.broken_rule is none
    next.expect_agreement(tx.user_id)
    expect_no_harm(kind, tx.user_id, both, next)
    both = next
  }
}

test "the server agrees with the model, and refuses just what breaks a rule" (seed: u64) {
  expect_agreement_from(seed, [
    :add_term,
    :add_item,
    :add_item,
    :tag,
    :tag,
    :split,
    :merge,
    :undo,
    :undo,
  ])
}

test "the server agrees with the model when changes pile up and are undone" (seed: u64) {
  kinds = [Edit.merge, :merge, :split, :undo, :undo, :undo, :save_search, :tag]
  expect_agreement_from(seed, kinds[..] + kinds[..] + kinds[..])
}

test "the server agrees with the model when queues are settled many at once" (seed: u64) {
  kinds = [
    Edit.split,
    :split,
    :settle_many,
    :settle_many,
    :add_item,
    :add_item,
    :tag,
    :group,
    :relink,
  ]
  expect_agreement_from(seed, kinds[..] + kinds[..] + kinds[..])
}
