// A slow, plain library, written from SPEC.md and NOTES.md. It calls none of the server's code.
// Terms and items are numbered in the order that they were made. An edit here is never refused:
// the server should refuse just those that leave a library that isn't `is_legal`.
pub data Library {
  labels: List<Text> = [],          // of every term that there has been
  names: Set<(Int, Text)> = Set(),  // term, its label or a synonym
  removed: Set<Int> = Set(),
  merges: Set<(Int, Int)> = Set(),  // the term that went, the one that stayed
  links: Set<(Int, Int)> = Set(),   // narrower, broader
  splits: Set<(Int, Int)> = Set(),  // old term, new term
  groups: List<Set<Int>> = [Set(), Set()],
  contents: List<Content> = [],  // of every item that there has been
  removed_items: Set<Int> = Set(),
  tags: Set<(Int, Int)> = Set(),           // item, term
  reasons: Map<(Int, Int), Text> = Map(),  // why the latest split of a term left each such tag
  searches: List<Wish<Int>> = [],
  cleared_searches: Int = 0,  // how many came before those
}

// A merge or a split, with the whole library on either side of it.
pub data Past {
  source: Int,
  into: List<Int>,
  before: Library,
  after: Library,
  is_undone: Bool = false,
}

pub fn Past.is_merge(self) -> Bool { @into.size == 1 }

pub fn Past.terms(self) -> List<Int> {
  if @is_merge() { @into } else { [@source] + @into }
}

pub data Content { title: Text, description: Text, color: Text? }

// A search is a Wish about terms, and a split's condition is one about Clues.
pub data Wish<T> { all_of: List<T>, any_of: List<T>, none_of: List<T> }
pub type Clue = word(Text) | color(Text) | under(Int)

fn Wish.is_met(self, holds: fn(T) -> Bool) -> Bool {
  @all_of.count(holds) == @all_of.size
    and @any_of.count(holds) >= min(@any_of.size, 1)
    and @none_of.count(holds) == 0
}

pub data Part { label: Text, children: List<Int>, condition: Wish<Clue> }

// Whether one or more of these pairs lead from one number to the other.
fn leads(pairs: Set<(Int, Int)>, from: Int, to: Int) -> Bool {
  var reached = Set<Int>(), size = -1
  while reached.size > size {
    size = reached.size
    for (a, b) in pairs {
      if a == from or reached.has(a) { reached.add(b) }
    }
  }

  reached.has(to)
}

pub fn Library.terms(self) -> List<Int> {
  List.filled_by(@labels.size, term => Int(term)).filter(term => not @removed.has(term))
}

pub fn Library.items(self) -> List<Int> {
  List.filled_by(@contents.size, item => Int(item)).filter(item => not @removed_items.has(item))
}

// A split term has a name only if no other term does, and then the newest has it.
pub fn Library.named(self, name: Str) -> Int? {
  holders = @names.keys().filter(pair => pair.1 == name).map(pair => pair.0)
  holders.filter(term => not @is_split(term)).max() else holders.max()
}

// Whether some term has this name, and `term` doesn't.
pub fn Library.is_only_anothers(self, name: Text, term: Int) -> Bool {
  @names.any(pair => pair.1 == name) and not @names.has((term, name))
}

// The term that this one's id leads to, after any merges.
pub fn Library.heir_of(self, term: Int) -> Int? {
  @terms().filter(each => each == term or leads(@merges, term, each)).max()
}

pub fn Library.is_split(self, term: Int) -> Bool { @splits.any(pair => pair.0 == term) }

pub fn Library.came_from(self, term: Int, origin: Int) -> Bool { leads(@splits, origin, term) }

pub fn Library.is_under(self, low: Int, high: Int) -> Bool {
  low == high or leads(@links, low, high)
}

fn Library.has_under(self, item: Int, term: Int) -> Bool {
  @tags.any(((tagged, tag)) => tagged == item and @is_under(tag, term))
}

// The items that a search for this term finds.
pub fn Library.found_by(self, term: Int) -> List<Int> {
  senses = @terms().filter(sense => sense == term or @came_from(sense, term))
  @items().filter(item => senses.any(sense => @has_under(item, sense)))
}

pub fn Library.found(self, search: Wish<Int>) -> List<Int> {
  @items().filter(item => search.is_met(term => @found_by(term).has(item)))
}

// The item's tag for `source` is what's in doubt, so it's no clue.
fn Library.fits(self, item: Int, source: Int, condition: Wish<Clue>) -> Bool {
  Content { title, description, color } = @contents[item]
  var without = copy self
  without.tags.swap_remove((item, source))
  clues = condition.all_of + condition.any_of + condition.none_of
  not clues.is_empty() and condition.is_met(clue => match clue {
    :word(word) => title.words().has(word) or description.words().has(word)
    :color(wanted) => color == wanted
    :under(term) => without.found_by(term).has(item)
  })
}

fn Library.breaks_group(self, item: Int) -> Bool {
  @groups.any(group => {
    taken = group.keys().filter(member => @has_under(item, member))
    taken.any(a => taken.any(b => a != b and not @came_from(a, b) and not @came_from(b, a)))
  })
}

pub fn Library.is_legal(self) -> Bool {
  for term in @terms() {
    if leads(@links, term, term) { return false }
    if @groups.any(group => group.count(member => @is_under(term, member)) > 1) { return false }
  }

  in_use = @names.keys().filter(pair => not @is_split(pair.0)).map(pair => pair.1)
  referred_to = @tags.map(tag => tag.1)
    + @links.map(link => link.1)
    + @splits.map(pair => pair.1)
    + @searches.flat_map(search => search.all_of + search.any_of + search.none_of)
  Set.of(in_use).size == in_use.size
    and not referred_to.any(term => @removed.has(term))
    and not @tags.any(tag => @removed_items.has(tag.0))
    and not @items().any(item => @breaks_group(item))
    and not @links.any(link => @is_split(link.1))
}

pub fn Library.add_term(edit self, label: Text, broader: [Int]) -> Int {
  term = @labels.size
  @labels.push(label)
  @names.add((term, label))
  for parent in broader { @links.add((term, parent)) }
  term
}

pub fn Library.rename(edit self, term: Int, label: Text, synonyms: List<Text>?) {
  if synonyms is some(names) {
    @names.retain(pair => pair.0 != term)
    for name in names { @names.add((term, name)) }
  }

  @labels[term] = label
  @names.add((term, label))
}

pub fn Library.delete_term(edit self, term: Int) {
  @removed.add(term)
  @names.retain(pair => pair.0 != term)
  @links.retain(link => link.0 != term)
  @splits.retain(pair => pair.0 != term)
  for edit group in @groups { group.swap_remove(term) }
}

fn renamed(term: Int, source: Int, target: Int) -> Int {
  if term == source { target } else { term }
}

pub fn Library.merge(edit self, source: Int, target: Int) {
  @removed.add(source)
  @merges.add((source, target))
  @names = Set.of(@names.map(((term, name)) => (renamed(term, source, target), name)))
  @links = Set.of(@links.map(((a, b)) => (renamed(a, source, target), renamed(b, source, target))))
  @links.swap_remove((target, target))
  @splits = Set.of(@splits.map(((a, b)) => (a, renamed(b, source, target))))
  @groups = @groups.map(group => Set.of(group.map(member => renamed(member, source, target))))
  @replace_in_uses(source, target)
}

fn Library.replace_in_uses(edit self, source: Int, target: Int) {
  @tags = Set.of(@tags.map(((item, tag)) => (item, renamed(tag, source, target))))
  @searches = @searches.map(search => Wish {
    all_of: search.all_of.map(term => renamed(term, source, target)),
    any_of: search.any_of.map(term => renamed(term, source, target)),
    none_of: search.none_of.map(term => renamed(term, source, target)),
  })
}

// Returns the number of items that it moved.
pub fn Library.split(edit self, source: Int, parts: [Part]) -> Int {
  before = copy self
  parents = @links.keys().filter(link => link.0 == source).map(link => link.1)
  @links.retain(link => link.1 != source)
  var new_terms = List<(Int, Wish<Clue>)>()
  for part in parts {
    term = @add_term(part.label, parents)
    new_terms.push((term, part.condition))
    @splits.add((source, term))
    for child in part.children { @links.add((child, term)) }
    for edit group in @groups {
      if group.has(source) { group.add(term) }
    }
  }

  var moved_count = 0
  for item in @items().filter(item => before.tags.has((item, source))) {
    fitting = new_terms.filter(((_, condition)) => before.fits(item, source, condition))
    [(term, _)] = fitting else {
      @reasons[(item, source)] = if fitting.is_empty() { "none_fit" } else { "several_fit" }
      continue
    }

    var moved = copy self
    moved.tags.swap_remove((item, source))
    moved.tags.add((item, term))
    if moved.breaks_group(item) {
      @reasons[(item, source)] = "barred_by_group"
      continue
    }

    self = moved
    moved_count += 1
  }

  moved_count
}

// Returns the number of items that it settled.
pub fn Library.settle_many(edit self, term: Int, chosen: Int, reason: Text?) -> Int {
  settled = @items().filter(item => {
    @tags.has((item, term)) and (reason is none or @reasons.get((item, term)) == reason)
  })

  for item in settled {
    @tags.swap_remove((item, term))
    @tags.add((item, chosen))
  }

  settled.size
}

fn Library.has_same_term(self, other: Library, term: Int) -> Bool {
  not @removed.has(term)
    and @labels[term] == other.labels[term]
    and Set.of(@names.keys().filter(pair => pair.0 == term))
      == Set.of(other.names.keys().filter(pair => pair.0 == term))
    and Set.of(@links.keys().filter(link => link.0 == term or link.1 == term))
      == Set.of(other.links.keys().filter(link => link.0 == term or link.1 == term))
    and @groups.map(group => group.has(term)) == other.groups.map(group => group.has(term))
}

// The terms that stand in the way of undoing `past`.
pub fn Library.changed_since(self, past: Past, later: [Past]) -> List<Int> {
  past.terms().filter(term => {
    not @has_same_term(past.after, term)
      or later.any(each => not each.is_undone and (each.source == term or each.into.has(term)))
  })
}

pub fn Library.undo(edit self, past: Past) {
  if past.is_merge() {
    @undo_merge(past.before, past.source, past.into[0])
  } else {
    @undo_split(past.before, past.source, past.into)
  }
}

// `now`, with the pairs that are about these terms put back as they were.
fn as_before<A: Key + Copy, B: Key + Copy>(
  now: Set<(A, B)>,
  was: Set<(A, B)>,
  is_about: fn(A, B) -> Bool,
) -> Set<(A, B)> {
  Set.of(
    now.keys().filter(((a, b)) => not is_about(a, b))
      + was.keys().filter(((a, b)) => is_about(a, b))
  )
}

// What an item's tags or a search's list become.
fn unmerged(now: [Int], was: [Int], source: Int, target: Int) -> List<Int> {
  if not (was.has(source) and now.has(target)) { return copy now }
  now.filter(term => term != target or was.has(target)) + [source]
}

fn Library.tags_of(self, item: Int) -> List<Int> {
  @tags.keys().filter(tag => tag.0 == item).map(tag => tag.1)
}

fn Library.undo_merge(edit self, before: Library, source: Int, target: Int) {
  both = [source, target]
  @removed.swap_remove(source)
  @merges.swap_remove((source, target))
  @names = as_before(@names, before.names, (term, _) => both.has(term))
  @links = as_before(@links, before.links, (a, b) => both.has(a) or both.has(b))
  @splits = as_before(@splits, before.splits, (a, b) => both.has(b) and not @removed.has(a))
  for i, was in before.groups {
    @groups[i].retain(member => not both.has(member))
    @groups[i].extend(both.filter(member => was.has(member)))
  }

  @tags = Set.of(@items().flat_map(item => {
    unmerged(@tags_of(item), before.tags_of(item), source, target).map(tag => (item, tag))
  }))

  if @cleared_searches != before.cleared_searches { return }
  for i, was in before.searches {
    now = @searches[i]
    @searches[i] = Wish {
      all_of: unmerged(now.all_of, was.all_of, source, target),
      any_of: unmerged(now.any_of, was.any_of, source, target),
      none_of: unmerged(now.none_of, was.none_of, source, target),
    }
  }
}

fn Library.undo_split(edit self, before: Library, source: Int, parts: [Int]) {
  @links = as_before(@links, before.links, (_, b) => b == source)
  @links.retain(link => not parts.has(link.1))
  for part in parts {
    @delete_term(part)
    @merges.add((part, source))
    @replace_in_uses(part, source)
  }

  @splits.retain(pair => pair.0 != source)
}
