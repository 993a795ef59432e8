// A slow, plain library, written from SPEC.md and NOTES.md. It calls none of the server's code.
// Terms and items are numbered in the order that they were made. An edit here is never refused:
// the server should refuse just those that leave a library that isn't `is_legal`.
pub data Library {
  labels: List<Text> = [],          // of every term that there has been
  names: Set<(Int, Text)> = Set(),  // term, its label or a synonym
  removed: Set<Int> = Set(),
  merges: Set<(Int, Int)> = Set(),  // the term that went, the one that stayed
  links: Set<(Int, Int)> = Set(),   // narrower, broader
  splits: Set<(Int, Int)> = Set(),  // old term, new term
  groups: List<Set<Int>> = [Set(), Set()],
  contents: List<Content> = [],  // of every item that there has been
  removed_items: Set<Int> = Set(),
  tags: Set<(Int, Int)> = Set(),  // item, term
  searches: List<Wish<Int>> = [],
}

pub data Content { title: Text, description: Text, color: Text? }

// A search is a Wish about terms, and a split's condition is one about Clues.
pub data Wish<T> { all_of: List<T>, any_of: List<T>, none_of: List<T> }
pub type Clue = word(Text) | color(Text) | under(Int)

fn Wish.is_met(self, holds: fn(T) -> Bool) -> Bool {
  @all_of.count(holds) == @all_of.size
    and @any_of.count(holds) >= min(@any_of.size, 1)
    and @none_of.count(holds) == 0
}

pub data Part { label: Text, children: List<Int>, condition: Wish<Clue> }

// Whether one or more of these pairs lead from one number to the other.
fn leads(pairs: Set<(Int, Int)>, from: Int, to: Int) -> Bool {
  var reached = Set<Int>(), size = -1
  while reached.size > size {
    size = reached.size
    for (a, b) in pairs {
      if a == from or reached.has(a) { reached.add(b) }
    }
  }

  reached.has(to)
}

pub fn Library.terms(self) -> List<Int> {
  List.filled_by(@labels.size, term => Int(term)).filter(term => not @removed.has(term))
}

pub fn Library.items(self) -> List<Int> {
  List.filled_by(@contents.size, item => Int(item)).filter(item => not @removed_items.has(item))
}

// A split term has a name only if no other term does, and then the newest has it.
pub fn Library.named(self, name: Str) -> Int? {
  holders = @names.keys().filter(pair => pair.1 == name).map(pair => pair.0)
  holders.filter(term => not @is_split(term)).max() else holders.max()
}

// The term that this one's id leads to, after any merges.
pub fn Library.heir_of(self, term: Int) -> Int? {
  @terms().filter(each => each == term or leads(@merges, term, each)).max()
}

pub fn Library.is_split(self, term: Int) -> Bool { @splits.any(pair => pair.0 == term) }

pub fn Library.came_from(self, term: Int, origin: Int) -> Bool { leads(@splits, origin, term) }

pub fn Library.is_under(self, low: Int, high: Int) -> Bool {
  low == high or leads(@links, low, high)
}

fn Library.has_under(self, item: Int, term: Int) -> Bool {
  @tags.any(((tagged, tag)) => tagged == item and @is_under(tag, term))
}

// The items that a search for this term finds.
pub fn Library.found_by(self, term: Int) -> List<Int> {
  senses = @terms().filter(sense => sense == term or @came_from(sense, term))
  @items().filter(item => senses.any(sense => @has_under(item, sense)))
}

pub fn Library.found(self, search: Wish<Int>) -> List<Int> {
  @items().filter(item => search.is_met(term => @found_by(term).has(item)))
}

fn Library.fits(self, item: Int, condition: Wish<Clue>) -> Bool {
  Content { title, description, color } = @contents[item]
  clues = condition.all_of + condition.any_of + condition.none_of
  not clues.is_empty() and condition.is_met(clue => match clue {
    :word(word) => title.words().has(word) or description.words().has(word)
    :color(wanted) => color == wanted
    :under(term) => @found_by(term).has(item)
  })
}

fn Library.breaks_group(self, item: Int) -> Bool {
  @groups.any(group => {
    taken = group.keys().filter(member => @has_under(item, member))
    taken.any(a => taken.any(b => a != b and not @came_from(a, b) and not @came_from(b, a)))
  })
}

pub fn Library.is_legal(self) -> Bool {
  for term in @terms() {
    if leads(@links, term, term) { return false }
    if @groups.any(group => group.count(member => @is_under(term, member)) > 1) { return false }
  }

  in_use = @names.keys().filter(pair => not @is_split(pair.0)).map(pair => pair.1)
  referred_to = @tags.map(tag => tag.1)
    + @links.map(link => link.1)
    + @splits.map(pair => pair.1)
    + @searches.flat_map(search => search.all_of + search.any_of + search.none_of)
  Set.of(in_use).size == in_use.size
    and not referred_to.any(term => @removed.has(term))
    and not @tags.any(tag => @removed_items.has(tag.0))
    and not @items().any(item => @breaks_group(item))
    and not @links.any(link => @is_split(link.1))
}

pub fn Library.add_term(edit self, label: Text, broader: [Int]) -> Int {
  term = @labels.size
  @labels.push(label)
  @names.add((term, label))
  for parent in broader { @links.add((term, parent)) }
  term
}

pub fn Library.rename(edit self, term: Int, label: Text, synonyms: List<Text>?) {
  if synonyms is some(names) {
    @names.retain(pair => pair.0 != term)
    for name in names { @names.add((term, name)) }
  }

  @labels[term] = label
  @names.add((term, label))
}

pub fn Library.delete_term(edit self, term: Int) {
  @removed.add(term)
  @names.retain(pair => pair.0 != term)
  @links.retain(link => link.0 != term)
  @splits.retain(pair => pair.0 != term)
  for edit group in @groups { group.swap_remove(term) }
}

fn renamed(term: Int, source: Int, target: Int) -> Int {
  if term == source { target } else { term }
}

pub fn Library.merge(edit self, source: Int, target: Int) {
  @removed.add(source)
  @merges.add((source, target))
  @names = Set.of(@names.map(((term, name)) => (renamed(term, source, target), name)))
  @links = Set.of(@links.map(((a, b)) => (renamed(a, source, target), renamed(b, source, target))))
  @links.swap_remove((target, target))
  @splits = Set.of(@splits.map(((a, b)) => (a, renamed(b, source, target))))
  @groups = @groups.map(group => Set.of(group.map(member => renamed(member, source, target))))
  @tags = Set.of(@tags.map(((item, tag)) => (item, renamed(tag, source, target))))
  @searches = @searches.map(search => Wish {
    all_of: search.all_of.map(term => renamed(term, source, target)),
    any_of: search.any_of.map(term => renamed(term, source, target)),
    none_of: search.none_of.map(term => renamed(term, source, target)),
  })
}

// Returns the number of items that it moved.
pub fn Library.split(edit self, source: Int, parts: [Part]) -> Int {
  before = copy self
  parents = @links.keys().filter(link => link.0 == source).map(link => link.1)
  @links.retain(link => link.1 != source)
  var new_terms = List<(Int, Wish<Clue>)>()
  for part in parts {
    term = @add_term(part.label, parents)
    new_terms.push((term, part.condition))
    @splits.add((source, term))
    for child in part.children { @links.add((child, term)) }
    for edit group in @groups {
      if group.has(source) { group.add(term) }
    }
  }

  var moved_count = 0
  for item in @items().filter(item => before.tags.has((item, source))) {
    [(term, _)] = new_terms.filter(((_, condition)) => before.fits(item, condition)) else continue

    var moved = copy self
    moved.tags.swap_remove((item, source))
    moved.tags.add((item, term))
    if moved.breaks_group(item) { continue }
    self = moved
    moved_count += 1
  }

  moved_count
}
