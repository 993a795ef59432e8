// A slow, plain library, written from SPEC.md and NOTES.md. It calls none of the server's code.
// Terms and items are numbered in the order that they were made. An edit here is never refused:
// the server should refuse just those that leave a library that isn't `is_legal`.
pub data Library {
  term_count: Int = 0,
  removed: Set<Int> = Set(),
  links: Set<(Int, Int)> = Set(),   // narrower, broader
  splits: Set<(Int, Int)> = Set(),  // old term, new term
  groups: List<Set<Int>> = [Set(), Set()],
  titles: List<Text> = [],
  tags: Set<(Int, Int)> = Set(),    // item, term
  searches: List<(Int, Int)> = [],  // under the first term, and not under the second
}

// Whether one or more of these pairs lead from one number to the other.
fn leads(pairs: Set<(Int, Int)>, from: Int, to: Int) -> Bool {
  var reached = Set<Int>(), size = -1
  while reached.size > size {
    size = reached.size
    for (a, b) in pairs {
      if a == from or reached.has(a) { reached.add(b) }
    }
  }

  reached.has(to)
}

pub fn Library.terms(self) -> List<Int> {
  List.filled_by(@term_count, term => Int(term)).filter(term => not @removed.has(term))
}

pub fn Library.is_split(self, term: Int) -> Bool { @splits.any(pair => pair.0 == term) }

pub fn Library.came_from(self, term: Int, origin: Int) -> Bool { leads(@splits, origin, term) }

fn Library.is_under(self, low: Int, high: Int) -> Bool { low == high or leads(@links, low, high) }

fn Library.has_under(self, item: Int, term: Int) -> Bool {
  @tags.any(((tagged, tag)) => tagged == item and @is_under(tag, term))
}

// The items that a search for this term finds.
pub fn Library.found_by(self, term: Int) -> List<Int> {
  senses = @terms().filter(sense => sense == term or @came_from(sense, term))
  List
    .filled_by(@titles.size, item => Int(item))
    .filter(item => senses.any(sense => @has_under(item, sense)))
}

fn Library.breaks_group(self, item: Int) -> Bool {
  @groups.any(group => {
    taken = group.keys().filter(member => @has_under(item, member))
    taken.any(a => taken.any(b => a != b and not @came_from(a, b) and not @came_from(b, a)))
  })
}

pub fn Library.is_legal(self) -> Bool {
  for term in @terms() {
    if leads(@links, term, term) { return false }
    if @groups.any(group => group.count(member => @is_under(term, member)) > 1) { return false }
  }

  for item in 0..@titles.size {
    if @breaks_group(item) { return false }
  }

  not @links.any(link => @is_split(link.1))
}

fn renamed(term: Int, source: Int, target: Int) -> Int {
  if term == source { target } else { term }
}

pub fn Library.merge(edit self, source: Int, target: Int) {
  @removed.add(source)
  @links = Set.of(@links.map(((a, b)) => (renamed(a, source, target), renamed(b, source, target))))
  @links.swap_remove((target, target))
  @splits = Set.of(@splits.map(((a, b)) => (a, renamed(b, source, target))))
  @groups = @groups.map(group => Set.of(group.map(member => renamed(member, source, target))))
  @tags = Set.of(@tags.map(((item, tag)) => (item, renamed(tag, source, target))))
  @searches = @searches.map(((a, b)) => (renamed(a, source, target), renamed(b, source, target)))
}

// Makes a new term for each word, whose condition is that an item's title has it. `children` says
// which narrower terms go beneath each.
pub fn Library.split(edit self, source: Int, words: [Text], children: [List<Int>]) {
  first = @term_count
  @term_count += words.size
  parents = @links.keys().filter(link => link.0 == source).map(link => link.1)
  @links.retain(link => link.1 != source)
  for i in 0..words.size {
    @splits.add((source, first + i))
    for parent in parents { @links.add((first + i, parent)) }
    for child in children[i] { @links.add((child, first + i)) }
    for edit group in @groups {
      if group.has(source) { group.add(first + i) }
    }
  }

  for item in 0..@titles.size {
    fitting = words.filter(word => @titles[item].contains(word))
    if not @tags.has((item, source)) or fitting.size != 1 { continue }

    var moved = copy self
    moved.tags.swap_remove((item, source))
    moved.tags.add((item, first + (words.find(fitting[0]) else panic("it's one of the words"))))
    if not moved.breaks_group(item) { self = moved }
  }
}
