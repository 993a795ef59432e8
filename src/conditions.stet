// The conditions by which a split sorts items: how a request gives them, and which items they fit.
import unicode
import ./hierarchy { TermId }
import ./lookups { Reference }
import ./matching
import ./state { Item, Name, Slug, State }

pub data FieldJson { name: Slug, value: Name }
pub type TestJson = phrase(Name) | field(FieldJson) | under(Reference)
pub type Tests = List<TestJson> where it.size <= 20
pub data ConditionJson { all_of: Tests = [], any_of: Tests = [], none_of: Tests = [] }

// Whether the tests that were `asked` for as `under` all fail an item whose only tag is `source`.
spec fn ignore_source(asked: [TestJson], tests: [Test], source: TermId) -> Bool {
  tests.size == asked.size and every i, rule in asked {
    every facts: Facts {
      if rule is :under(_) and facts.tags.all(tag => tag == source) { not tests[i].holds(facts) }
    }
  }
}

// Reads a condition for a split of `source`.
pub fn condition_for(state: State, source: TermId, when: ConditionJson) -> Condition {
  claim if succeeds {
    ignore_source(when.all_of, result.all_of, source)
      and ignore_source(when.any_of, result.any_of, source)
      and ignore_source(when.none_of, result.none_of, source)
  }

  Condition {
    all_of: when.all_of.map(rule => test_for(state, source, rule)),
    any_of: when.any_of.map(rule => test_for(state, source, rule)),
    none_of: when.none_of.map(rule => test_for(state, source, rule)),
  }
}

fn test_for(state: State, source: TermId, rule: TestJson) -> Test {
  // `under` takes the tags that a search would, except for `source`, which is what's in doubt.
  claim if succeeds and rule is :under(reference) {
    lookups.find_anywhere(state, reference) returns term
      and result is :tagged(tags)
      and every tag: TermId {
        tags.has(tag) == (tag != source and matching.is_covered(state, tag, term))
      }
  }

  match rule {
    :phrase(phrase) => Test.for_phrase(phrase)
    :field(field) => Test.for_field(field.name, field.value)
    :under(reference) => {
      var tags = matching.tags_under(state, [lookups.find_anywhere(state, reference)])
      tags.swap_remove(source)
      :tagged(tags)
    }
  }
}

pub type Test =
  | phrase(Text)         // as `spaced_words` gives it
  | field(Text, Text)    // its name, and the `unicode.name_key` of its value
  | tagged(Set<TermId>)  // with any of these

pub fn Test.for_phrase(phrase: Name) -> Test { :phrase(spaced_words(phrase)) }

pub fn Test.for_field(name: Str, value: Str) -> Test { :field(name, unicode.name_key(value)) }

// What the tests look at, worked out once for each item.
pub data Facts { words: Text, field_keys: Map<Text, Text>, tags: List<TermId> }

pub fn Facts.of(item: Item, take tags: List<TermId>) -> Facts {
  // The line break keeps a phrase from running out of the title and into the description.
  words = "{spaced_words(item.title)}\n{spaced_words(item.description)}"
  var field_keys = Map<Text, Text>()
  for name, value in item.fields { field_keys[name] = unicode.name_key(value) }
  Facts { words, field_keys, tags }
}

// The ordinary form of each character in Unicode's block of half-width and full-width forms.
const first_width_form = 0xff00
const width_forms: List<Char> = chars_from(first_width_form, 0xf0).map(without_width)

// NFKC gives the ordinary form, except that it goes on to decompose the Korean letters and ¯.
const overfolded: List<Char> = chars_from(0x3131, 52) + ['¯']

fn chars_from(first: u32, count: u32) -> List<Char> {
  List.filled_by(count, i => Char.of(first + u32(i)) else panic("these aren't surrogates"))
}

fn without_width(char: Char) -> Char {
  folded = unicode.nfkc("{char}")
  overfolded.first_where(each => unicode.nfkc("{each}") == folded) else folded.char_list()[0]
}

// NFKC on a whole text would fold too much, such as "¹" to "1".
fn ordinary_form(char: Char) -> Char {
  match char {
    '‘' | '’' => '\''
    '“' | '”' => '"'
    '\u{2010}' | '\u{2011}' => '-'
    else => width_forms.get(Int(char) - first_width_form) else char
  }
}

const zero_width_space: Char = '\u{200b}'

// Folds the text's case, and puts a space on each side of every word, so that a search for a phrase
// finds only whole words. Words that were apart have two spaces between them, so ".NET" isn't found
// in "fell. Net income". Invisible characters, such as soft hyphens, are left out.
fn spaced_words(text: Str) -> Text {
  trimmed = unicode.trim_where(text, char => char.is_space() or unicode.is_default_ignorable(char))

  // This comes before `name_key`, which then joins the two characters of "ｶﾞ" into "ガ".
  var ordinary = ""
  for char in trimmed.chars { ordinary.push_char(ordinary_form(char)) }

  var spaced = " "
  for char in unicode.name_key(ordinary).chars {
    if char.is_space() {
      end_word(edit spaced)
      if not spaced.ends_with("  ") { spaced.push(' ') }
    } else if unicode.is_default_ignorable(char) {
      if char == zero_width_space { end_word(edit spaced) }
    } else if stands_alone(char) {
      end_word(edit spaced)
      spaced.push_char(char)
      end_word(edit spaced)
    } else {
      spaced.push_char(char)
    }
  }

  end_word(edit spaced)
  spaced
}

// A punctuation mark counts as a word, so "C++" isn't found in "C#". So does a wide character,
// since Chinese and Japanese are written without spaces. Korean is written with them.
fn stands_alone(char: Char) -> Bool {
  unicode.is_punctuation_or_symbol(char)
    or (unicode.char_width(char) == 2 and unicode.script(char) is not :hangul)
}

fn end_word(edit spaced: Text) {
  if not spaced.ends_with(" ") { spaced.push(' ') }
}

pub fn Test.holds(self, facts: Facts) -> Bool {
  match self {
    :phrase(words) => not words.is_blank() and facts.words.contains(words)
    :field(name, key) => facts.field_keys.get(name) == key
    :tagged(terms) => facts.tags.any(tag => terms.has(tag))
  }
}

// An empty `any_of` asks for nothing, as in a search.
pub data Condition { all_of: List<Test> = [], any_of: List<Test> = [], none_of: List<Test> = [] }

// A condition with no tests fits no item, so its term is only ever chosen by a person.
pub fn Condition.fits(self, facts: Facts) -> Bool {
  // Folding is slow, and each item may face 600 tests, so that has to be done in its Facts.
  claim unicode.name_key never called

  @all_of.size + @any_of.size + @none_of.size > 0
    and @all_of.all(rule => rule.holds(facts))
    and (@any_of.is_empty() or @any_of.any(rule => rule.holds(facts)))
    and not @none_of.any(rule => rule.holds(facts))
}
