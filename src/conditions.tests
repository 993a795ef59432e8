fn facts(title: Str, description: Str = "") -> Facts {
  fields: Fields = Map.of_pairs([("department", "Space Science")])
  Facts.of(Item { title, description, fields }, [TermId { text: "planets" }])
}

fn mentions(title: Str, phrase: Name) -> Bool { Test.for_phrase(phrase).holds(facts(title)) }

test "a phrase matches whole words, whatever their case and spacing" {
  expect mentions("The SOLAR\n system, mapped", "solar system")
  expect mentions("Mercury's orbit.", "orbit") and mentions("Mercury's orbit.", "mercury")
  expect mentions("CAFE\u{301} prices", "café")
  expect not mentions("Orbital period", "orbit") and not mentions("Start here", "art")
  expect mentions("Modern C++", "c++") and not mentions("Modern C#", "c++")
  expect mentions("水星の軌道", "軌道")
}

test "a phrase is in the title or the description, and not across them" {
  expect Test.for_phrase("system design").holds(facts("Solar", "System design"))
  expect not Test.for_phrase("solar system").holds(facts("Solar", "System design"))
}

test "a field's whole value has to match" {
  expect Test.for_field("department", "space science").holds(facts("Orbits"))
  expect not Test.for_field("department", "Science").holds(facts("Orbits"))
  expect not Test.for_field("author", "Space Science").holds(facts("Orbits"))
}

test "a condition needs all of one list, one of the next and none of the last" {
  yes: Test = :tagged(Set.of([TermId { text: "planets" }]))
  no: Test = :tagged(Set.of([TermId { text: "metals" }]))
  item = facts("Orbits")
  expect Condition { all_of: [yes, yes], any_of: [no, yes], none_of: [no, no] }.fits(item)
  expect Condition { none_of: [no] }.fits(item)
  expect not Condition { all_of: [yes, no] }.fits(item)
  expect not Condition { all_of: [yes], any_of: [no] }.fits(item)
  expect not Condition { all_of: [yes], none_of: [no, yes] }.fits(item)
  expect not Condition {}.fits(item)
}
