fn id(name: Str) -> TermId { TermId { text: name } }

fn names(terms: Set<TermId>) -> List<Text> { terms.map(term => term.text).sorted() }

// Tomato is both a fruit and a vegetable, and those are both food.
fn diamond() -> Hierarchy {
  var hierarchy = Hierarchy()
  for kind in ["fruit", "vegetable"] {
    expect hierarchy.link(id("tomato"), id(kind)) and hierarchy.link(id(kind), id("food"))
  }

  hierarchy
}

test "a walk reaches each term once, by whichever path" {
  expect names(diamond().beneath([id("food")])) == ["food", "fruit", "tomato", "vegetable"]
  expect names(diamond().above([id("tomato")])) == ["food", "fruit", "tomato", "vegetable"]
  expect names(diamond().above([id("fruit"), id("fruit")])) == ["food", "fruit"]
  expect names(diamond().beneath([])).is_empty()
}

test "a link is refused for as long as any path would close a cycle" {
  var hierarchy = diamond()
  expect not hierarchy.link(id("food"), id("food"))
  for kind in ["fruit", "vegetable"] {
    expect not hierarchy.link(id("food"), id("tomato"))
    hierarchy.unlink(id("tomato"), id(kind))
  }

  expect hierarchy.link(id("food"), id("tomato"))
}
