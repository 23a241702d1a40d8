import ../samples { navy, shape }

fn dot(name: Str) -> Draft { Draft { name, artwork: Artwork([shape("dot", navy)]) } }

// No route can make such a library now, so the tests of the whole server can't try one.
test "a library that has two spellings of a name can replace each, and can't get a third" {
  (first, second, third) = (dot("\u{c5}"), dot("A\u{30a}"), dot("\u{212b}"))
  var state = State {}
  _ = save(edit state, "acme", [first, second], may_unlock: false)

  check_spellings(state, "acme", each([first], [second], [second, first]))
  expect check_spellings(state, "acme", [third]) fails error.Error { status: 400, .. }
}
