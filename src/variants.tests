import ./samples { navy, shape }

// No route can make such a library now, so the tests of the whole server can't try one.
test "a library that has two spellings of a name can replace each, and can't get a third" {
  (first, second, third) = ("\u{c5}", "A\u{30a}", "\u{212b}")
  var state = State {}
  for name in [first, second] {
    _ = state.set_artwork("acme", name, Artwork([shape("dot", navy)]))
  }

  check_spellings(state, "acme", each([first], [second], [second, first]))
  expect check_spellings(state, "acme", [third]) fails error.Error { status: 400, .. }
}
