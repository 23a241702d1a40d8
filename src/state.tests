// These tests break each rule in `State.rules` on purpose. The routes never do, so nothing else
// would notice if a rule were weakened or removed.
import ./artwork { Artwork }
import ./samples { navy, shape }

fn plain_variant() -> Variant { Variant { artwork: Artwork([shape("field", navy)]) } }

// Returns whether the rules let Ada make this edit, if she has `role`. At first the library "acme"
// has the variant "main".
fn is_allowed(role: Role, make_edit: fn(edit State)) -> Bool {
  var before = State {}
  before.libraries.put("acme", Library { name: "Acme" })
  before.variants.put(("acme", "main"), plain_variant())
  var after = copy before, tx = saved_state.fake_tx("ada", Moment.epoch(), role.rank)
  make_edit(edit after)
  saved_state.run_rules(before, after, edit tx)
  tx.broken_rule is none
}

test "every variant is in a library" {
  expect is_allowed(:owner, state => state.variants.put(("acme", "dark"), plain_variant()))
  expect not is_allowed(:owner, state => state.variants.put(("other", "dark"), plain_variant()))
  expect not is_allowed(:owner, state => state.libraries.remove("acme"))
}

test "a library has at most 2,000 variants" {
  count = each(2_000, 2_001)
  allowed = is_allowed(:designer, state => {
    for i in 1..count { state.variants.put(("acme", "{i}"), plain_variant()) }
  })

  expect allowed == (count == 2_000)
}

test "only an art director sets the contrast limit" {
  role = each(Role.all)
  expect is_allowed(role, state => { state.contrast_limit = 1 }) == (role is not :designer)
}
