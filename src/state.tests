// These tests break each rule in `State.rules` on purpose. The routes never do, so nothing else
// would notice if a rule were weakened or removed.
import ./artwork { Artwork }
import ./review { Acceptance }
import ./samples { gold, navy, shape }

fn plain_variant() -> Variant { Variant { artwork: Artwork([shape("field", navy)]) } }

fn accepted_by(by: Str) -> Variant {
  Variant { ..plain_variant(), acceptance: Acceptance { fills: [navy], by, at: Moment.epoch() } }
}

// Returns whether the rules let Ada make this edit, if she has `role`. At first the library "acme"
// has the variant "main", which Bo has accepted.
fn is_allowed(role: Role, make_edit: fn(edit State)) -> Bool {
  var before = State {}
  before.libraries.put("acme", Library { name: "Acme" })
  before.variants.put(("acme", "main"), accepted_by("bo"))
  var after = copy before, tx = saved_state.fake_tx("ada", Moment.epoch(), role.rank)
  make_edit(edit after)
  saved_state.run_rules(before, after, edit tx)
  tx.broken_rule is none
}

test "every variant is in a library" {
  expect is_allowed(:owner, state => state.variants.put(("acme", "dark"), plain_variant()))
  expect not is_allowed(:owner, state => state.variants.put(("other", "dark"), plain_variant()))
  expect not is_allowed(:owner, state => state.libraries.remove("acme"))
}

test "a library has at most 2,000 variants" {
  count = each(2_000, 2_001)
  allowed = is_allowed(:designer, state => {
    for i in 1..count { state.variants.put(("acme", "{i}"), plain_variant()) }
  })

  expect allowed == (count == 2_000)
}

test "a new variant's name isn't there in another spelling, though an older one's may be" {
  // The three are one letter in NFC.
  spellings: List<Text> = ["\u{c5}", "A\u{30a}", "\u{212b}"]
  (saved, name) = (each(0, 1, 2), each(spellings))
  var before = State {}, tx = saved_state.fake_tx("ada", Moment.epoch(), Role.owner.rank)
  before.libraries.put("acme", Library { name: "Acme" })
  for older in spellings[..saved] { before.variants.put(("acme", older), accepted_by("bo")) }

  var after = copy before
  after.variants.put(("acme", name), plain_variant())
  saved_state.run_rules(before, after, edit tx)
  expect (tx.broken_rule is none) == (saved == 0 or spellings[..saved].has(name))
}

test "only an art director sets the contrast limit" {
  role = each(Role.all)
  expect is_allowed(role, state => { state.contrast_limit = 1 }) == (role is not :designer)
}

test "only an art director accepts a variant, in their own name" {
  (role, by) = (each(Role.all), each("ada", "bo"))
  allowed = is_allowed(role, state => state.variants.put(("acme", "dark"), accepted_by(by)))
  expect allowed == (role is not :designer and by == "ada")
}

test "new shapes can't keep an old acceptance" {
  artwork = Artwork([shape("sun", gold)])
  expect is_allowed(:designer, state => state.variants.put(("acme", "main"), Variant { artwork }))
  expect not is_allowed(each(Role.all), state => {
    state.variants.put(("acme", "main"), Variant { ..accepted_by("bo"), artwork })
  })
}
