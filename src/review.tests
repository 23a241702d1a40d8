import ./artwork { Touchup }
import ./color { white }
import ./samples { black, gold, hex, lettering, mapping_of, navy, shape, teal, touchup }

fn logo() -> Variant {
  Variant { artwork: Artwork([shape("field", navy), lettering("word", white, ["field"])]) }
}

fn navy_to(color: Color, limit: Contrast = 4.5) -> Rollover {
  Rollover { mapping: mapping_of([(navy, color)]), limit }
}

fn Variant.seen_in(self, rollover: Rollover) -> Text { @fingerprint(@review(rollover).fills) }

fn Variant.look_and_accept(edit self, rollover: Rollover, by: Str = "ada") {
  @accept(rollover, @seen_in(rollover), by, Moment.epoch())
}

test "a variant goes out only once it's accepted" {
  var variant = logo()
  expect variant.review(navy_to(teal)).status is :ready and variant.release(navy_to(teal)) is none

  variant.look_and_accept(navy_to(teal))
  expect variant.release(navy_to(teal)) is some(out)
    and out == [shape("field", teal), lettering("word", white, ["field"])]

  variant.look_and_accept(navy_to(teal), by: "bo")
  expect variant.acceptance?.by == "ada"
}

test "a held variant can't be accepted" {
  var variant = logo()
  expect variant.look_and_accept(navy_to(each(gold, white))) fails :held
}

test "a variant can't be accepted if its colors or its shapes have changed since the preview" {
  seen = logo().seen_in(navy_to(teal))
  var same = logo()
  var other = Variant { artwork: Artwork([shape("field", navy), shape("word", white)]) }
  expect same.accept(navy_to(black), seen, "ada", Moment.epoch()) fails :preview_changed
  expect other.accept(navy_to(teal), seen, "ada", Moment.epoch()) fails :preview_changed
}

test "an acceptance counts only while the colors are the same, and pass the limit" {
  var variant = logo()
  variant.look_and_accept(navy_to(teal))
  expect variant.review(navy_to(black)).status is :ready
  expect variant.review(navy_to(teal, limit: 12)).status is :held

  longer = Rollover { mapping: mapping_of([(gold, black), (navy, teal)]), limit: 3 }
  expect variant.review(longer).status is :accepted
}

test "a saved acceptance doesn't count if it has a color that the same mapping no longer gives" {
  artwork = Artwork([shape("rule", hex("#808080"))])
  acceptance = Acceptance { fills: [hex("#7f7f7f")], by: "ada", at: Moment.epoch() }
  keep_black = Rollover { mapping: mapping_of([(black, black)]), limit: 4.5 }
  expect Variant { artwork, acceptance }.review(keep_black).status is :ready
}

test "a fingerprint changes with each thing that an art director sees" {
  (field, word) = (shape("field", navy), lettering("word", white, ["field"]))
  changed = each(
    Description { ..word, name: "name" },
    Description { ..word, fill: gold },
    Description { ..word, touches: [] },
    Description { ..word, locked: true },
    Description { ..word, lettering: false },
  )

  seen = logo().fingerprint([teal, white])
  expect Variant { artwork: Artwork([field, word]) }.fingerprint([teal, white]) == seen
  expect Variant { artwork: Artwork([field, changed]) }.fingerprint([teal, white]) != seen
  expect Variant { artwork: Artwork([word, field]) }.fingerprint([white, teal]) != seen
  expect logo().fingerprint([teal, gold]) != seen and logo().fingerprint([gold, white]) != seen
}

test "a fingerprint changes with a touch-up, even one that changes no color" {
  lists: List<List<Touchup>> = [[], [touchup("field", teal)], [touchup("word", white)]]
  seen = lists.map(touchups => {
    Variant { artwork: logo().artwork.with_touchups(touchups) }.seen_in(navy_to(teal))
  })

  expect Set.of(seen).size == 3

  // This is what the build before touch-ups gave.
  expect seen[0] == "3990c7bb39286e3f64571482e9e38597a1ee22808edff5614346516025c82307"
}
