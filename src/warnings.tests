import ./artwork { Description, Descriptions, Touchup }
import ./color { white }
import ./model { Plan, Advice, Remark, Retouch, Row }
import ./names { Name }
import ./samples { black, gold, hex, lettering, mapping_of, navy, red, shape, teal, touchup }

fn warnings_for(
  shapes: Descriptions,
  pairs: [(Color, Color)],
  touchups: [Touchup] = [],
) -> List<Warning> {
  (artwork, mapping) = (Artwork(shapes).with_touchups(touchups), mapping_of(pairs))
  find_warnings(artwork, mapping, recolor.new_fills(artwork, mapping), 4.5)
}

fn holds_for(shapes: Descriptions, pairs: [(Color, Color)]) -> List<holds.Hold> {
  artwork = Artwork(shapes)
  holds.find_holds(artwork, recolor.new_fills(artwork, mapping_of(pairs)), 4.5)
}

test "a locked mark is mentioned only if it would have changed" {
  marks: Descriptions =
    [navy, gold, white].map(fill => Description { name: "{fill}", fill, locked: true })
  expect warnings_for(marks, [(navy, teal), (gold, gold)])
    == [:locked(ShapeFill { shape: "#1b3a6b", fill: navy })]
}

test "a fill that isn't recognized is mentioned, unless it's mapped to itself" {
  shapes: Descriptions = [shape("field", navy), shape("cloud", white)]
  expect warnings_for(shapes, [(navy, teal)])
    == [:unmatched(ShapeFill { shape: "cloud", fill: white })]
  expect warnings_for(shapes, [(navy, teal), (white, white)]).is_empty()
}

test "pure white is unmatched beside an old off-white, whose other near matches are replaced" {
  (snow, frost) = (hex("#fafafa"), hex("#fcfcfc"))
  shapes: Descriptions = [shape("paper", white), shape("panel", snow), shape("edge", frost)]
  expect recolor.new_fills(Artwork(shapes), mapping_of([(snow, navy)])) == [white, navy, navy]
  expect warnings_for(shapes, [(snow, navy)])
    == [:unmatched(ShapeFill { shape: "paper", fill: white })]
}

test "a locked white mark isn't mentioned because of an old off-white" {
  mark = Description { name: "partner", fill: white, locked: true }
  expect warnings_for([mark], [(hex("#fafafa"), navy)]).is_empty()
}

test "a fill that fits two old colors is mentioned" {
  (gray, silver) = (hex("#7f7f7f"), hex("#bfbfbf"))
  expect warnings_for([shape("rule", silver)], [(black, teal), (gray, gold)])
    == [:ambiguous(Guess { shape: "rule", fill: silver, taken_for: gray, also_fits: black })]
}

test "so is a near match of one old color that's a tint of another" {
  (mist, cream) = (hex("#eeeeee"), hex("#ffe9c0"))
  expect warnings_for([shape("haze", navy.tint(10))], [(navy, teal), (mist, cream)])
    == [:ambiguous(Guess { shape: "haze", fill: navy.tint(10), taken_for: mist, also_fits: navy })]
}

test "a fill isn't ambiguous if it's listed itself, or fits just one old color in two ways" {
  pairs = [(navy, teal), (navy.tint(50), gold)]
  expect warnings_for([shape("haze", each(navy.tint(50), navy.tint(98)))], pairs).is_empty()
}

test "a fill that stays with a kept color is ambiguous if another old color would replace it" {
  (fill, other) = (hex("#1d3c6d"), hex("#203f70"))
  pairs = [(navy, navy), (other, teal)]
  expect recolor.new_fills(Artwork([shape("dot", fill)]), mapping_of(pairs)) == [fill]
  expect warnings_for([shape("dot", fill)], pairs)
    == [:ambiguous(Guess { shape: "dot", fill, taken_for: navy, also_fits: other })]
}

test "a kept color's result is the uploaded fill, in judging what's ambiguous" {
  (fill, other) = (hex("#1d3c6d"), hex("#203f70"))
  expect warnings_for([shape("dot", fill)], [(navy, navy), (other, each(other, fill))]).is_empty()
  expect warnings_for([shape("dot", fill)], [(navy, other), (other, other)])
    == [:ambiguous(Guess { shape: "dot", fill, taken_for: navy, also_fits: other })]
}

test "a new color that's replaced is mentioned after it's ambiguous, and before it's unchecked" {
  (gray, silver) = (hex("#7f7f7f"), hex("#bfbfbf"))
  expect warnings_for([lettering("word", silver)], [(black, teal), (gray, gold), (red, silver)])
    is [:ambiguous(_), :already_new(_), :unchecked_lettering(_)]
}

test "black is a new color only if the mapping gives it, though it's always in the palette" {
  (shapes, soot) = ([shape("dot", black)], hex("#030303"))
  expect warnings_for(shapes, [(soot, teal)]).is_empty()
  expect warnings_for(shapes, [(soot, teal), (navy, black)])
    == [:already_new(ShapeFill { shape: "dot", fill: black })]
}

test "a touched-up shape is always mentioned, and never as unmatched or ambiguous" {
  (gray, silver) = (hex("#7f7f7f"), hex("#bfbfbf"))
  (uploaded, instead_of) = each((black, teal), (red, red), (silver, gold.tint(50)), (white, white))
  fill = each(teal, gold, white, black)
  pairs = [(black, teal), (gray, gold)]
  expect warnings_for([shape("rule", uploaded)], pairs, [touchup("rule", fill)])
    == [:touched_up(Choice { shape: "rule", fill, instead_of })]
}

test "an old color, and a near match or a tint of a new one, are off the palette" {
  fill = each(navy, hex("#0b5d5b"), teal.tint(50))
  expect warnings_for([shape("dot", navy)], [(navy, teal)], [touchup("dot", fill)]) == [
    :touched_up(Choice { shape: "dot", fill, instead_of: teal }),
    :off_palette(ShapeFill { shape: "dot", fill }),
  ]
}

test "a touch-up can make two shapes all but merge" {
  shapes: Descriptions = [shape("ring", navy, ["dot"]), shape("dot", red)]
  expect warnings_for(shapes, [(navy, teal)], [touchup("dot", hex("#0b5d5b"))])
    is [:touched_up(_), :off_palette(_), :nearly_merged(_)]
}

test "lettering is mentioned if there's nothing to read it against" {
  shapes: Descriptions = [
    shape("field", gold, ["listed"]),
    lettering("listed", navy),
    lettering("lists", navy, ["field"]),
    lettering("alone", navy),
    lettering("f", navy, ["i"]),
    lettering("i", navy),
  ]

  expect warnings_for(shapes, [(navy, teal), (gold, white)])
    == ["alone", "f", "i"].map(name => Warning.unchecked_lettering(Unchecked { shape: name }))
}

test "shapes that all but merge are mentioned once, under the first of them to list the other" {
  close = hex("#0b5d60")
  pairs = [(navy, teal), (red, close)]
  expect warnings_for([shape("ring", navy, ["dot"]), shape("dot", red, each([], ["ring"]))], pairs)
    == [:nearly_merged(NearMerge { shape: "ring", touches: "dot", fill: teal, other_fill: close })]
  expect warnings_for([shape("ring", navy), shape("dot", red, ["ring"])], pairs)
    == [:nearly_merged(NearMerge { shape: "dot", touches: "ring", fill: close, other_fill: teal })]
  expect warnings_for([shape("ring", navy), shape("dot", red)], pairs).is_empty()
}

test "a near merge goes from more than 6 apart to between 1 and 6, whatever the tolerance" {
  (before, after) = (each(6, 7), each(0, 1, 6, 7))
  (from, to) =
    (Color { ..navy, red: u8(navy.red + before) }, Color { ..teal, blue: u8(teal.blue + after) })
  artwork = Artwork([shape("ring", navy, ["dot"]), shape("dot", from)])
  mapping = mapping_of([(navy, teal), (from, to)], tolerance: each(0, 6, 32))
  expect find_warnings(artwork, mapping, [teal, to], 4.5).size
    == if before == 7 and after is 1 | 6 { 1 } else { 0 }
}

test "a shape can all but merge with a locked one" {
  mark = Description { name: "partner", fill: hex("#0b5d5b"), locked: true }
  expect warnings_for([shape("ring", navy, ["partner"]), mark], [(navy, teal)])
    is [:nearly_merged(_)]
}

const plum = hex("#7a1f5c")

// A two-tone wordmark, whose first half touches the field.
fn acme(me_touches: List<Name>) -> Descriptions {
  [shape("field", white), lettering("Ac", navy, ["field", "me"]), lettering("me", red, me_touches)]
}

test "letters are held for their contrast with each other, unless both touch one other shape" {
  pairs = [(white, white), (navy, teal), (red, plum)]
  low = LowContrast { shape: "Ac", touches: "me", contrast: 1.25, was: 1.72, limit: 4.5 }
  expect holds_for(acme([]), pairs) == [:low_contrast(low)]
  expect warnings_for(acme([]), pairs).is_empty()

  on_field = acme(each(["field"], ["field", "Ac"]))
  expect holds_for(on_field, pairs).is_empty()
  expect warnings_for(on_field, pairs) == [:faint_lettering(low)]
}

test "letters aren't side by side if they're on different shapes, or on other lettering" {
  pairs = [(white, white), (navy, teal), (red, plum)]
  shapes: Descriptions = each(
    acme(["band"]) + [shape("band", white)],
    acme([]) + [lettering("outline", white, ["Ac", "me"])],
  )

  expect holds_for(shapes, pairs) is [:low_contrast(low)] and low.touches == "me"
  expect warnings_for(shapes, pairs).is_empty()
}

test "letters that are side by side are still held if they merge, or are faint on their field" {
  merging = [(white, white), (navy, teal), (red, teal)]
  expect holds_for(acme(["field"]), merging) is [:merged(_)]
  expect warnings_for(acme(["field"]), merging) is [:faint_lettering(faint)] and faint.contrast == 1

  fading = [(white, white), (navy, teal), (red, gold)]
  expect holds_for(acme(["field"]), fading) is [:low_contrast(low)] and low.touches == "field"
}

test "a partner's faint lettering is mentioned, and is held only against a shape that isn't locked" {
  disc = shape("disc", hex("#ff5f00"))
  word = Description { ..lettering("word", white, ["disc"]), locked: true }
  low = LowContrast { shape: "word", touches: "disc", contrast: 3.04, was: 3.04, limit: 4.5 }
  mark: Descriptions = [Description { ..disc, locked: true }, word]
  expect holds_for(mark, [(navy, teal)]).is_empty()
  expect warnings_for(mark, [(navy, teal)]) == [:faint_lettering(low)]

  expect holds_for([disc, word], [(navy, teal)]) == [:low_contrast(low)]
  expect warnings_for([disc, word], [(navy, teal)])
    == [:unmatched(ShapeFill { shape: "disc", fill: disc.fill })]
}

fn check_against_model(plan: Plan, row: Row, touchups: List<Touchup>, limit: Contrast) {
  (artwork, mapping) = (Artwork(row.shapes()).with_touchups(touchups), plan.mapping())
  fills = recolor.new_fills(artwork, mapping)
  expected = model.outcome(row.shapes(), touchups, mapping, limit)
  expect json.decode<List<Remark>>(json.encode(holds.find_holds(artwork, fills, limit)))
    == expected.holds
  expect json.decode<List<Remark>>(json.encode(find_warnings(artwork, mapping, fills, limit)))
    == expected.warnings
  suggestions = holds.find_suggestions(artwork, fills, mapping.palette(), limit)
  expect json.decode<List<Advice>>(json.encode(suggestions))
    == model.suggestions(row.shapes(), touchups, mapping, limit)
}

test "holds, warnings and suggestions are as the model says" (
  plan: Plan,
  row: Row,
  limit: Contrast,
) {
  check_against_model(plan, row, [], limit)
}

test "so they are with touch-ups" (plan: Plan, row: Row, retouch: Retouch, limit: Contrast) {
  check_against_model(plan, row, retouch.of(row.shapes()), limit)
}
