import ./artwork { Description, Descriptions }
import ./color { white }
import ./recolor
import ./samples { black, gold, hex, lettering, mapping_of, navy, red, shape, teal }

fn warnings_for(shapes: Descriptions, pairs: [(Color, Color)]) -> List<Warning> {
  (artwork, mapping) = (Artwork(shapes), mapping_of(pairs))
  find_warnings(artwork, mapping, recolor.new_fills(artwork, mapping))
}

test "a locked mark is mentioned only if it would have changed" {
  marks: Descriptions =
    [navy, gold, white].map(fill => Description { name: "{fill}", fill, locked: true })
  expect warnings_for(marks, [(navy, teal), (gold, gold)])
    == [:locked(Kept { shape: "#1b3a6b", fill: navy })]
}

test "a fill that isn't recognized is mentioned, unless it's mapped to itself" {
  shapes: Descriptions = [shape("field", navy), shape("cloud", white)]
  expect warnings_for(shapes, [(navy, teal)]) == [:unmatched(Kept { shape: "cloud", fill: white })]
  expect warnings_for(shapes, [(navy, teal), (white, white)]).is_empty()
}

test "pure white is unmatched beside an old off-white, whose other near matches are replaced" {
  (snow, frost) = (hex("#fafafa"), hex("#fcfcfc"))
  shapes: Descriptions = [shape("paper", white), shape("panel", snow), shape("edge", frost)]
  expect recolor.new_fills(Artwork(shapes), mapping_of([(snow, navy)])) == [white, navy, navy]
  expect warnings_for(shapes, [(snow, navy)]) == [:unmatched(Kept { shape: "paper", fill: white })]
}

test "a locked white mark isn't mentioned because of an old off-white" {
  mark = Description { name: "partner", fill: white, locked: true }
  expect warnings_for([mark], [(hex("#fafafa"), navy)]).is_empty()
}

test "a fill that fits two old colors is mentioned" {
  (gray, silver) = (hex("#7f7f7f"), hex("#bfbfbf"))
  expect warnings_for([shape("rule", silver)], [(black, teal), (gray, gold)])
    == [:ambiguous(Guess { shape: "rule", fill: silver, taken_for: gray, also_fits: black })]
}

test "so is a near match of one old color that's a tint of another" {
  (mist, cream) = (hex("#eeeeee"), hex("#ffe9c0"))
  expect warnings_for([shape("haze", navy.tint(10))], [(navy, teal), (mist, cream)])
    == [:ambiguous(Guess { shape: "haze", fill: navy.tint(10), taken_for: mist, also_fits: navy })]
}

test "a fill isn't ambiguous if it's listed itself, or fits just one old color in two ways" {
  pairs = [(navy, teal), (navy.tint(50), gold)]
  expect warnings_for([shape("haze", each(navy.tint(50), navy.tint(98)))], pairs).is_empty()
}

test "a fill that stays with a kept color is ambiguous if another old color would replace it" {
  (fill, other) = (hex("#1d3c6d"), hex("#203f70"))
  pairs = [(navy, navy), (other, teal)]
  expect recolor.new_fills(Artwork([shape("dot", fill)]), mapping_of(pairs)) == [fill]
  expect warnings_for([shape("dot", fill)], pairs)
    == [:ambiguous(Guess { shape: "dot", fill, taken_for: navy, also_fits: other })]
}

test "a kept color's result is the uploaded fill, in judging what's ambiguous" {
  (fill, other) = (hex("#1d3c6d"), hex("#203f70"))
  expect warnings_for([shape("dot", fill)], [(navy, navy), (other, each(other, fill))]).is_empty()
  expect warnings_for([shape("dot", fill)], [(navy, other), (other, other)])
    == [:ambiguous(Guess { shape: "dot", fill, taken_for: navy, also_fits: other })]
}

test "lettering is mentioned if there's nothing to read it against" {
  shapes: Descriptions = [
    shape("field", gold, ["listed"]),
    lettering("listed", navy),
    lettering("lists", navy, ["field"]),
    lettering("alone", navy),
    lettering("f", navy, ["i"]),
    lettering("i", navy),
  ]

  expect warnings_for(shapes, [(navy, teal), (gold, white)])
    == ["alone", "f", "i"].map(name => Warning.unchecked_lettering(Unchecked { shape: name }))
}

test "shapes that all but merge are mentioned once, under the first of them to list the other" {
  close = hex("#0b5d60")
  pairs = [(navy, teal), (red, close)]
  expect warnings_for([shape("ring", navy, ["dot"]), shape("dot", red, each([], ["ring"]))], pairs)
    == [:nearly_merged(NearMerge { shape: "ring", touches: "dot", fill: teal, other_fill: close })]
  expect warnings_for([shape("ring", navy), shape("dot", red, ["ring"])], pairs)
    == [:nearly_merged(NearMerge { shape: "dot", touches: "ring", fill: close, other_fill: teal })]
  expect warnings_for([shape("ring", navy), shape("dot", red)], pairs).is_empty()
}

test "a near merge goes from more than 6 apart to between 1 and 6, whatever the tolerance" {
  (before, after) = (each(6, 7), each(0, 1, 6, 7))
  (from, to) =
    (Color { ..navy, red: u8(navy.red + before) }, Color { ..teal, blue: u8(teal.blue + after) })
  artwork = Artwork([shape("ring", navy, ["dot"]), shape("dot", from)])
  mapping = mapping_of([(navy, teal), (from, to)], tolerance: each(0, 6, 32))
  expect find_warnings(artwork, mapping, [teal, to]).size
    == if before == 7 and after is 1 | 6 { 1 } else { 0 }
}

test "a shape can all but merge with a locked one" {
  mark = Description { name: "partner", fill: hex("#0b5d5b"), locked: true }
  expect warnings_for([shape("ring", navy, ["partner"]), mark], [(navy, teal)])
    is [:nearly_merged(_)]
}
