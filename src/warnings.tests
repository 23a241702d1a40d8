import ./artwork { Description, Descriptions }
import ./color { white }
import ./recolor
import ./samples { black, gold, hex, lettering, mapping_of, navy, shape, teal }

fn warnings_for(shapes: Descriptions, pairs: [(Color, Color)]) -> List<Warning> {
  (artwork, mapping) = (Artwork(shapes), mapping_of(pairs))
  find_warnings(artwork, mapping, recolor.new_fills(artwork, mapping))
}

test "a locked mark is mentioned only if it would have changed" {
  marks: Descriptions =
    [navy, gold, white].map(fill => Description { name: "{fill}", fill, locked: true })
  expect warnings_for(marks, [(navy, teal), (gold, gold)])
    == [:locked(Kept { shape: "#1b3a6b", fill: navy })]
}

test "a fill that isn't recognized is mentioned, unless it's mapped to itself" {
  shapes: Descriptions = [shape("field", navy), shape("cloud", white)]
  expect warnings_for(shapes, [(navy, teal)]) == [:unmatched(Kept { shape: "cloud", fill: white })]
  expect warnings_for(shapes, [(navy, teal), (white, white)]).is_empty()
}

test "pure white is unmatched beside an old off-white, whose other near matches are replaced" {
  (snow, frost) = (hex("#fafafa"), hex("#fcfcfc"))
  shapes: Descriptions = [shape("paper", white), shape("panel", snow), shape("edge", frost)]
  expect recolor.new_fills(Artwork(shapes), mapping_of([(snow, navy)])) == [white, navy, navy]
  expect warnings_for(shapes, [(snow, navy)]) == [:unmatched(Kept { shape: "paper", fill: white })]
}

test "a locked white mark isn't mentioned because of an old off-white" {
  mark = Description { name: "partner", fill: white, locked: true }
  expect warnings_for([mark], [(hex("#fafafa"), navy)]).is_empty()
}

test "a fill that fits two old colors is mentioned" {
  (gray, silver) = (hex("#7f7f7f"), hex("#bfbfbf"))
  expect warnings_for([shape("rule", silver)], [(black, teal), (gray, gold)])
    == [:ambiguous(Guess { shape: "rule", fill: silver, taken_for: gray, also_fits: black })]
}

test "so is a near match of one old color that's a tint of another" {
  (mist, cream) = (hex("#eeeeee"), hex("#ffe9c0"))
  expect warnings_for([shape("haze", navy.tint(10))], [(navy, teal), (mist, cream)])
    == [:ambiguous(Guess { shape: "haze", fill: navy.tint(10), taken_for: mist, also_fits: navy })]
}

test "a fill isn't ambiguous if it's listed itself, or fits just one old color in two ways" {
  pairs = [(navy, teal), (navy.tint(50), gold)]
  expect warnings_for([shape("haze", each(navy.tint(50), navy.tint(98)))], pairs).is_empty()
}

test "a fill that stays with a kept color is ambiguous if another old color would replace it" {
  (fill, other) = (hex("#1d3c6d"), hex("#203f70"))
  pairs = [(navy, navy), (other, teal)]
  expect recolor.new_fills(Artwork([shape("dot", fill)]), mapping_of(pairs)) == [fill]
  expect warnings_for([shape("dot", fill)], pairs)
    == [:ambiguous(Guess { shape: "dot", fill, taken_for: navy, also_fits: other })]
}

test "a kept color's result is the uploaded fill, in judging what's ambiguous" {
  (fill, other) = (hex("#1d3c6d"), hex("#203f70"))
  expect warnings_for([shape("dot", fill)], [(navy, navy), (other, each(other, fill))]).is_empty()
  expect warnings_for([shape("dot", fill)], [(navy, other), (other, other)])
    == [:ambiguous(Guess { shape: "dot", fill, taken_for: navy, also_fits: other })]
}

test "lettering is mentioned if there's nothing to read it against" {
  shapes: Descriptions = [
    shape("field", gold, ["listed"]),
    lettering("listed", navy),
    lettering("lists", navy, ["field"]),
    lettering("alone", navy),
    lettering("f", navy, ["i"]),
    lettering("i", navy),
  ]

  expect warnings_for(shapes, [(navy, teal), (gold, white)])
    == ["alone", "f", "i"].map(name => Warning.unchecked_lettering(Unchecked { shape: name }))
}
