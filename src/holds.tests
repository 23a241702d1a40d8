import ./color { white }
import ./samples { black, gold, hex, lettering, navy, shape, teal }

test "touching shapes that differed are held once, whichever of them lists the other" {
  (field_lists, sun_lists) = each((true, false), (false, true), (true, true))
  artwork = Artwork([
    shape("field", navy, if field_lists { ["sun"] } else { [] }),
    shape("sun", gold, if sun_lists { ["field"] } else { [] }),
  ])

  expect find_holds(artwork, [teal, teal], 4.5) is [:merged(merge)] and merge.fill == teal
  expect find_holds(artwork, [gold, navy], 4.5).is_empty()
}

test "shapes may share a color if they always did, or if they don't touch" {
  artwork = Artwork([shape("left", navy, ["right"]), shape("right", navy), shape("sun", gold)])
  expect find_holds(artwork, [teal, teal, teal], 4.5).is_empty()
}

test "lettering is held below the limit, and not at it" {
  artwork = Artwork([shape("field", white, ["word"]), lettering("word", black)])
  fills = [white, hex("#767676")]
  expect find_holds(artwork, fills, 4.54).is_empty()
  expect find_holds(artwork, fills, 4.55) == [
    :low_contrast(LowContrast {
      shape: "word",
      touches: "field",
      contrast: 4.54,
      was: 21,
      limit: 4.55,
    }),
  ]
}

test "lettering has to stand out from everything that it touches" {
  artwork = Artwork([
    shape("field", white),
    shape("band", gold),
    lettering("word", navy, ["field", "band"]),
  ])
  expect find_holds(artwork, [white, teal, navy], 4.5) is [:low_contrast(low)]
    and low.touches == "band"
}

test "lettering that was already too faint is held" {
  fill = each(gold, white)
  artwork = Artwork([shape("field", white), lettering("word", fill, ["field"])])
  expect find_holds(artwork, [white, fill], 4.5) is [:low_contrast(low)] and low.was == low.contrast
}

test "joined letters need no contrast, unless they part or merge" {
  joined = Artwork([lettering("f", navy, ["i"]), lettering("i", navy)])
  expect find_holds(joined, [teal, teal], 4.5).is_empty()
  expect find_holds(joined, [teal, navy], 4.5) is [:low_contrast(_)]

  shadowed = Artwork([lettering("word", gold, ["shadow"]), lettering("shadow", navy)])
  expect find_holds(shadowed, [teal, teal], 4.5) is [:merged(_), :low_contrast(_)]
}

test "every hold is listed, with its own shapes and ratios" {
  artwork = Artwork([
    shape("field", white, ["word", "band"]),
    shape("band", gold, ["field"]),
    lettering("word", black, ["band"]),
  ])

  low = LowContrast { shape: "word", touches: "field", contrast: 1.46, was: 21, limit: 4.5 }
  expect find_holds(artwork, [teal, teal, navy], 4.5) == [
    :low_contrast(low),
    :merged(Merge { shape: "field", touches: "band", fill: teal }),
    :low_contrast(LowContrast { ..low, touches: "band", was: 11.55 }),
  ]
}
