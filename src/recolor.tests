import ./artwork { Description }
import ./color { white }
import ./mappings { MappingEntry }
import ./model { Ink, Paint, Plan }
import ./samples { gold, hex, mapping_of, navy, shape, teal, touchup }

test "two colors are swapped, with their tints, and a partner's mark is left alone" {
  artwork = Artwork([
    shape("field", navy),
    shape("sun", gold),
    shape("haze", navy.tint(40)),
    shape("cloud", white),
    Description { name: "partner", fill: navy, locked: true },
  ])

  swap = mapping_of([(navy, gold), (gold, navy)])
  expect new_fills(artwork, swap) == [gold, navy, gold.tint(40), white, navy]
  expect replacements(artwork, swap).map(replacement => replacement.shape)
    == ["field", "sun", "haze"]
}

test "a replacement says how its fill was recognized" {
  drifted = hex("#1d3a69")
  artwork = Artwork([shape("drifted", drifted), shape("haze", navy.tint(40)), shape("sun", gold)])
  expect replacements(artwork, mapping_of([(navy, teal), (gold, gold)])) == [
    Replacement {
      shape: "drifted",
      from: drifted,
      to: teal,
      old_color: navy,
      likeness: :near,
      strength: 100,
    },
    Replacement {
      shape: "haze",
      from: navy.tint(40),
      to: teal.tint(40),
      old_color: navy,
      likeness: :tint,
      strength: 40,
    },
  ]
}

test "keeping one more color gives no fill a color that it wouldn't have had" (
  plan: Plan,
  kept: Ink,
  paint: Paint,
) {
  (color, planned) = (kept.color(), plan.mapping())
  others = planned.colors.filter(entry => entry.from != color)
  keeping = Mapping { ..planned, colors: others + [MappingEntry { from: color, to: color }] }

  artwork = Artwork([shape("dot", paint.color())])
  expect new_fills(artwork, keeping) is [fill]
    and (fill == paint.color()
      or [fill] == new_fills(artwork, Mapping { ..planned, colors: others }))
}

test "a touch-up is never mapped, and is a replacement unless it's the uploaded fill" {
  artwork = Artwork([shape("field", navy), shape("cloud", white), shape("sun", gold)])
    .with_touchups([touchup("field", navy), touchup("cloud", gold)])
  swap = mapping_of([(navy, gold), (gold, navy)])
  expect new_fills(artwork, swap) == [navy, gold, navy]
  expect replacements(artwork, swap) is [cloud, sun]
    and sun.likeness is :exact
    and cloud == Replacement { shape: "cloud", from: white, to: gold, likeness: :touchup }
}
