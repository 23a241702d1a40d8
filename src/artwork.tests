import ./samples { black, gold, hex, navy, shape, teal, touchup }

test "an artwork is described just as it was uploaded" {
  uploaded: Descriptions = [
    shape("field", navy, ["word", "partner"]),
    Description { name: "word", fill: gold, touches: ["field"], lettering: true },
    Description { name: "partner", fill: gold, locked: true },
  ]

  artwork = Artwork(uploaded)
  expect artwork.shapes[0].touches == [1, 2]
  expect artwork.as_uploaded() == uploaded
  expect artwork.describe([gold, navy, gold]).map(it => it.fill) == [gold, navy, gold]
}

test "two shapes that touch are one contact, under the first of them to list the other" {
  artwork = Artwork([
    shape("field", navy, ["ring", "sun"]),
    shape("sun", gold, ["field"]),
    shape("ring", gold, ["sun"]),
    shape("dot", navy),
  ])

  expect artwork.contacts() == [(0, 2), (0, 1), (2, 1)]
}

test "a shape that can't be placed is refused" {
  field = shape("field", navy)
  expect Artwork([field, field]) fails BadShape { at: 1, fault: :repeated_name }
  expect Artwork([field, shape("dot", gold, ["Field"])]) fails BadShape {
    at: 1,
    fault: :unknown_shape,
  }

  expect Artwork([shape("dot", gold, ["dot"])]) fails BadShape { at: 0, fault: :touches_itself }
  expect Artwork([field, shape("dot", gold, ["field", "field"])]) fails BadShape {
    at: 1,
    fault: :repeated_touch,
  }
}

test "a variant has 1 to 500 shapes, and at most 2,000 touches" {
  dot = shape("dot", gold, ["a", "b", "c", "d"])
  expect Descriptions.of([]) is none
  expect Descriptions.of(List.filled(500, dot)) is not none
  expect Descriptions.of(List.filled(501, shape("dot", gold))) is none
  expect Descriptions.of(List.filled(499, dot) + [shape("dot", gold, ["a", "b", "c", "d", "e"])])
    is none
}

const badge: Descriptions = [
  shape("ring", navy, ["dot"]),
  shape("dot", gold),
  Description { name: "partner", fill: gold, locked: true },
]

test "touch-ups replace the earlier ones, and are listed in the order of the shapes" {
  (ring, dot) = (touchup("ring", teal), touchup("dot", gold))
  both = Artwork(badge).with_touchups([dot, ring])
  expect both.touchups() == [ring, dot] and both.as_uploaded() == badge
  expect both.with_touchups([dot]).touchups() == [dot]
  expect both.with_touchups([]) == Artwork(badge)
}

test "a touch-up can't name an unknown shape, a locked one, or one that's already listed" {
  (name, fault) = each(
    ("Ring", TouchupFault.unknown_shape),
    ("partner", TouchupFault.locked_shape),
    ("dot", TouchupFault.repeated_shape),
  )

  expect Artwork(badge)
    .with_touchups([touchup("dot", gold), touchup(name, gold)]) fails BadTouchup { at: 1, fault }
}

fn touched_up_badge() -> Artwork {
  Artwork(badge).with_touchups([touchup("ring", teal), touchup("dot", navy)])
}

test "a copied touch-up replaces its shape's own, wherever that is, and the others stay" {
  drawn: Descriptions = [shape("dot", gold, ["rule"]), shape("rule", navy), shape("ring", navy)]
  target = Artwork(drawn).with_touchups([touchup("dot", black), touchup("rule", black)])
  made = touched_up_badge().copy_touchups_to(target)
  expect made.copied == ["ring", "dot"] and made.skipped.is_empty()
  expect made.artwork.touchups()
    == [touchup("dot", navy), touchup("rule", black), touchup("ring", teal)]
  expect made.artwork.as_uploaded() == drawn
  expect touched_up_badge().copy_touchups_to(made.artwork) == made
}

test "a touch-up isn't copied to another name, another fill or a locked shape" {
  misfit = each(shape("Ring", navy), shape("ring", hex("#1b3a6c")), Description {
    name: "ring",
    fill: navy,
    locked: true,
  })

  made = touched_up_badge().copy_touchups_to(Artwork([misfit, shape("dot", gold)]))
  expect made.copied == ["dot"] and made.skipped == ["ring"]
  expect made.artwork.touchups() == [touchup("dot", navy)]
}

test "a shape that doesn't fit is skipped, even if it has the same touch-up already" {
  target = Artwork([shape("ring", gold)]).with_touchups([touchup("ring", teal)])
  expect touched_up_badge().copy_touchups_to(target)
    == TouchupCopy { artwork: target, copied: [], skipped: ["ring", "dot"] }
}
