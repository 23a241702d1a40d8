// The download of a library: its accepted variants in their new colors, and its exceptions.
import error
import json { Json }
import server/http { BodyWriter, Request }
import server/verbs { Verbs }
import ../access { Designer }
import ../artwork { VariantJson }
import ../holds { Hold, find_holds }
import ../recolor { new_fills }
import ../review { Rollover, Status, Variant }
import ../state { database }
import ../warnings { ShapeFill, Warning, changes_new_color, find_warnings, mentions_touchup }

pub fn add_routes(edit router: http.Router<Text>) {
  router.with(http.Options { time_limit: 10m, cpu: 20s }, group => {
    group.stream("GET /libraries/:id/download", download)
  })
}

fn released(name: Str, variant: Variant, rollover: Rollover) -> VariantJson? {
  claim result?.shapes == variant.release(rollover)
  claim if result is some(item) { item.name == name }

  VariantJson { name, shapes: try variant.release(rollover) }
}

// A variant that was left out, or one that went out with warnings.
data Exception is Json { variant: Text, status: Status, holds: List<Hold>, warnings: List<Warning> }

fn exception(name: Str, variant: Variant, rollover: Rollover) -> Exception? {
  claim if released(name, variant, rollover) is none {
    result is some(listed) and listed.variant == name and listed.status is not :accepted
  }

  // It has all of the variant's holds and warnings, for the colors that the mapping gives it now.
  spec fills = new_fills(variant.artwork, rollover.mapping)
  spec warned = find_warnings(variant.artwork, rollover.mapping, fills, rollover.limit)
  claim (result is none) == (released(name, variant, rollover) is not none and warned.is_empty())
  claim if result is some(listed) {
    listed.variant == name
      and listed.status == variant.review(rollover).status
      and listed.holds == find_holds(variant.artwork, fills, rollover.limit)
      and listed.warnings == warned
  }

  // Nobody is told that a variant is held without being told why.
  claim if result is some(listed) { (listed.status is :held) == (listed.holds.size > 0) }

  // Nor does a touch-up go unmentioned.
  claim every shape in variant.artwork.shapes {
    shape.touchup is none or (result is some(listed) and mentions_touchup(listed.warnings, shape))
  }

  // Nor does the mapping change a new color without a word, unless that's listed as an old one too.
  claim every at, shape in variant.artwork.shapes {
    if changes_new_color(shape, rollover.mapping, fills[at]) {
      result is some(listed)
        and listed.warnings.has(:already_new(ShapeFill { shape: shape.name, fill: shape.fill }))
    }
  }

  review = variant.review(rollover)
  warnings = find_warnings(variant.artwork, rollover.mapping, review.fills, rollover.limit)
  if review.status is :accepted and warnings.is_empty() { return none }
  Exception { variant: name, status: review.status, holds: review.holds, warnings }
}

// The largest library is too big to hold as one response, so this sends a variant at a time. Both
// lists come from one snapshot, or a variant that's accepted meanwhile could be on neither.
fn download(_: Designer, edit out: http.Stream, request: Request, id: Str) {
  // A stream is stopped if it computes for too long without sending anything. So however many
  // variants a list leaves out, something is sent between the work on one and on the next.
  claim before http.Request.compute {
    after http.Request.compute returned _ {
      any http.BodyWriter.add_now(_, sent) returned _ { sent.size > 0 }
    }
  }

  state = database.state()
  rollover = state.rollover(id)
  keys = state.variants.keys_in(:under(id))
  head = http.json(200, "").as_attachment("{state.library(id).name}.json")
  out.send_with(head, body => {
    body.add(`{"variants":`)
    add_list(edit body, keys, name => request.compute(() => {
      released(name, state.variant(id, name), rollover).map(item => json.encode(item))
    }))

    body.add(`,"exceptions":`)
    add_list(edit body, keys, name => request.compute(() => {
      exception(name, state.variant(id, name), rollover).map(item => json.encode(item))
    }))

    body.add("}")
  })
}

// Adds a JSON list of the items that `encode` gives for these variants.
fn add_list(
  edit body: BodyWriter,
  keys: [(Text, Text)],
  encode: fn(Str) -> Text? fails error.Error,
) {
  body.add("[")
  var is_first = true
  for (_, name) in keys {
    if encode(name) is some(item) {
      if not is_first { body.add(",") }
      body.add(item)
      is_first = false
    }

    body.add_now(" ")  // This restarts the stream's CPU limit, and JSON ignores it.
  }

  body.add("]")
}
