// Where a variant stands in a rollover, and what it takes for it to go out.
import codec
import json { Json }
import sha256
import ./artwork { Artwork, Description, Descriptions }
import ./color { Color, Contrast, contrast }
import ./holds { Hold, Suggestion, a_tried_color_agrees, find_holds, find_suggestions, is_sound }
import ./mappings { Mapping }
import ./recolor { is_mapped_once, new_fills }

// It keeps the fills that were accepted, and not a flag, so it only counts while the mapping still
// gives those. `by` is the art director's id.
pub data Acceptance { fills: List<Color>, by: Text, at: Moment }

pub data Variant { artwork: Artwork, acceptance: Acceptance? = none }

// What a library's variants are recolored and judged by.
pub data Rollover { mapping: Mapping, limit: Contrast }

pub type Status = ready | held | accepted
pub Status is Json

pub data Review { fills: List<Color>, holds: List<Hold>, status: Status }

// Nothing here is stored, so a status can't be left over from an earlier mapping or limit.
pub fn Variant.review(self, rollover: Rollover) -> Review {
  claim result.fills == new_fills(@artwork, rollover.mapping)
  claim result.holds == find_holds(@artwork, result.fills, rollover.limit)
  claim (result.status is :held) == not is_sound(@artwork, result.fills, rollover.limit)
  claim if result.status is not :held {
    (result.status is :accepted) == (@acceptance?.fills == result.fills)
  }

  fills = new_fills(@artwork, rollover.mapping)
  holds = find_holds(@artwork, fills, rollover.limit)
  status: Status = if not holds.is_empty() {
    :held
  } else if @acceptance?.fills == fills {
    :accepted
  } else {
    :ready
  }

  Review { fills, holds, status }
}

pub fn Variant.suggestions(self, rollover: Rollover) -> List<Suggestion> {
  fills = new_fills(@artwork, rollover.mapping)
  find_suggestions(@artwork, fills, rollover.mapping.palette(), rollover.limit)
}

// Stands for the shapes, their touch-ups and their colors, before and after. A preview shows it,
// and an art director sends it back, so that they can't accept something that changed after they
// looked.
pub fn Variant.fingerprint(self, fills: [Color]) -> Text {
  require fills.size == @artwork.shapes.size

  var seen = json.encode(@artwork.as_uploaded()) + json.encode(fills)

  // An empty list adds nothing, so that fingerprints from before there were touch-ups still hold.
  touchups = @artwork.touchups()
  if not touchups.is_empty() { seen.add(json.encode(touchups)) }
  codec.hex(sha256.sha256(seen))
}

pub type Refusal = preview_changed | held

pub fn Variant.accept(edit self, rollover: Rollover, seen: Str, by: Str, at: Moment) {
  spec fills = new_fills(old @artwork, rollover.mapping)
  claim succeeds
    == (seen == (old self).fingerprint(fills) and is_sound(old @artwork, fills, rollover.limit))
  claim if succeeds { @acceptance?.fills == fills } else { @acceptance == old @acceptance }
  claim @artwork == old @artwork

  review = @review(rollover)
  if seen != @fingerprint(review.fills) { fail Refusal.preview_changed }
  match review.status {
    :held => fail Refusal.held
    :ready => @acceptance = Acceptance { fills: review.fills, by, at }
    :accepted => {}
  }
}

// Returns the recolored shapes, if they may go out. It's the only source of a download's shapes.
pub fn Variant.release(self, rollover: Rollover) -> List<Description>? {
  claim (result is not none) == (@review(rollover).status is :accepted)
  claim if result is some(out) { out.map(shape => shape.fill) == @acceptance?.fills }
  claim if result is some(out) {
    out.size == @artwork.shapes.size and every at, shape in @artwork.shapes {
      is_mapped_once(shape, rollover.mapping, out[at].fill)
    }
  }

  // A touched-up shape goes out in the chosen color, and a partner's mark as it was uploaded.
  claim if result is some(out) {
    every at, shape in @artwork.shapes {
      (shape.touchup is none or shape.touchup == out[at].fill)
        and (not shape.locked or shape.fill == out[at].fill)
    }
  }

  // Only its fills change. Each shape keeps its name, its lock, its lettering and its touches.
  claim if result is some(out) {
    every at, shape in out { @artwork.is_described(at, shape) }
  }

  // The harm that a client would see, stated apart from the rules in holds.stet.
  claim if result is some(out) {
    every at, shape in @artwork.shapes {
      every other in shape.touches {
        if shape.fill != @artwork.shapes[other].fill { out[at].fill != out[other].fill }
      }
    }
  }

  claim if result is some(out) {
    every at, shape in @artwork.shapes {
      every other in shape.touches {
        are_locked = shape.locked and @artwork.shapes[other].locked
        if shape.lettering != @artwork.shapes[other].lettering and not are_locked {
          contrast(out[at].fill, out[other].fill) >= rollover.limit
        }
      }
    }
  }

  review = @review(rollover)
  if review.status is :accepted { @artwork.describe(review.fills) } else { none }
}

// From the upload to the download, whatever is touched up, a shape changes only in its fill, and a
// locked one not at all.
pub proof fn only_fills_change(uploaded: Descriptions, variant: Variant, rollover: Rollover) {
  claim if Artwork(uploaded) returns artwork {
    if variant.artwork.is_drawn_like(artwork) and variant.release(rollover) is some(out) {
      out.size == uploaded.size and every at, given in uploaded {
        out[at] == if given.locked { given } else { Description { ..given, fill: out[at].fill } }
      }
    }
  }
}

// A designer would be misled by a suggestion that doesn't work, or by a missing one that would.
// `touched` is the variant once the shape at `at` is touched up to this color.
pub proof fn a_suggestion_is_true(
  variant: Variant,
  rollover: Rollover,
  suggestion: Suggestion,
  at: Size,
  color: Color,
  touched: Variant,
) {
  spec shapes = variant.artwork.shapes

  require variant.artwork.has_distinct_names() and variant.suggestions(rollover).has(suggestion)
  require at < shapes.size and shapes[at].name == suggestion.shape
  require variant.artwork.contacts() returns _ and variant.review(rollover) returns _
  require touched.artwork.contacts() returns _ and touched.review(rollover) returns _
  require touched.artwork.is_drawn_like(variant.artwork)
  require every i, shape in touched.artwork.shapes {
    shape.touchup == if i == at { some(color) } else { shapes[i].touchup }
  }

  spec after = touched.review(rollover).holds
  claim suggestion.fills.has(color)
    == (rollover.mapping.is_in_palette(color)
      and not after.any(hold => hold.names(suggestion.shape)))
  claim if suggestion.fills.has(color) { after.size == suggestion.holds_left }

  (fills, tried) =
    (new_fills(variant.artwork, rollover.mapping), new_fills(touched.artwork, rollover.mapping))

  a_tried_color_agrees(
    variant.artwork,
    fills,
    rollover.mapping.palette(),
    rollover.limit,
    suggestion,
    at,
    color,
    touched.artwork,
    tried,
  )
}
