// The routes by which a designer chooses new fills for single shapes, asks which would work, and
// copies them to other variants.
import json { Json }
import server/http { Request, Response }
import server/verbs { Verbs }
import ../access { Designer }
import ../artwork { Touchup, TouchupCopy }
import ../holds { Suggestion }
import ../names { Name, VariantName }
import ../review { Variant }
import ../state { State, database }
import ./fields { bad_field }

pub fn add_routes(edit router: http.Router<Text>) {
  router.read("GET /libraries/:id/variants/:name/touchups", show)
  router.read("GET /libraries/:id/variants/:name/suggestions", suggest)

  // A list of 500 shapes takes half of this, if their names are the longest and are all escapes.
  // The names of 100 variants take a tenth.
  router.with(http.Options { max_body: 1 << 20 }, group => {
    group.write("PUT /libraries/:id/variants/:name/touchups", set)
    group.write("POST /libraries/:id/variants/:name/touchups/copy", copy_to_others)
  })
}

data Touchups is Json { touchups: List<Touchup> }

fn show(_: Designer, request: Request, id: Str, name: VariantName) -> Touchups {
  database.read(request, state => Touchups { touchups: state.variant(id, name).artwork.touchups() })
}

fn set(
  caller: Designer,
  request: Request,
  id: Str,
  name: VariantName,
  given: Touchups,
) -> Response {
  database.write(request, caller, (state, _) => {
    saved = state.variant(id, name).artwork
    artwork = saved.with_touchups(given.touchups) catch bad {
      fail bad_field("touchups[{bad.at}].shape", bad.fault.message)
    }

    _ = state.replace_artwork(id, name, saved, artwork)
    http.empty(204)
  })
}

data Suggestions is Json { suggestions: List<Suggestion> }

fn suggest(_: Designer, request: Request, id: Str, name: VariantName) -> Suggestions {
  database.read(request, state => {
    Suggestions { suggestions: state.variant(id, name).suggestions(state.rollover(id)) }
  })
}

// They're plain texts, so that a name that no variant could have is refused in its turn.
type Targets = List<Text> where 1 <= it.size <= 100, "must have 1 to 100 names"

data CopyTo is Json { to: Targets }
data CopyResult is Json { variant: Text, copied: List<Name>, skipped: List<Name> }
data CopyResults is Json { results: List<CopyResult> }

// It's one change, so it's saved for all of the targets or for none.
fn copy_to_others(
  caller: Designer,
  request: Request,
  id: Str,
  name: VariantName,
  given: CopyTo,
) -> Response {
  database.write(request, caller, (state, _) => {
    http.json_of(200, CopyResults { results: copy_touchups(edit state, id, name, given.to) })
  })
}

fn copy_touchups(edit state: State, id: Str, from: Str, to: [Text]) -> List<CopyResult> {
  spec before = (old state).variants

  claim succeeds
    == ((old state).libraries.row(id) is not none
      and before.row((id, from)) is not none
      and every at, name in to {
        name != from and not to[..at].has(name) and before.row((id, name)) is not none
      })

  // Each target is saved with what was copied to it, and that's what its result says.
  claim if succeeds {
    result.size == to.size and every at, name in to {
      is_copied(
        before.row((id, from)),
        before.row((id, name)),
        state.variants.row((id, name)),
        result[at],
      ) and result[at].variant == name
    }
  }

  // No other variant changes, in any library, and nor does the source.
  claim every key: (Text, Text) {
    if key.0 != id or key.1 == from or not to.has(key.1) {
      state.variants.row(key) == before.row(key)
    }
  }

  source = state.variant(id, from).artwork
  var results = List<CopyResult>()
  for at, name in to {
    // Each target's row is as it was before the copy until its turn comes.
    invariant every key: (Text, Text) {
      if key.0 != id or not to[..at].has(key.1) { state.variants.row(key) == before.row(key) }
    }

    if name == from {
      fail bad_field("to[{at}]", "is the variant that's being copied from")
    }

    if to[..at].has(name) { fail bad_field("to[{at}]", "repeats an earlier name") }
    target = state.variants.get((id, name))
      else fail bad_field("to[{at}]", "names a variant that isn't in this library")

    TouchupCopy { artwork, copied, skipped } = source.copy_touchups_to(target.artwork)
    _ = state.replace_artwork(id, name, target.artwork, artwork)
    results.push(CopyResult { variant: name, copied, skipped })
  }

  results
}

spec fn is_copied(source: Variant?, before: Variant?, after: Variant?, answer: CopyResult) -> Bool {
  (source, before, after) is (some(from), some(was), some(now))
    and from.artwork.copy_touchups_to(was.artwork)
      == TouchupCopy { artwork: now.artwork, copied: answer.copied, skipped: answer.skipped }
    and now.acceptance == if now.artwork == was.artwork { was.acceptance } else { none }
}
