// The routes that upload, show and remove a library's variants, in their original colors.
import error
import json { Json }
import unicode
import server/http { Request, Response }
import server/verbs { Verbs }
import ../access { Designer }
import ../artwork { Artwork, Descriptions, VariantJson }
import ../names { VariantName }
import ../review { Variant }
import ../state { State, database, library_is_full, max_variants }
import ./fields { bad_field }

pub fn add_routes(edit router: http.Router<Text>) {
  router.read("GET /libraries/:id/variants/:name", show)
  router.write("DELETE /libraries/:id/variants/:name", remove)
  router.with(http.Options { max_body: 8 << 20, cpu: 5s }, group => {
    group.write("POST /libraries/:id/variants", upload)
  })
}

data Upload is Json { variants: List<VariantJson<VariantName, Descriptions>>, unlock: Bool = false }
data Uploaded is Json { added: Int, replaced: Int, unchanged: Int, dropped_touchups: Int }

// One of an upload's variants, once its shapes have been checked. A list of these has all of them
// in the upload's order, so a position in it is the one that a refusal's `variants[n]` gives.
data Draft { name: Text, artwork: Artwork }

// It's one change, so it saves all of the variants or none.
//
// The order of the checks matters. Each goes through the whole upload before the next begins, so an
// upload with several faults gets the first of these, wherever in it they are:
// 1. 400 for a repeated name or a bad shape.
// 2. 404 for an unknown library.
// 3. 400 for a name in a second spelling.
// 4. 409 `conflict` for more variants than any library can have.
// 5. 409 `would_unlock` for a lost lock.
// 6. 409 `conflict` for more than this library has room for, which comes from `State.rules`.
fn upload(caller: Designer, request: Request, id: Str, given: Upload) -> Response {
  drafts = request.compute(() => read_drafts(given))
  database.write(request, caller, (state, _) => {
    _ = state.library(id)
    check_spellings(state, id, drafts)
    check_count(drafts)
    http.json_of(200, save(edit state, id, drafts, given.unlock))
  })
}

fn read_drafts(given: Upload) -> List<Draft> {
  claim if succeeds { has_distinct_names(result) }

  var drafts = List<Draft>(), earlier = Set<Str>()
  for at, variant in given.variants {
    if not earlier.add(variant.name) {
      fail bad_field("variants[{at}].name", "is the name of an earlier variant")
    }

    artwork = Artwork(variant.shapes) catch bad {
      fail bad_field("variants[{at}].shapes[{bad.at}].{bad.fault.field}", bad.fault.message)
    }

    drafts.push(Draft { name: variant.name, artwork })
  }

  drafts
}

spec fn has_distinct_names(drafts: [Draft]) -> Bool {
  every at in 0..drafts.size {
    every earlier in 0..at { drafts[earlier].name != drafts[at].name }
  }
}

// A new name mustn't look the same as another, or a correction would miss the variant that it's
// for.
fn check_spellings(state: State, id: Str, drafts: [Draft]) {
  var earlier = Set<Text>()
  for at, draft in drafts {
    is_first = earlier.add(unicode.nfc(draft.name))
    if state.variants.has((id, draft.name)) { continue }
    if not is_first or state.spellings(id, draft.name) > 0 {
      fail bad_field("variants[{at}].name", "is already there in another spelling")
    }
  }
}

// `State.rules` would refuse it too, but other writers would wait while it was all indexed.
fn check_count(drafts: [Draft]) {
  if drafts.size > max_variants { fail error.conflict("{library_is_full}") }
}

// The locks are checked on the way, so that each row is read once. A refusal undoes the whole
// change.
fn save(edit state: State, id: Str, drafts: [Draft], may_unlock: Bool) -> Uploaded {
  proved require has_distinct_names(drafts)
  spec before = (old state).variants

  // No shape of any variant loses its lock, unless the upload says that it may.
  claim if not may_unlock {
    every key: (Text, Text) {
      (was, now) = (before.row(key)?.artwork, state.variants.row(key)?.artwork)
      now == was or not loses_lock(was, now)
    }
  }

  // An upload is refused just if one would.
  claim fails
    == (not may_unlock and any draft in drafts {
      loses_lock(before.row((id, draft.name))?.artwork, draft.artwork)
    })

  var counts = Uploaded { added: 0, replaced: 0, unchanged: 0, dropped_touchups: 0 }
  for at, draft in drafts {
    saved = state.variants.get((id, draft.name))
    if not may_unlock and saved is some(earlier) { check_locks(draft, at, earlier.artwork) }
    counts.add(save_draft(edit state, id, draft, saved))
  }

  counts
}

spec fn loses_lock(before: Artwork?, after: Artwork?) -> Bool {
  (before, after) is (some(was), some(now))
    and any shape in now.shapes { was.is_unlocked_by(shape) }
}

fn check_locks(draft: Draft, at: Size, saved: Artwork) {
  shape_at = draft.artwork.first_lost_lock(saved) else return
  refusal = error.conflict(
    "would unlock a shape, and the upload doesn't say `unlock`",
    code: "would_unlock",
  )
  fail error.with_field(refusal, "variants[{at}].shapes[{shape_at}].locked")
}

type Outcome = added | replaced(dropped_touchups: Int) | unchanged

// A variant with a name that's in use replaces the old one, and keeps the touch-ups that still fit.
fn save_draft(edit state: State, id: Str, draft: Draft, saved: Variant?) -> Outcome {
  earlier = saved else {
    state.variants.put((id, draft.name), Variant { artwork: draft.artwork, acceptance: none })
    return :added
  }

  artwork = draft.artwork.with_touchups_of(earlier.artwork)
  dropped = earlier.artwork.touchup_count() - artwork.touchup_count()
  is_changed = state.replace_artwork(id, draft.name, earlier.artwork, artwork)
  if is_changed { :replaced(dropped) } else { :unchanged }
}

fn Uploaded.add(edit self, outcome: Outcome) {
  match outcome {
    :added => @added += 1
    :unchanged => @unchanged += 1
    :replaced(dropped) => {
      @replaced += 1
      @dropped_touchups += dropped
    }
  }
}

fn show(_: Designer, request: Request, id: Str, name: VariantName) -> VariantJson {
  database.read(request, state => VariantJson<Text> {
    name,
    shapes: state.variant(id, name).artwork.as_uploaded(),
  })
}

fn remove(caller: Designer, request: Request, id: Str, name: VariantName) -> Response {
  database.write(request, caller, (state, _) => {
    _ = state.variant(id, name)
    state.variants.remove((id, name))
    http.empty(204)
  })
}
