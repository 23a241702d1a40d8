// The routes that upload, show and remove a library's variants, in their original colors.
import error
import json { Json }
import unicode
import server/http { Request, Response }
import server/verbs { Verbs }
import ./access { Designer }
import ./artwork { Artwork, Description, Descriptions }
import ./fields { bad_field }
import ./names { VariantName }
import ./state { State, database, library_is_full, max_variants }

pub fn add_routes(edit router: http.Router<Text>) {
  router.read("GET /libraries/:id/variants/:name", show)
  router.write("DELETE /libraries/:id/variants/:name", remove)
  router.with(http.Options { max_body: 8 << 20, cpu: 5s }, group => {
    group.write("POST /libraries/:id/variants", upload)
  })
}

data Described is Json { name: VariantName, shapes: Descriptions }
data Upload is Json { variants: List<Described>, unlock: Bool = false }
data Uploaded is Json { added: Int, replaced: Int, unchanged: Int, dropped_touchups: Int }

// It's one change, so it saves all of the variants or none.
fn upload(caller: Designer, request: Request, id: Str, given: Upload) -> Response {
  artworks = request.compute(() => read_artworks(given))
  database.write(request, caller, (state, _) => {
    _ = state.library(id)
    check_spellings(state, id, artworks.keys())

    // `State.rules` would refuse it too, but other writers would wait while it was all indexed.
    if artworks.size > max_variants { fail error.conflict("{library_is_full}") }
    http.json_of(200, save(edit state, id, artworks, given.unlock))
  })
}

// A new name mustn't look the same as another, or a correction would miss the variant that it's
// for.
fn check_spellings(state: State, id: Str, names: [Text]) {
  var earlier = Set<Text>()
  for at, name in names {
    is_first = earlier.add(unicode.nfc(name))
    if state.variants.has((id, name)) { continue }
    if not is_first or state.spellings(id, name) > 0 {
      fail bad_field("variants[{at}].name", "is already there in another spelling")
    }
  }
}

// A variant with a name that's in use replaces the old one, and keeps the touch-ups that still fit.
fn save(edit state: State, id: Str, artworks: Map<Text, Artwork>, may_unlock: Bool) -> Uploaded {
  spec before = (old state).variants

  // No shape of any variant loses its lock, unless the upload says that it may.
  claim if not may_unlock {
    every key: (Text, Text) {
      (was, now) = (before.row(key)?.artwork, state.variants.row(key)?.artwork)
      now == was or not loses_lock(was, now)
    }
  }

  // An upload is refused just if one would.
  claim fails
    == (not may_unlock
      and any name, artwork in artworks { loses_lock(before.row((id, name))?.artwork, artwork) })

  var counts = Uploaded { added: 0, replaced: 0, unchanged: 0, dropped_touchups: 0 }
  for at, name in artworks.keys() {
    uploaded = artworks[name]
    saved = state.variants.get((id, name)) else {
      counts.added += 1
      _ = state.set_artwork(id, name, uploaded)
      continue
    }

    if not may_unlock and uploaded.first_lost_lock(saved.artwork) is some(shape_at) {
      refusal = error.conflict(
        "would unlock a shape, and the upload doesn't say `unlock`",
        code: "would_unlock",
      )
      fail error.with_field(refusal, "variants[{at}].shapes[{shape_at}].locked")
    }

    artwork = uploaded.with_touchups_of(saved.artwork)
    counts.dropped_touchups += saved.artwork.touchup_count() - artwork.touchup_count()
    if state.set_artwork(id, name, artwork) { counts.replaced += 1 } else { counts.unchanged += 1 }
  }

  counts
}

spec fn loses_lock(before: Artwork?, after: Artwork?) -> Bool {
  (before, after) is (some(was), some(now))
    and any shape in now.shapes { was.is_unlocked_by(shape) }
}

fn read_artworks(given: Upload) -> Map<Text, Artwork> {
  var artworks = Map<Text, Artwork>()
  for at, variant in given.variants {
    if artworks.has(variant.name) {
      fail bad_field("variants[{at}].name", "is the name of an earlier variant")
    }

    artworks[variant.name] = Artwork(variant.shapes) catch bad {
      fail bad_field("variants[{at}].shapes[{bad.at}].{bad.fault.field}", bad.fault.message)
    }
  }

  artworks
}

data Original is Json { name: Text, shapes: List<Description> }

fn show(_: Designer, request: Request, id: Str, name: VariantName) -> Original {
  database.read(request, state => Original {
    name,
    shapes: state.variant(id, name).artwork.as_uploaded(),
  })
}

fn remove(caller: Designer, request: Request, id: Str, name: VariantName) -> Response {
  database.write(request, caller, (state, _) => {
    _ = state.variant(id, name)
    state.variants.remove((id, name))
    http.empty(204)
  })
}
