// The routes by which a designer chooses new fills for single shapes, and asks which would work.
import error
import json { Json }
import server/http { Request, Response }
import server/verbs { Verbs }
import ./access { Designer }
import ./artwork { Touchup }
import ./holds { Suggestion }
import ./names { VariantName }
import ./review { Variant }
import ./state { database }

pub fn add_routes(edit router: http.Router<Text>) {
  router.read("GET /libraries/:id/variants/:name/touchups", show)
  router.read("GET /libraries/:id/variants/:name/suggestions", suggest)

  // A list of 500 shapes takes half of this, if their names are the longest and are all escapes.
  router.with(http.Options { max_body: 1 << 20 }, group => {
    group.write("PUT /libraries/:id/variants/:name/touchups", set)
  })
}

data Touchups is Json { touchups: List<Touchup> }

fn show(_: Designer, request: Request, id: Str, name: VariantName) -> Touchups {
  database.read(request, state => Touchups { touchups: state.variant(id, name).artwork.touchups() })
}

fn set(
  caller: Designer,
  request: Request,
  id: Str,
  name: VariantName,
  given: Touchups,
) -> Response {
  database.write(request, caller, (state, _) => {
    saved = state.variant(id, name).artwork
    artwork = saved.with_touchups(given.touchups) catch bad {
      fail error.with_field(error.bad_request("{bad.fault.message}"), "touchups[{bad.at}].shape")
    }

    // Only the same touch-ups keep the acceptance.
    if artwork != saved { state.variants.put((id, name), Variant { artwork }) }
    http.empty(204)
  })
}

data Suggestions is Json { suggestions: List<Suggestion> }

fn suggest(_: Designer, request: Request, id: Str, name: VariantName) -> Suggestions {
  database.read(request, state => {
    Suggestions { suggestions: state.variant(id, name).suggestions(state.rollover(id)) }
  })
}
