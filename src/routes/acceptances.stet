// The routes by which an art director accepts one variant, or takes that back.
import error
import json { Json }
import server/http { Request, Response }
import server/verbs { Verbs }
import ../access { ArtDirector }
import ../names { VariantName }
import ../review { Refusal }
import ../state { database }

pub fn add_routes(edit router: http.Router<Text>) {
  router.write("PUT /libraries/:id/variants/:name/acceptance", accept)
  router.write("DELETE /libraries/:id/variants/:name/acceptance", withdraw)
}

data Seen is Json { fingerprint: Text }

fn accept(
  director: ArtDirector,
  request: Request,
  id: Str,
  name: VariantName,
  seen: Seen,
) -> Response {
  database.write(request, director.caller, (state, tx) => {
    access.require_director(tx)
    var variant = state.variant(id, name)
    rollover = state.rollover(id)
    variant.accept(rollover, seen.fingerprint, tx.user_id, tx.now) catch refusal {
      fail error.conflict("{explain(refusal)}", code: "{refusal}")
    }

    state.variants.put((id, name), variant)
    http.empty(204)
  })
}

table explain(refusal: Refusal) -> Literal {
  :preview_changed => "That isn't the fingerprint of this variant's current preview."
  :held            => "This variant is held. Its preview says why."
}

fn withdraw(director: ArtDirector, request: Request, id: Str, name: VariantName) -> Response {
  database.write(request, director.caller, (state, _) => {
    var variant = state.variant(id, name)
    variant.acceptance = none
    state.variants.put((id, name), variant)
    http.empty(204)
  })
}
