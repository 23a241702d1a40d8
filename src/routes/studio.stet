// The routes for the studio's contrast limit, which applies to every library.
import json { Json }
import server/http { Request, Response }
import server/verbs { Verbs }
import ../access { ArtDirector, Designer }
import ../color { Contrast }
import ../state { database }

pub fn add_routes(edit router: http.Router<Text>) {
  router.read("GET /studio", show)
  router.write("PUT /studio", set)
}

data Studio is Json { contrast_limit: Contrast }

fn show(_: Designer) -> Studio { Studio { contrast_limit: database.state().contrast_limit } }

fn set(director: ArtDirector, request: Request, studio: Studio) -> Response {
  database.write(request, director.caller, (state, tx) => {
    access.require_director(tx)
    state.contrast_limit = studio.contrast_limit
    http.json_of(200, studio)
  })
}
