// The routes for libraries, each of which holds one client's logo variants and their mapping.
import json { Json }
import server/http { Created, Reply, Request, Response }
import server/verbs { Verbs }
import ../access { ArtDirector, Designer }
import ../mappings { Mapping }
import ../names { Name }
import ../state { database, Library }

pub fn add_routes(edit router: http.Router<Text>) {
  router.read("GET /libraries", list)
  router.write("POST /libraries", create)
  router.read("GET /libraries/:id", show)
  router.write("DELETE /libraries/:id", remove)
  router.write("PUT /libraries/:id/mapping", set_mapping)
}

data Listing is Json { id: Text, name: Text }
data Listings is Json { libraries: List<Listing>, next: Text? }

type PageSize = Int where 1 <= it <= 200
data Wanted is http.Query { from: Text = "", limit: PageSize = 50 }

fn list(_: Designer, request: Request, wanted: Wanted) -> Listings {
  database.read(request, state => {
    page = state.libraries.all()
      .page(wanted.from, wanted.limit, (id, library) => Listing { id, name: library.name })
    Listings { libraries: page.items, next: page.next }
  })
}

data NewLibrary is Json { name: Name }

fn create(caller: Designer, request: Request, new: NewLibrary) -> Response {
  database.write(request, caller, (state, tx) => {
    id = tx.new_id()
    state.libraries.insert(id, Library { name: new.name })
    Created(Listing { id, name: new.name }).respond()
  })
}

data Contents is Json { id: Text, name: Text, mapping: Mapping?, variants: List<Text> }

fn show(_: Designer, request: Request, id: Str) -> Contents {
  database.read(request, state => {
    Library { name, mapping } = state.library(id)
    Contents { id, name, mapping, variants: state.variants.keys_in(:under(id)).map(key => key.1) }
  })
}

fn remove(director: ArtDirector, request: Request, id: Str) -> Response {
  database.write(request, director.caller, (state, _) => {
    _ = state.library(id)
    state.libraries.remove(id)
    _ = state.variants.remove_range(:under(id))
    http.empty(204)
  })
}

// The new mapping takes the old one's place, and isn't applied on top of it.
fn set_mapping(caller: Designer, request: Request, id: Str, mapping: Mapping) -> Response {
  database.write(request, caller, (state, _) => {
    state.libraries.put(id, Library { ..state.library(id), mapping })
    http.json_of(200, mapping)
  })
}
