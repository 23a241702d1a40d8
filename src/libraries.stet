// The routes for libraries, each of which holds one client's logo variants.
import json { Json }
import server/http { Created, Reply, Request, Response }
import server/verbs { Verbs }
import ./access { Designer }
import ./names { Name }
import ./state { database, Library }

pub fn add_routes(edit router: http.Router<Text>) { router.write("POST /libraries", create) }

data NewLibrary is Json { name: Name }
data Listing is Json { id: Text, name: Text }

fn create(caller: Designer, request: Request, new: NewLibrary) -> Response {
  database.write(request, caller, (state, tx) => {
    id = tx.new_id()
    state.libraries.insert(id, Library { name: new.name })
    Created(Listing { id, name: new.name }).respond()
  })
}
