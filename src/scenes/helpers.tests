// The requests and the setup that scenes share. A scene is a test that runs the real server on a
// simulated network, disk and clock.
import json { Json }
import server/scenarios { Reply, TestClient, anonymous, as_user }
import ../access { Role }
import ../artwork { Touchup }
import ../color { Color, white }
import ../main { with_server }
import ../model { Advice }
import ../samples { mapping_of, navy, teal }
import ./logos { Logo, wordmark }

with scenarios

pub fn log_in(name: Str) -> TestClient {
  as_user(name)
    .with_login(anonymous().post("/login", "name={name}&password={name}+password", :form))
}

pub fn add_person(caller: TestClient, name: Str, role: Str) -> Reply {
  body = json.object().put("name", name).put("password", "{name} password").put("role", role)
  caller.post("/people", body.finish())
}

pub fn hire(name: Str, role: Str) -> TestClient {
  expect add_person(log_in("olga"), name, role).status() == 201
  log_in(name)
}

pub fn is_bad_field(reply: Reply, field: Str) -> Bool {
  reply.status() == 400 and reply.text_at("field") == field
}

pub fn with_key(caller: TestClient, key: Str) -> TestClient {
  caller.with_header("idempotency-key", key)
}

data Upload is Json { variants: List<Logo>, unlock: Bool? }

// The request has no `unlock` unless one is given.
pub fn upload(caller: TestClient, library: Str, logos: List<Logo>, unlock: Bool? = none) -> Reply {
  caller.post("{library}/variants", json.encode(Upload { variants: logos, unlock }))
}

pub fn set_mapping(caller: TestClient, library: Str, pairs: [(Color, Color)]) {
  expect caller.put("{library}/mapping", json.encode(mapping_of(pairs))).status() == 200
}

// Returns the new library's path. Without any pairs, it has no mapping.
pub fn new_library(
  caller: TestClient,
  logos: List<Logo> = [],
  pairs: [(Color, Color)] = [],
) -> Text {
  library = "/libraries/{caller.post("/libraries", `{"name":"Acme"}`).text_at("id")}"
  if not logos.is_empty() { expect upload(caller, library, logos).status() == 200 }
  if not pairs.is_empty() { set_mapping(caller, library, pairs) }
  library
}

// Starts the server, and gives the scene someone in this role and the library that they've made.
pub fn with_library(
  role: Role,
  logos: List<Logo>,
  pairs: [(Color, Color)],
  scene: fn(TestClient, Str),
) {
  with_server(() => {
    caller = match role {
      :designer => hire("dan", "designer")
      :art_director => hire("ada", "art_director")
      :owner => log_in("olga")
    }

    scene(caller, new_library(caller, logos, pairs))
  })
}

// Its library has just the wordmark, which is ready to be accepted.
pub fn with_wordmark(role: Role, scene: fn(TestClient, Str)) {
  with_library(role, [wordmark], [(navy, teal), (white, white)], scene)
}

pub fn status_of(caller: TestClient, library: Str, name: Str) -> Text {
  caller.get("{library}/variants/{name}/preview").text_at("status")
}

pub fn kinds(shown: Reply, list: Str) -> List<Text> {
  List.filled_by(shown.int_at("{list}.size"), i => shown.text_at("{list}.{i}.kind"))
}

pub fn fingerprint(caller: TestClient, library: Str, name: Str) -> Text {
  caller.get("{library}/variants/{name}/preview").text_at("fingerprint")
}

pub fn accept_as_seen(caller: TestClient, library: Str, name: Str, seen: Str) -> Reply {
  caller.put(
    "{library}/variants/{name}/acceptance",
    json.object().put("fingerprint", seen).finish(),
  )
}

pub fn accept(caller: TestClient, library: Str, name: Str) -> Reply {
  accept_as_seen(caller, library, name, fingerprint(caller, library, name))
}

pub fn touch_up(caller: TestClient, library: Str, name: Str, touchups: List<Touchup>) -> Reply {
  caller.put("{library}/variants/{name}/touchups", json.object().put("touchups", touchups).finish())
}

pub fn touchups_of(caller: TestClient, library: Str, name: Str) -> List<Touchup> {
  json.decode<List<Touchup>>(caller.get("{library}/variants/{name}/touchups").json_at("touchups"))
}

pub fn suggestions_for(caller: TestClient, library: Str, name: Str) -> List<Advice> {
  reply = caller.get("{library}/variants/{name}/suggestions")
  json.decode_strict<List<Advice>>(reply.json_at("suggestions"))
}

pub fn copy_touchups(caller: TestClient, library: Str, from: Str, to: List<Text>) -> Reply {
  caller.post("{library}/variants/{from}/touchups/copy", json.object().put("to", to).finish())
}

pub data Copied is json.Json { variant: Text, copied: List<Text> = [], skipped: List<Text> = [] }

pub fn results_of(reply: Reply) -> List<Copied> {
  expect reply.status() == 200
  json.decode_strict<List<Copied>>(reply.json_at("results"))
}
