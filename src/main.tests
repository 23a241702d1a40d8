// How a scene starts the server, and the two that try every route. The rest are in scenes/.
import json
import server/access_test { Customer }
import server/request_search
import server/scenarios
import ./color { white }
import ./samples { navy, teal, touchup }
import ./scenes/helpers { accept, copy_touchups, hire, log_in, set_mapping, touch_up, upload }
import ./scenes/logos { Logo, badge, stacked, wordmark }

with scenarios

pub fn with_server(scene: fn()) {
  scenarios.run(main, settings: ["OWNER_NAME=olga", "OWNER_PASSWORD=olga password"], scene)
}

// The next two tests find each route by themselves. They start from a team that has taken a library
// through a rollover.
fn set_up_team(name: Str) -> Customer {
  olga = log_in("olga")
  (director, designer) =
    (hire("{name}.director", "art_director"), hire("{name}.designer", "designer"))
  library = "/libraries/{designer.post("/libraries", json.object().put("name", name).finish()).text_at("id")}"
  _ = upload(designer, library, [Logo { ..wordmark, name }, badge, stacked])
  set_mapping(designer, library, [(navy, teal)])
  _ = touch_up(designer, library, name, [touchup("word", white)])
  _ = copy_touchups(designer, library, name, ["badge", "stacked"])
  _ = accept(director, library, name)
  for path in ["", "/preview", "/touchups", "/suggestions"] {
    _ = designer.get("{library}/variants/{name}{path}")
  }

  passwords =
    json.object().put("old_password", "{name}.spare password").put("password", "only mine now")
  _ = hire("{name}.spare", "designer").put("/password", passwords.finish())

  Customer {
    people: [olga, director, designer],
    refused: [
      (director, "POST DELETE /people/*"),
      (designer, "POST DELETE /people/*"),
      (designer, "PUT /studio"),
      (designer, "DELETE /libraries/:id"),
      (designer, "PUT DELETE /libraries/:id/variants/:name/acceptance"),
    ],
  }
}

test "each route refuses strangers, and the roles that it isn't for" {
  set_time_limit(5m)
  access_test.run(with_server, set_up_team, [:shared("/*")])
}

test "no sequence of requests breaks a rule" (seed: request_search.Seed) {
  request_search.run(with_server, seed, set_up_team)
}
