// These tests run the real server on a simulated network, disk and clock.
import json
import server/scenarios { Reply, TestClient, anonymous, as_user }

with scenarios

fn with_server(scene: fn()) {
  scenarios.run(main, settings: ["OWNER_NAME=olga", "OWNER_PASSWORD=olga password"], scene)
}

fn log_in(name: Str) -> TestClient {
  as_user(name)
    .with_login(anonymous().post("/login", "name={name}&password={name}+password", :form))
}

fn add_person(caller: TestClient, name: Str, role: Str) -> Reply {
  body = json.object().put("name", name).put("password", "{name} password").put("role", role)
  caller.post("/people", body.finish())
}

fn hire(name: Str, role: Str) -> TestClient {
  expect add_person(log_in("olga"), name, role).status() == 201
  log_in(name)
}

test "only the owner adds and removes people" {
  with_server(() => {
    (olga, ada) = (log_in("olga"), hire("ada", "art_director"))
    people = ada.get("/people")
    expect people.text_at("people.0.role") == "owner"
    expect people.text_at("people.1.role") == "art_director"
    (olga_id, ada_id) = (people.text_at("people.0.id"), people.text_at("people.1.id"))

    expect add_person(ada, "dan", "designer").status() == 403
    expect add_person(olga, "dan", "owner").status() == 400
    expect add_person(olga, "ada", "designer").status() == 409
    expect ada.delete("/people/{olga_id}").status() == 403
    expect olga.delete("/people/{olga_id}").status() == 403

    expect olga.delete("/people/{ada_id}").status() == 204
    expect ada.get("/people").status() == 401
  })
}

test "a new password ends the old sessions" {
  with_server(() => {
    dan = hire("dan", "designer")
    expect dan.put("/password", `{"old_password":"a guess","password":"only mine now"}`).status()
      == 403
    changed = dan.put("/password", `{"old_password":"dan password","password":"only mine now"}`)
    expect dan.get("/people").status() == 401
    expect as_user("dan").with_login(changed).get("/people").status() == 200
    expect anonymous().post("/login", `{"name":"dan","password":"only mine now"}`).status() == 200
  })
}

test "a library needs a name, and someone who is logged in" {
  with_server(() => {
    olga = log_in("olga")
    expect olga.post("/libraries", `{"name":"Acme"}`).text_at("name") == "Acme"
    expect olga.post("/libraries", `{"name":" "}`).status() == 400
    expect anonymous().post("/libraries", `{"name":"Acme"}`).status() == 401

    expect olga.post("/logout", "").status() == 204
    expect olga.post("/libraries", `{"name":"Acme"}`).status() == 401
  })
}
