// These tests run the real server on a simulated network, disk and clock.
import server/scenarios { TestClient, anonymous, as_user }

with scenarios

fn with_server(scene: fn()) {
  scenarios.run(main, settings: ["OWNER_NAME=olga", "OWNER_PASSWORD=olga password"], scene)
}

fn log_in(name: Str) -> TestClient {
  as_user(name)
    .with_login(anonymous().post("/login", "name={name}&password={name}+password", :form))
}

test "a library needs a name, and someone who is logged in" {
  with_server(() => {
    olga = log_in("olga")
    expect olga.post("/libraries", `{"name":"Acme"}`).text_at("name") == "Acme"
    expect olga.post("/libraries", `{"name":" "}`).status() == 400
    expect anonymous().post("/libraries", `{"name":"Acme"}`).status() == 401

    expect olga.post("/logout", "").status() == 204
    expect olga.post("/libraries", `{"name":"Acme"}`).status() == 401
  })
}
