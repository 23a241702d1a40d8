// Scenes of the studio's people, their passwords, and an owner's reset.
import json
import server/scenarios { Reply, anonymous, as_user, start }
import ../main { with_server }
import ../samples { gold, navy }
import ./helpers { accept, add_person, hire, log_in, with_library }
import ./logos { locked_badge }

with scenarios

test "only the owner adds and removes people" {
  with_server(() => {
    (olga, ada) = (log_in("olga"), hire("ada", "art_director"))
    people = ada.get("/people")
    expect people.text_at("people.0.role") == "owner"
    expect people.text_at("people.1.role") == "art_director"
    (olga_id, ada_id) = (people.text_at("people.0.id"), people.text_at("people.1.id"))

    expect add_person(ada, "dan", "designer").status() == 403
    expect add_person(olga, "dan", "owner").status() == 400
    expect add_person(olga, "ada", "designer").status() == 409
    expect ada.delete("/people/{olga_id}").status() == 403
    expect olga.delete("/people/{olga_id}").status() == 403

    expect olga.delete("/people/{ada_id}").status() == 204
    expect ada.get("/people").status() == 401
  })
}

test "a new password ends the old sessions" {
  with_server(() => {
    dan = hire("dan", "designer")
    expect dan.put("/password", `{"old_password":"a guess","password":"only mine now"}`).status()
      == 403
    changed = dan.put("/password", `{"old_password":"dan password","password":"only mine now"}`)
    expect dan.get("/people").status() == 401
    expect as_user("dan").with_login(changed).get("/people").status() == 200
    expect anonymous().post("/login", `{"name":"dan","password":"only mine now"}`).status() == 200
  })
}

fn try_login(name: Str, password: Str) -> Reply {
  anonymous().post("/login", json.object().put("name", name).put("password", password).finish())
}

// Stops any server, and runs one that has to exit with these settings. Returns what it said.
fn refused_start(variables: Str) -> Text {
  if scenarios.program_is_running() { scenarios.send_sigterm() }
  server = scenarios.start_command(variables)
  expect server.wait_for_exit(10s) == 2
  server.stderr()
}

test "a start with OWNER_RESET replaces the owner's password and ends their sessions" {
  with_library(:owner, [locked_badge], [(navy, gold)], (olga, library) => {
    expect accept(olga, library, "badge").status() == 204
    dee = hire("dee", "designer")
    paths = ["/people", "{library}/preview"]
    shown = paths.map(path => dee.get(path).body)

    start(["OWNER_PASSWORD=a new password"])
    expect try_login("olga", "a new password").status() == 401
    expect try_login("olga", "olga password").status() == 200
      and olga.get("/people").status() == 200

    start(["OWNER_RESET=yes"])
    expect try_login("olga", "olga password").status() == 401
      and olga.get("/people").status() == 401
    expect try_login("olga", "a new password").status() == 200
    expect paths.map(path => dee.get(path).body) == shown

    for name in ["dee", "nobody"] {
      expect refused_start("OWNER_NAME={name} OWNER_PASSWORD=unwelcome1").contains("OWNER_NAME")
    }

    start(["OWNER_RESET="])
    expect paths.map(path => dee.get(path).body) == shown
    expect try_login("olga", "a new password").status() == 200
    expect try_login("dee", "dee password").status() == 200
  })
}

test "no start changes an account, but for a reset of an owner's to an allowed password" {
  set_time_limit(120s)
  reset = each("yes", "", "no", "true")
  name = each("olga", "OLGA", "otto", "ada", "dee", "nobody", "")
  hash = "$2b$12$" + "a".repeat(53)
  password = each("a new password", "", "short", "iloveyou", " ".repeat(9), "two\nlines here", hash)
  with_server(() => {
    start(["OWNER_NAME=otto", "OWNER_PASSWORD=otto password"])
    people = [log_in("olga"), log_in("otto"), hire("ada", "art_director"), hire("dee", "designer")]
    listed = people[3].get("/people")

    is_allowed = password == "a new password"
    is_reset = reset == "yes" and is_allowed and name is "olga" | "OLGA" | "otto"
    variables: List<Text> = [
      "OWNER_RESET={reset}",
      "OWNER_NAME={name}",
      "OWNER_PASSWORD={password}",
    ]
    if reset == "yes" and not is_reset {
      said = refused_start(variables.map(it => it.replace("=", "='") + "'").join(" "))
      expect said.contains("OWNER_NAME: ") or (not is_allowed and said.contains("OWNER_PASSWORD: "))
      expect password.is_blank() or not said.contains(password)
      start([])
    } else {
      start(variables)
    }

    for at, person in people {
      is_theirs = is_reset and person.name == name.lower_ascii()
      (old_status, new_status) = if is_theirs { (401, 200) } else { (200, 401) }
      expect person.get("/people").status() == old_status
      expect try_login(person.name, "{person.name} password").status() == old_status
      expect try_login(person.name, "a new password").status() == new_status
      expect people[3].get("/people").json_at("people.{at}") == listed.json_at("people.{at}")
    }

    adds_owner = reset != "yes" and name == "nobody" and is_allowed
    expect people[3].get("/people").int_at("people.size") == if adds_owner { 5 } else { 4 }
  })
}
