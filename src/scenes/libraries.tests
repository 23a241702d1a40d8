// Scenes that create, list, show and remove libraries, and set their mappings.
import server/scenarios { anonymous }
import ../main { with_server }
import ../samples { gold, navy, teal }
import ./helpers { hire, log_in, new_library, set_mapping, with_library }
import ./logos { badge, wordmark }

with scenarios

test "a library needs a name, and someone who is logged in" {
  with_server(() => {
    olga = log_in("olga")
    expect olga.post("/libraries", `{"name":"Acme"}`).text_at("name") == "Acme"
    expect olga.post("/libraries", `{"name":" "}`).status() == 400
    expect anonymous().post("/libraries", `{"name":"Acme"}`).status() == 401

    expect olga.post("/logout", "").status() == 204
    expect olga.post("/libraries", `{"name":"Acme"}`).status() == 401
  })
}

test "a library shows its variants and its latest mapping" {
  with_library(:designer, [wordmark, badge], [], (dan, library) => {
    set_mapping(dan, library, [(navy, gold), (gold, navy)])
    set_mapping(dan, library, [(navy, teal)])
    expect dan.put("{library}/mapping", `{"colors":[{"from":"navy","to":"#000000"}]}`)
        .text_at("field")
      == "colors[0].from"

    shown = dan.get(library)
    expect shown.json_at("variants") == `["badge","wordmark"]`
    expect shown.json_at("mapping")
      == `{"colors":[{"from":"#1b3a6b","to":"#0b5d5a"}],"tolerance":6}`
  })
}

test "libraries are listed in pages, and only an art director removes one" {
  with_server(() => {
    (dan, ada) = (hire("dan", "designer"), hire("ada", "art_director"))
    (first, second) = (new_library(dan, [badge]), new_library(dan, [badge]))
    page = dan.get("/libraries?limit=1")
    rest = dan.get("/libraries?from={page.text_at("next")}")
    expect [page, rest].map(it => "/libraries/{it.text_at("libraries.0.id")}") == [first, second]

    expect dan.delete(first).status() == 403
    expect ada.delete(first).status() == 204
    expect dan.get(first).status() == 404 and dan.get("{first}/variants/badge").status() == 404
    expect dan.get("{second}/variants/badge").status() == 200
  })
}
