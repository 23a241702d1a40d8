// Scenes that create, list, show and remove libraries, and set their mappings.
import json
import server/scenarios { anonymous }
import ../color { Color }
import ../main { with_server }
import ../mappings { MappingEntry }
import ../samples { black, gold, mapping_of, navy, teal }
import ./helpers {
  accept, hire, is_bad_field, log_in, new_library, set_mapping, status_of, with_library,
  with_wordmark,
}
import ./logos { badge, wordmark }

with scenarios

test "a library needs a name, and someone who is logged in" {
  with_server(() => {
    olga = log_in("olga")
    expect olga.post("/libraries", `{"name":"Acme"}`).text_at("name") == "Acme"
    expect olga.post("/libraries", `{"name":" "}`).status() == 400
    expect anonymous().post("/libraries", `{"name":"Acme"}`).status() == 401

    expect olga.post("/logout", "").status() == 204
    expect olga.post("/libraries", `{"name":"Acme"}`).status() == 401
  })
}

test "a library shows its variants and its latest mapping" {
  with_library(:designer, [wordmark, badge], [], (dan, library) => {
    set_mapping(dan, library, [(navy, gold), (gold, navy)])
    set_mapping(dan, library, [(navy, teal)])
    expect dan.put("{library}/mapping", `{"colors":[{"from":"navy","to":"#000000"}]}`)
        .text_at("field")
      == "colors[0].from"

    shown = dan.get(library)
    expect shown.json_at("variants") == `["badge","wordmark"]`
    expect shown.json_at("mapping")
      == `{"colors":[{"from":"#1b3a6b","to":"#0b5d5a"}],"tolerance":6}`
  })
}

test "a mapping that's past a limit is refused, and ends no acceptance" {
  with_wordmark(:art_director, (ada, library) => {
    expect accept(ada, library, "wordmark").status() == 204
    colors = mapping_of([(navy, black)]).colors
    for tolerance in [33, -1] {
      body = json.object().put("colors", colors).put("tolerance", tolerance)
      expect is_bad_field(ada.put("{library}/mapping", body.finish()), "tolerance")
    }

    too_many =
      List.filled_by(101, i => MappingEntry { from: Color { ..black, red: u8(i) }, to: gold })
    overlong = json.object().put("colors", too_many)
    expect is_bad_field(ada.put("{library}/mapping", overlong.finish()), "colors")
    expect status_of(ada, library, "wordmark") == "accepted"
  })
}

test "a page has 1 to 200 libraries" {
  with_wordmark(:designer, (dan, _) => {
    expect dan.get("/libraries?limit=200").status() == 200
    for limit in [0, 201] {
      expect is_bad_field(dan.get("/libraries?limit={limit}"), "limit")
    }
  })
}

test "libraries are listed in pages, and only an art director removes one" {
  with_server(() => {
    (dan, ada) = (hire("dan", "designer"), hire("ada", "art_director"))
    (first, second) = (new_library(dan, [badge]), new_library(dan, [badge]))
    page = dan.get("/libraries?limit=1")
    rest = dan.get("/libraries?from={page.text_at("next")}")
    expect [page, rest].map(it => "/libraries/{it.text_at("libraries.0.id")}") == [first, second]

    expect dan.delete(first).status() == 403
    expect ada.delete(first).status() == 204
    expect dan.get(first).status() == 404 and dan.get("{first}/variants/badge").status() == 404
    expect dan.get("{second}/variants/badge").status() == 200
  })
}
