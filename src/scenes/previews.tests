// Scenes of previews, and of the holds and warnings that they show.
import json
import server/scenarios
import ../artwork { Description }
import ../color { white }
import ../samples { black, gold, hex, lettering, navy, red, shape, teal, touchup }
import ./helpers {
  accept, hire, is_bad_field, kinds, set_mapping, status_of, touch_up, with_library, with_wordmark,
}
import ./logos { Logo, badge, wordmark }

with scenarios

test "a preview shows replacements, holds and warnings" {
  with_library(:designer, [wordmark, badge], [], (dan, library) => {
    expect dan.get("{library}/preview").text_at("error") == "no_mapping"

    set_mapping(dan, library, [(navy, gold)])
    shown = dan.get("{library}/preview")
    expect shown.json_at("variants.0.replacements")
      == `[{"shape":"ring","from":"#1b3a6b","to":"#f2b705","old_color":"#1b3a6b","likeness":"exact","strength":100}]`
    expect shown.json_at("variants.0.holds")
      == `[{"kind":"merged","shape":"ring","touches":"sun","fill":"#f2b705"}]`
    expect shown.json_at("variants.0.warnings")
      == `[{"kind":"unmatched","shape":"sun","fill":"#f2b705"},{"kind":"locked","shape":"partner","fill":"#1b3a6b"}]`
    expect shown.json_at("variants.1.holds")
      == `[{"kind":"low_contrast","shape":"word","touches":"field","contrast":1.81,"was":11.26,"limit":4.50}]`
    expect dan.get("{library}/variants/wordmark/preview").body == shown.json_at("variants.1")
  })
}

test "previews are filtered by status, and come in pages" {
  logos: List<Logo> = [badge, wordmark, Logo { ..wordmark, name: "a wordmark" }]
  with_library(:owner, logos, [(navy, gold), (gold, navy)], (olga, library) => {
    page = olga.get("{library}/preview?status=held&limit=1")
    rest = olga.get("{library}/preview?status=held&from={page.text_at("next")}")
    expect page.text_at("variants.0.name") == "a wordmark"
    expect rest.int_at("variants.size") == 1 and rest.text_at("variants.0.name") == "wordmark"
    expect olga.get("{library}/preview?status=ready").text_at("variants.0.name") == "badge"
  })
}

test "a page has 1 to 500 previews" {
  with_wordmark(:designer, (dan, library) => {
    expect dan.get("{library}/preview?limit=500").status() == 200
    for limit in [0, 501] {
      expect is_bad_field(dan.get("{library}/preview?limit={limit}"), "limit")
    }
  })
}

test "an art director's contrast limit decides what's held" {
  with_library(:designer, [wordmark], [(navy, gold)], (dan, library) => {
    ada = hire("ada", "art_director")
    expect dan.put("/studio", `{"contrast_limit":1.5}`).status() == 403
    for limit in ["0.99", "21.01", "1.505", "1e300"] {
      expect ada.put("/studio", "\{\"contrast_limit\":{limit}}").status() == 400
    }

    expect status_of(dan, library, "wordmark") == "held"
    expect ada.put("/studio", `{"contrast_limit":1.5}`).status() == 200
    expect dan.get("/studio").body == `{"contrast_limit":1.50}`
    expect status_of(dan, library, "wordmark") == "ready"
  })
}

test "keeping white and black leaves their near matches and tints as they were uploaded" {
  card = Logo {
    name: "card",
    shapes: [
      shape("paper", white),
      shape("panel", hex("#fafafa"), ["paper"]),
      shape("rule", hex("#808080")),
      Description { name: "partner", fill: hex("#050505"), locked: true },
    ],
  }

  with_library(:owner, [card], [(white, white), (black, black)], (olga, library) => {
    shown = olga.get("{library}/variants/card/preview")
    expect shown.text_at("status") == "ready"
    expect shown.json_at("replacements") == "[]" and shown.json_at("warnings") == "[]"

    expect accept(olga, library, "card").status() == 204
    file = olga.get("{library}/download")
    expect file.json_at("variants") == json.encode([card]) and file.json_at("exceptions") == "[]"
  })
}

test "a two-tone wordmark goes out, and the exceptions say that its halves are faint" {
  shapes: List<Description> = [
    shape("field", white),
    lettering("Ac", navy, ["field", "me"]),
    lettering("me", red, ["field"]),
  ]
  pairs = [(white, white), (navy, teal), (red, hex("#7a1f5c"))]
  with_library(:owner, [Logo { name: "acme", shapes }], pairs, (olga, library) => {
    warnings = `[{"kind":"faint_lettering","shape":"Ac","touches":"me","contrast":1.25,"was":1.72,"limit":4.50}]`
    shown = olga.get("{library}/variants/acme/preview")
    expect shown.text_at("status") == "ready" and shown.json_at("warnings") == warnings

    expect accept(olga, library, "acme").status() == 204
    file = olga.get("{library}/download")
    expect file.text_at("variants.0.name") == "acme"
    expect file.json_at("exceptions.0.warnings") == warnings
  })
}

test "shapes that all but merge go out, and the exceptions say so" {
  target = Logo { name: "target", shapes: [shape("ring", navy, ["dot"]), shape("dot", red)] }
  with_library(:owner, [target], [(navy, teal), (red, hex("#0b5d60"))], (olga, library) => {
    path = "{library}/variants/target/preview"
    warnings = `[{"kind":"nearly_merged","shape":"ring","touches":"dot","fill":"#0b5d5a","other_fill":"#0b5d60"}]`
    shown = olga.get(path)
    expect shown.text_at("status") == "ready" and shown.json_at("warnings") == warnings

    expect accept(olga, library, "target").status() == 204
    file = olga.get("{library}/download")
    expect file.int_at("variants.size") == 1 and file.json_at("exceptions.0.warnings") == warnings

    set_mapping(olga, library, [(navy, teal), (red, hex("#0b5d61"))])
    expect olga.get(path).json_at("warnings") == "[]"
  })
}

test "a fill that's already a new color is recolored, and the exceptions say so" {
  slate = hex("#5f7597")
  partner = Description { name: "partner", fill: slate, locked: true }
  shapes: List<Description> = [shape("done", slate), shape("close", hex("#5f7598")), partner]
  with_library(:owner, [Logo { name: "mixed", shapes }], [(navy, slate)], (olga, library) => {
    path = "{library}/variants/mixed/preview"
    shown = olga.get(path)
    expect shown.json_at("replacements")
      == `[{"shape":"done","from":"#5f7597","to":"#8f9eb6","old_color":"#1b3a6b","likeness":"tint","strength":70},{"shape":"close","from":"#5f7598","to":"#8f9eb6","old_color":"#1b3a6b","likeness":"tint","strength":70}]`
    warnings = `[{"kind":"already_new","shape":"done","fill":"#5f7597"},{"kind":"locked","shape":"partner","fill":"#5f7597"}]`
    expect shown.json_at("warnings") == warnings
    expect accept(olga, library, "mixed").status() == 204
    file = olga.get("{library}/download")
    expect file.int_at("variants.size") == 1 and file.json_at("exceptions.0.warnings") == warnings

    _ = touch_up(olga, library, "mixed", [touchup("done", slate)])
    expect kinds(olga.get(path), "warnings") == ["touched_up", "locked"]

    _ = touch_up(olga, library, "mixed", [])
    set_mapping(olga, library, [(navy, slate), (slate, slate)])
    kept = olga.get(path)
    expect kept.json_at("replacements") == "[]"
    expect kinds(kept, "warnings") == ["ambiguous"] and kept.text_at("warnings.0.shape") == "close"
  })
}

test "a new color that's near an old one is mentioned if it changes, and keeps its acceptance" {
  near_navy = hex("#1d3c6d")
  dot = Logo { name: "dot", shapes: [shape("dot", near_navy)] }
  with_library(:owner, [dot, badge], [(navy, gold)], (olga, library) => {
    path = "{library}/variants/dot/preview"
    _ = accept(olga, library, "dot")

    set_mapping(olga, library, [(navy, gold), (red, near_navy)])
    shown = olga.get(path)
    expect shown.text_at("replacements.0.to") == "#f2b705"
    expect shown.text_at("replacements.0.likeness") == "near"
    expect kinds(shown, "warnings") == ["already_new"] and shown.text_at("status") == "accepted"

    set_mapping(olga, library, [(navy, near_navy)])
    kept = olga.get(path)
    expect kept.json_at("replacements") == "[]" and kept.json_at("warnings") == "[]"

    set_mapping(olga, library, [(navy, gold), (gold, navy)])
    expect kinds(olga.get("{library}/variants/badge/preview"), "warnings") == ["locked"]
  })
}
