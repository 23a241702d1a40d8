// Scenes of touch-ups, and of the colors that are suggested for them.
import json
import tasks
import server/scenarios { kill, start }
import ../artwork { Description }
import ../color { Color, white }
import ../model { Advice }
import ../samples { black, gold, hex, lettering, navy, red, shape, teal, touchup }
import ./helpers {
  accept, accept_as_seen, fingerprint, hire, is_bad_field, kinds, log_in, set_mapping, status_of,
  suggestions_for, touch_up, touchups_of, upload, with_key, with_library, with_wordmark,
}
import ./logos { Logo, badge, swap, word_in_navy, wordmark }

with scenarios

test "a touch-up lifts a hold, outlasts a crash, and goes out with a warning" {
  with_library(:designer, [wordmark], swap, (dan, library) => {
    path = "{library}/variants/wordmark"
    expect dan.get("{path}/preview").json_at("holds.0.contrast") == "1.81"
    expect touch_up(dan, library, "wordmark", [touchup("word", navy)]).status() == 204
    shown = dan.get("{path}/preview")
    expect shown.text_at("status") == "ready" and shown.json_at("warnings") == "[{word_in_navy}]"
    expect shown.json_at("replacements")
      == `[{"shape":"field","from":"#1b3a6b","to":"#f2b705","old_color":"#1b3a6b","likeness":"exact","strength":100},{"shape":"word","from":"#ffffff","to":"#1b3a6b","likeness":"touchup"}]`
    expect dan.get("{library}/download").json_at("variants") == "[]"

    expect accept(log_in("olga"), library, "wordmark").status() == 204
    kill()
    start([])
    file = dan.get("{library}/download")
    expect file.json_at("variants.0.shapes")
      == json.encode([shape("field", gold), lettering("word", navy, ["field"])])
    expect file.json_at("exceptions.0.warnings") == "[{word_in_navy}]"
    expect dan.get(path).body == json.encode(wordmark)
    expect dan.get("{path}/touchups").body == `{"touchups":[{"shape":"word","fill":"#1b3a6b"}]}`
  })
}

test "a touch-up outlasts a new mapping, and changing it ends the acceptance for good" {
  with_library(:designer, [wordmark], swap, (dan, library) => {
    (olga, path) = (log_in("olga"), "{library}/variants/wordmark/preview")
    _ = touch_up(dan, library, "wordmark", [touchup("word", navy)])
    seen = fingerprint(olga, library, "wordmark")
    _ = accept_as_seen(olga, library, "wordmark", seen)
    expect touch_up(dan, library, "wordmark", [touchup("word", navy)]).status() == 204
    expect status_of(dan, library, "wordmark") == "accepted"

    set_mapping(dan, library, [(navy, gold), (gold, teal), (red, gold), (white, white)])
    off_palette = `{"kind":"off_palette","shape":"word","fill":"#1b3a6b"}`
    file = dan.get("{library}/download")
    expect file.text_at("variants.0.shapes.1.fill") == "#1b3a6b"
    expect file.json_at("exceptions.0.warnings") == "[{word_in_navy},{off_palette}]"

    _ = touch_up(dan, library, "wordmark", [touchup("word", black)])
    expect status_of(dan, library, "wordmark") == "ready"
    expect accept_as_seen(olga, library, "wordmark", seen).text_at("error") == "preview_changed"
    _ = touch_up(dan, library, "wordmark", [touchup("word", navy)])
    expect status_of(dan, library, "wordmark") == "ready"
    _ = touch_up(dan, library, "wordmark", [])
    expect dan.get(path).json_at("holds.0.contrast") == "1.81"
  })
}

test "the same touch-ups in another order keep the acceptance, and one more ends it" {
  with_library(:designer, [badge], swap, (dan, library) => {
    (olga, ring, sun) = (log_in("olga"), touchup("ring", gold), touchup("sun", navy))
    _ = touch_up(dan, library, "badge", [ring])
    seen = fingerprint(olga, library, "badge")
    expect accept_as_seen(olga, library, "badge", seen).status() == 204

    // The mapping already made the sun navy.
    _ = touch_up(dan, library, "badge", [ring, sun])
    expect status_of(dan, library, "badge") == "ready"
    expect accept_as_seen(olga, library, "badge", seen).text_at("error") == "preview_changed"

    _ = accept(olga, library, "badge")
    expect touch_up(dan, library, "badge", [sun, ring]).status() == 204
    expect status_of(dan, library, "badge") == "accepted"
    expect touchups_of(dan, library, "badge") == [ring, sun]
  })
}

test "a touch-up can cause a hold" {
  with_library(:designer, [wordmark], swap, (dan, library) => {
    path = "{library}/variants/wordmark/preview"
    _ = touch_up(dan, library, "wordmark", [touchup("word", hex("#777777"))])
    shown = dan.get(path)
    expect shown.json_at("holds")
      == `[{"kind":"low_contrast","shape":"word","touches":"field","contrast":2.46,"was":11.26,"limit":4.50}]`
    expect kinds(shown, "warnings") == ["touched_up", "off_palette"]

    _ = touch_up(dan, library, "wordmark", [touchup("word", gold)])
    expect kinds(dan.get(path), "holds") == ["merged", "low_contrast"]
    expect accept(log_in("olga"), library, "wordmark").text_at("error") == "held"
  })
}

test "a shape can be touched up to its uploaded fill" {
  with_library(:designer, [wordmark], swap, (dan, library) => {
    _ = touch_up(dan, library, "wordmark", [touchup("field", navy)])
    shown = dan.get("{library}/variants/wordmark/preview")
    expect shown.text_at("status") == "ready" and shown.json_at("replacements") == "[]"
    expect shown.json_at("warnings")
      == `[{"kind":"touched_up","shape":"field","fill":"#1b3a6b","instead_of":"#f2b705"}]`
  })
}

test "a list of touch-ups with a mistake saves nothing, and says where the mistake is" {
  with_library(:designer, [badge], swap, (dan, library) => {
    _ = touch_up(dan, library, "badge", [touchup("sun", white)])
    for name in ["moon", "partner", "ring"] {
      refused = touch_up(dan, library, "badge", [touchup("ring", navy), touchup(name, navy)])
      expect is_bad_field(refused, "touchups[1].shape")
    }

    path = "{library}/variants/badge/touchups"
    bad_color = dan.put(path, `{"touchups":[{"shape":"ring","fill":"navy"}]}`)
    expect is_bad_field(bad_color, "touchups[0].fill")
    for body in [`{}`, `{"touchups":null}`] { expect dan.put(path, body).status() == 400 }
    expect touchups_of(dan, library, "badge") == [touchup("sun", white)]
    expect touch_up(dan, library, "other", []).status() == 404
  })
}

test "a touch-up needs no mapping, and goes when its variant is deleted" {
  lone = Logo { name: "lone", shapes: [shape("stray", hex("#2e8b57"))] }
  with_library(:designer, [lone], [], (dan, library) => {
    path = "{library}/variants/lone"
    expect touch_up(dan, library, "lone", [touchup("stray", navy)]).status() == 204
    expect touchups_of(dan, library, "lone") == [touchup("stray", navy)]
    refused = dan.get("{path}/suggestions")
    expect refused.status() == 409 and refused.text_at("error") == "no_mapping"

    set_mapping(dan, library, swap)
    expect dan.get("{path}/preview").json_at("warnings")
      == `[{"kind":"touched_up","shape":"stray","fill":"#1b3a6b","instead_of":"#2e8b57"}]`

    _ = dan.delete(path)
    _ = upload(dan, library, [lone])
    expect touchups_of(dan, library, "lone").is_empty()
    expect kinds(dan.get("{path}/preview"), "warnings") == ["unmatched"]
  })
}

test "a touch-up that's retried under its key undoes nothing, but each person has their own keys" {
  (first, second) = (touchup("field", navy), touchup("field", black))
  with_wordmark(:designer, (dan, library) => {
    ada = hire("ada", "art_director")
    expect touch_up(with_key(dan, "k1"), library, "wordmark", [first]).status() == 204
    expect touch_up(dan, library, "wordmark", [second]).status() == 204
    expect accept(ada, library, "wordmark").status() == 204

    expect touch_up(with_key(dan, "k1"), library, "wordmark", [first]).status() == 204
    shown = dan.get("{library}/variants/wordmark/preview")
    expect shown.text_at("status") == "accepted" and shown.text_at("replacements.0.to") == "#000000"

    expect touch_up(with_key(ada, "k1"), library, "wordmark", [first]).status() == 204
    expect touchups_of(dan, library, "wordmark") == [first]
    expect status_of(dan, library, "wordmark") == "ready"
  })
}

test "an acceptance never covers a touch-up that's made at the same time, and no upload loses it" {
  with_library(:designer, [wordmark], swap, (dan, library) => {
    olga = log_in("olga")
    _ = touch_up(dan, library, "wordmark", [touchup("word", navy)])
    seen = fingerprint(olga, library, "wordmark")
    simulate(only: [], () => {
      _ = tasks.map_index(3, i => match i {
        0 => expect accept_as_seen(olga, library, "wordmark", seen).status() is 204 | 409
        1 => expect touch_up(dan, library, "wordmark", [touchup("word", black)]).status() == 204
        else => expect upload(dan, library, [wordmark]).int_at("unchanged") == 1
      })
    })

    expect status_of(dan, library, "wordmark") == "ready"
    expect touchups_of(dan, library, "wordmark") == [touchup("word", black)]
  })
}

fn advice(name: Str, fills: List<Color>, holds_left: Int = 0) -> Advice {
  Advice { shape: name, fills, holds_left }
}

test "colors are suggested for both shapes of a hold, with the other as it's touched up now" {
  with_library(:designer, [wordmark], swap, (dan, library) => {
    expect suggestions_for(dan, library, "wordmark")
      == [advice("field", [navy, black]), advice("word", [navy, black])]
    expect touchups_of(dan, library, "wordmark").is_empty()

    _ = touch_up(dan, library, "wordmark", [touchup("word", navy)])
    expect dan.get("{library}/variants/wordmark/suggestions").body == `{"suggestions":[]}`

    _ = touch_up(dan, library, "wordmark", [touchup("word", hex("#777777"))])
    expect suggestions_for(dan, library, "wordmark")
      == [advice("field", [black]), advice("word", [navy, black])]
  })
}

test "a suggestion counts the holds that it would leave, and is never for a locked shape" {
  partner = Description { name: "partner", fill: gold, locked: true }
  logo = Logo {
    ..badge,
    shapes: [shape("ring", navy, ["dot", "partner"]), shape("dot", red), partner],
  }

  with_library(:designer, [logo], swap, (dan, library) => {
    expect kinds(dan.get("{library}/variants/badge/preview"), "holds") == ["merged", "merged"]
    expect suggestions_for(dan, library, "badge")
      == [advice("ring", [navy, white, black]), advice("dot", [navy, white, black], holds_left: 1)]

    _ = touch_up(dan, library, "badge", [touchup("dot", white)])
    expect suggestions_for(dan, library, "badge") == [advice("ring", [navy, black])]
    expect touch_up(dan, library, "badge", [touchup("ring", navy), touchup("partner", navy)])
        .status()
      == 400
    expect touchups_of(dan, library, "badge") == [touchup("dot", white)]
  })
}

test "no palette color may do, though another color does" {
  shapes: List<Description> = [
    shape("panel", navy),
    Description { ..lettering("light", white, ["panel"]), locked: true },
    Description { ..lettering("dark", black, ["panel"]), locked: true },
  ]

  with_library(:designer, [Logo { name: "lockup", shapes }], swap, (dan, library) => {
    path = "{library}/variants/lockup/preview"
    expect dan.get(path).json_at("holds")
      == `[{"kind":"low_contrast","shape":"light","touches":"panel","contrast":1.81,"was":11.26,"limit":4.50}]`
    expect suggestions_for(dan, library, "lockup") == [advice("panel", [])]

    _ = touch_up(dan, library, "lockup", [touchup("panel", hex("#767676"))])
    shown = dan.get(path)
    expect shown.text_at("status") == "ready"
    expect kinds(shown, "warnings") == ["touched_up", "off_palette"]
  })
}
