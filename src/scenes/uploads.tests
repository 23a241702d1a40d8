// Scenes of uploads: what they save, and the names and lost locks that they're refused for.
import json
import tasks
import server/scenarios { TestClient, kill, start }
import ../artwork { Description }
import ../color { white }
import ../main { with_server }
import ../samples { black, gold, hex, lettering, navy, red, shape, teal, touchup }
import ./helpers {
  accept, accept_as_seen, fingerprint, hire, is_bad_field, log_in, new_library, status_of, touch_up,
  touchups_of, upload, with_library, with_wordmark,
}
import ./logos { Logo, badge, badge_of, icon, locked_badge, swap, unlocked_badge, wordmark }

with scenarios

test "variants are uploaded, replaced and removed by name, and outlast a crash" {
  with_library(:designer, [], [], (dan, library) => {
    expect upload(dan, library, [wordmark, badge]).body
      == `{"added":2,"replaced":0,"unchanged":0,"dropped_touchups":0}`
    redrawn = Logo { ..badge, shapes: [shape("sun", gold)] }
    expect upload(dan, library, [wordmark, redrawn]).body
      == `{"added":0,"replaced":1,"unchanged":1,"dropped_touchups":0}`

    kill()
    start([])
    expect dan.get("{library}/variants/wordmark").body == json.encode(wordmark)
    expect dan.get("{library}/variants/badge").body == json.encode(redrawn)
    expect dan.delete("{library}/variants/badge").status() == 204
    expect dan.delete("{library}/variants/badge").status() == 404
    expect upload(dan, "/libraries/other", [badge]).status() == 404
  })
}

test "an upload with a mistake saves nothing, and says where the mistake is" {
  with_library(:owner, [], [], (olga, library) => {
    stray =
      upload(olga, library, [wordmark, Logo { ..badge, shapes: [shape("ring", navy, ["son"])] }])
    expect is_bad_field(stray, "variants[1].shapes[0].touches")
    expect upload(olga, library, [wordmark, wordmark]).text_at("field") == "variants[1].name"

    // If this were ignored, the partner's mark would be recolored.
    misspelled = json.object().put("variants", [wordmark, badge]).finish().replace("locked", "lock")
    expect olga.post("{library}/variants", misspelled).status() == 400
    expect olga.get("{library}/variants/wordmark").status() == 404
  })
}

fn new_dots(count: Size) -> List<Logo> {
  List.filled_by(count, i => Logo { name: "{i}", shapes: [shape("dot", navy)] })
}

test "an upload that would overfill a library is refused" {
  with_library(:owner, [], [], (olga, library) => {
    dots = new_dots(1_999)
    expect upload(olga, library, dots).status() == 200
    full = upload(olga, library, [wordmark, badge])
    expect full.status() == 409
    expect upload(olga, new_library(olga), dots + [wordmark, badge]).body == full.body
    expect upload(olga, new_library(olga), dots + [wordmark]).int_at("added") == 2_000
    expect upload(olga, library, [wordmark]).int_at("added") == 1
  })
}

// This runs many times, each with a crash, a power loss, a full disk or a failed sync somewhere.
test "whatever fails, an upload is saved whole or not at all, and what's acknowledged is kept" {
  with_library(:owner, [wordmark], [(navy, teal)], (olga, library) => {
    seen = fingerprint(olga, library, "wordmark")
    replies = simulate(() => tasks.map_index(2, i => {
      if i == 0 {
        upload(olga, library, [badge, Logo { ..badge, name: "spare" }])
      } else {
        accept_as_seen(olga, library, "wordmark", seen)
      }
    }))

    count = olga.get(library).int_at("variants.size")
    expect count == 3 or (count == 1 and replies[0].end is not :status(200))
    if replies[1].end is :status(204) { expect status_of(olga, library, "wordmark") == "accepted" }
  })
}

test "a variant can be reached by any name that it may have" {
  with_library(:owner, [], [], (olga, library) => {
    for name in [
      "Café (dark)",
      "50% tint?",
      "a+b #2; c",
      " lead",
      "v1.2..",
      "%2F",
      "%2e%2e",
      "logo;.svg",
      "Caf\u{fffd}",
    ] {
      expect upload(olga, library, [Logo { ..badge, name }]).status() == 200
      expect olga.get("{library}/variants/{name.percent_encode()}").text_at("name") == name
    }

    // The server refuses some paths whose parts begin with a dot, such as "..;", and it takes a
    // lone U+FFFD for a part that it couldn't decode.
    for name in [".hidden", "...", "..;", "\u{85}", "logo;.", "a;..;b", "\u{fffd}"] {
      expect upload(olga, library, [Logo { ..badge, name }]).status() == 400
    }
  })
}

test "each short name of awkward characters is either refused or can be reached" {
  set_time_limit(120s)
  pieces: List<Text> = ["", "a", ".", "..", ";", " ", "?", "#", "%2e", "/", "\\", "\u{fffd}"]
  names = Set.of(pieces.flat_map(a => pieces.flat_map(b => pieces.map(c => "{a}{b}{c}"))))
  with_library(:owner, [], [], (olga, library) => {
    for name in names {
      status = upload(olga, library, [Logo { name, shapes: [shape("dot", navy)] }]).status()
      if status == 400 { continue }
      expect olga.delete("{library}/variants/{name.percent_encode()}").status() == 204
    }

    expect olga.get(library).int_at("variants.size") == 0
  })
}

const cafe = Logo { ..icon, name: "Caf\u{e9}" }
const cafe_twin = Logo { name: "Cafe\u{301}", shapes: [shape("cup", navy)] }

test "a new name is refused if it's a saved variant's in another spelling" {
  with_library(:owner, [locked_badge, cafe], [(navy, gold)], (olga, library) => {
    expect accept(olga, library, "badge").status() == 204
    expect accept(olga, library, cafe.name.percent_encode()).status() == 204
    file = olga.get("{library}/download").body

    refused = upload(olga, library, [cafe_twin])
    expect is_bad_field(refused, "variants[0].name")
    expect refused.text_at("message").contains("already there in another spelling")
    expect upload(olga, library, [cafe_twin, cafe]).text_at("field") == "variants[0].name"

    // It comes before the 409 for a lost lock.
    late = upload(olga, library, [unlocked_badge, icon, cafe_twin])
    expect is_bad_field(late, "variants[2].name")
    expect olga.get("{library}/download").body == file

    for name in ["caf\u{e9}", "Cafe", "\u{ff23}af\u{e9}"] {
      expect upload(olga, library, [Logo { ..cafe, name }]).int_at("added") == 1
    }

    expect upload(olga, new_library(olga), [cafe_twin]).int_at("added") == 1
  })
}

test "two spellings can't come in one upload, and one alone is kept just as it was sent" {
  with_library(:owner, [], [], (olga, library) => {
    refused = upload(olga, library, [cafe, cafe_twin])
    expect is_bad_field(refused, "variants[1].name")

    path = "{library}/variants/{cafe_twin.name.percent_encode()}"
    expect upload(olga, library, [cafe_twin]).int_at("added") == 1
    expect olga.get(library).json_at("variants") == json.encode([cafe_twin.name])
    expect olga.get(path).body == json.encode(cafe_twin)
    expect olga.get("{library}/variants/{cafe.name.percent_encode()}").status() == 404
    expect upload(olga, library, [cafe]).status() == 400

    _ = olga.delete(path)
    expect upload(olga, library, [cafe]).int_at("added") == 1
  })
}

test "of two spellings that are uploaded at the same time, just one is added" {
  with_server(() => {
    olga = log_in("olga")
    (library, twins) = (new_library(olga), [cafe, cafe_twin])
    statuses =
      simulate(only: [], () => tasks.map_index(2, i => upload(olga, library, [twins[i]]).status()))
    expect statuses.sorted() == [200, 400]
  })
}

test "an upload that would unlock a shape saves nothing, and says which shape" {
  with_library(:owner, [locked_badge], [(navy, gold)], (olga, library) => {
    expect accept(olga, library, "badge").status() == 204
    left_out = `{"variants":[{"name":"icon","shapes":[{"name":"field","fill":"#1b3a6b"}]},{"name":"badge","shapes":[{"name":"partner","fill":"#1b3a6b"}]}]}`
    for refused in [
      olga.post("{library}/variants", left_out),
      upload(olga, library, [icon, unlocked_badge]),
      upload(olga, library, [icon, badge_of("partner", black, locked: false)]),
      upload(olga, library, [icon, unlocked_badge], unlock: false),
    ] {
      expect refused.status() == 409 and refused.text_at("error") == "would_unlock"
      expect refused.text_at("field") == "variants[1].shapes[0].locked"
    }

    expect olga.get("{library}/variants/icon").status() == 404
    expect status_of(olga, library, "badge") == "accepted"
    expect olga.get("{library}/download").text_at("variants.0.shapes.0.fill") == "#1b3a6b"
  })
}

test "an upload may say `unlock`, and needn't to lock, refill, rename or delete a shape" {
  with_library(:owner, [locked_badge], [(navy, gold)], (olga, library) => {
    expect accept(olga, library, "badge").status() == 204
    expect upload(olga, library, [icon, unlocked_badge], unlock: true).body
      == `{"added":1,"replaced":1,"unchanged":0,"dropped_touchups":0}`
    shown = olga.get("{library}/variants/badge/preview")
    expect shown.text_at("status") == "ready" and shown.text_at("replacements.0.to") == "#f2b705"

    (refilled, renamed) =
      (badge_of("partner", black, locked: true), badge_of("mark", navy, locked: false))
    for logo in [locked_badge, refilled, renamed, locked_badge] {
      expect upload(olga, library, [logo]).int_at("replaced") == 1
    }

    _ = olga.delete("{library}/variants/badge")
    expect upload(olga, library, [unlocked_badge]).int_at("added") == 1
  })
}

test "a refusal names the upload's first lost lock, and any 400 comes before it" {
  marks = Logo { ..badge, shapes: badge.shapes.map(it => Description { ..it, locked: true }) }
  with_library(:owner, [marks, Logo { ..marks, name: "spare" }], [], (olga, library) => {
    loose: List<Description> = [shape("new", red), shape("partner", navy), shape("ring", navy)]
    logos: List<Logo> = [Logo { name: "spare", shapes: loose }, badge]
    expect upload(olga, library, logos).text_at("field") == "variants[0].shapes[1].locked"

    stray = Logo { ..icon, shapes: [shape("ring", navy, ["son"])] }
    for mistake in [stray, badge] {
      expect upload(olga, library, logos + [mistake]).status() == 400
    }
  })
}

test "a locked shape whose name comes in another spelling has been renamed" {
  with_wordmark(:art_director, (ada, library) => {
    _ = upload(ada, library, [badge_of("Caf\u{e9}", navy, locked: true)])
    expect accept(ada, library, "badge").status() == 204

    renamed = upload(ada, library, [badge_of("Cafe\u{301}", navy, locked: false)])
    expect renamed.status() == 200 and renamed.int_at("replaced") == 1
    shown = ada.get("{library}/variants/badge/preview")
    expect shown.text_at("status") == "ready" and shown.text_at("replacements.0.to") == "#0b5d5a"
  })
}

test "an upload never drops a lock that's added at the same time" {
  with_library(:owner, [], [], (olga, library) => {
    dan = hire("dan", "designer")
    unlocked = badge_of("partner", black, locked: false)
    simulate(only: [], () => {
      _ = tasks.map_index(2, i => match i {
        0 => expect upload(olga, library, [locked_badge]).status() == 200
        else => expect upload(dan, library, [unlocked]).status() is 200 | 409
      })
    })

    expect olga.get("{library}/variants/badge").body == json.encode(locked_badge)
  })
}

test "a bad shape is refused before a second spelling, and that before a lost lock" {
  stray = Logo { ..icon, shapes: [shape("field", navy, ["moon"])] }
  with_wordmark(:designer, (dan, library) => {
    _ = upload(dan, library, [cafe, locked_badge])
    shown = dan.get("{library}/preview").body

    all_three = upload(dan, library, [unlocked_badge, cafe_twin, stray])
    expect is_bad_field(all_three, "variants[2].shapes[0].touches")
    expect is_bad_field(upload(dan, library, [unlocked_badge, cafe_twin]), "variants[1].name")
    alone = upload(dan, library, [unlocked_badge])
    expect alone.status() == 409 and alone.text_at("error") == "would_unlock"
    expect dan.get("{library}/preview").body == shown
  })
}

test "an overlong upload is refused after a second spelling, and a full library after a lost lock" {
  with_wordmark(:designer, (dan, library) => {
    _ = upload(dan, library, [cafe, locked_badge])
    expect is_bad_field(upload(dan, library, new_dots(2_000) + [cafe_twin]), "variants[2000].name")
    for (count, code) in [(2_000, "conflict"), (1_999, "would_unlock")] {
      refused = upload(dan, library, [unlocked_badge] + new_dots(count))
      expect refused.status() == 409 and refused.text_at("error") == code
    }

    empty = upload(dan, library, [])
    expect empty.status() == 200
    expect empty.body == `{"added":0,"replaced":0,"unchanged":0,"dropped_touchups":0}`
    expect dan.get(library).json_at("variants") == json.encode([cafe.name, "badge", "wordmark"])
  })
}

fn dropped_by(caller: TestClient, library: Str, shapes: List<Description>) -> Int {
  upload(caller, library, [Logo { ..wordmark, shapes }], unlock: true).int_at("dropped_touchups")
}

test "an upload keeps a touch-up only while its shape is there, unlocked, with the same fill" {
  with_library(:designer, [wordmark], swap, (dan, library) => {
    (field, word, dot) =
      (shape("field", navy), lettering("word", white, ["field"]), shape("dot", red))
    (on_field, on_word) = (touchup("field", black), touchup("word", gold))
    _ = touch_up(dan, library, "wordmark", [on_field, on_word])
    expect dropped_by(dan, library, [word, field, dot]) == 0
    expect touchups_of(dan, library, "wordmark") == [on_word, on_field]

    expect dropped_by(dan, library, [Description { ..word, locked: true }, field, dot]) == 1
    _ = accept(log_in("olga"), library, "wordmark")
    expect dan.get("{library}/download").text_at("variants.0.shapes.0.fill") == "#ffffff"

    expect dropped_by(dan, library, [word, shape("field", hex("#1c3a69")), dot]) == 1
    expect touchups_of(dan, library, "wordmark").is_empty()
  })
}

test "the same upload keeps touch-ups and their acceptance, and another counts all that it drops" {
  with_library(:designer, [wordmark, badge], swap, (dan, library) => {
    _ = touch_up(dan, library, "wordmark", [touchup("word", navy)])
    _ = touch_up(dan, library, "badge", [touchup("ring", white), touchup("sun", black)])
    _ = accept(log_in("olga"), library, "wordmark")
    expect upload(dan, library, [wordmark, badge]).body
      == `{"added":0,"replaced":0,"unchanged":2,"dropped_touchups":0}`
    expect status_of(dan, library, "wordmark") == "accepted"

    renamed = [wordmark, badge].map(logo => Logo { ..logo, shapes: [shape("Word", white)] })
    expect upload(dan, library, renamed).int_at("dropped_touchups") == 3
  })
}
