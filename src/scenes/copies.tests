// Scenes that copy one variant's touch-ups to others.
import json
import tasks
import server/scenarios { TestClient, kill, start }
import ../artwork { Description, Touchup }
import ../color { white }
import ../samples { black, gold, hex, lettering, navy, shape, touchup }
import ./helpers {
  Copied, accept, accept_as_seen, copy_touchups, fingerprint, is_bad_field, kinds, log_in,
  new_library, results_of, status_of, touch_up, touchups_of, upload, with_key, with_library,
  with_wordmark,
}
import ./logos { Logo, icon, stacked, word_in_navy, wordmark }

with scenarios

const siblings: List<Logo> = [wordmark, stacked, icon]

// The mapping swaps navy and gold, and only the wordmark's word is touched up, to navy.
fn with_siblings(scene: fn(TestClient, Str)) {
  pairs = [(navy, gold), (gold, navy), (white, white)]
  with_library(:designer, siblings, pairs, (dan, library) => {
    _ = touch_up(dan, library, "wordmark", [touchup("word", navy)])
    scene(dan, library)
  })
}

test "a copied touch-up lifts a hold, keeps its acceptance if it's copied again, and stays" {
  with_siblings((dan, library) => {
    (olga, path) = (log_in("olga"), "{library}/variants/stacked/preview")
    answer = `{"results":[{"variant":"stacked","copied":["word"],"skipped":[]}]}`
    expect dan.get(path).json_at("holds.0.contrast") == "1.81"
    expect copy_touchups(dan, library, "wordmark", ["stacked"]).body == answer
    shown = dan.get(path)
    expect shown.text_at("status") == "ready" and shown.json_at("warnings") == "[{word_in_navy}]"

    for name in ["wordmark", "stacked"] { expect accept(olga, library, name).status() == 204 }
    expect copy_touchups(dan, library, "wordmark", ["stacked"]).body == answer
    for name in ["wordmark", "stacked"] { expect status_of(dan, library, name) == "accepted" }

    _ = touch_up(dan, library, "wordmark", [])
    expect copy_touchups(dan, library, "wordmark", ["stacked"]).body
      == `{"results":[{"variant":"stacked","copied":[],"skipped":[]}]}`

    kill()
    start([])
    file = dan.get("{library}/download")
    expect file.text_at("variants.0.name") == "stacked"
    expect file.json_at("variants.0.shapes")
      == json.encode([lettering("word", navy, ["field"]), shape("field", gold)])
    expect file.text_at("exceptions.1.variant") == "stacked"
    expect file.json_at("exceptions.1.warnings") == "[{word_in_navy}]"
  })
}

fn wordmark_with(name: Str, word: Description) -> Logo {
  Logo { name, shapes: [shape("field", navy), word] }
}

test "a copy skips a shape that's missing or has another fill, and answers in the order given" {
  with_siblings((dan, library) => {
    _ = upload(dan, library, [
      wordmark_with("mono", lettering("word", black, ["field"])),
      wordmark_with("drifted", lettering("word", hex("#fefefe"), ["field"])),
    ])

    _ = accept(log_in("olga"), library, "icon")
    reply = copy_touchups(dan, library, "wordmark", ["mono", "stacked", "icon", "drifted"])
    expect results_of(reply) == [
      Copied { variant: "mono", skipped: ["word"] },
      Copied { variant: "stacked", copied: ["word"] },
      Copied { variant: "icon", skipped: ["word"] },
      Copied { variant: "drifted", skipped: ["word"] },
    ]

    for name in ["mono", "icon", "drifted"] { expect touchups_of(dan, library, name).is_empty() }
    expect status_of(dan, library, "icon") == "accepted"
  })
}

test "a copy skips a partner's mark, which goes out as it was uploaded" {
  with_siblings((dan, library) => {
    mark = Description { name: "word", fill: white, locked: true }
    _ = upload(dan, library, [wordmark_with("lockup", mark)])
    _ = accept(log_in("olga"), library, "lockup")
    expect results_of(copy_touchups(dan, library, "wordmark", ["lockup", "stacked"])) == [
      Copied { variant: "lockup", skipped: ["word"] },
      Copied { variant: "stacked", copied: ["word"] },
    ]

    expect dan.get("{library}/download").json_at("variants.0.shapes.1") == json.encode(mark)
  })
}

test "a copy leaves a target's other touch-ups, may cause a hold, and ends its acceptance" {
  with_siblings((dan, library) => {
    earlier: List<Touchup> = [touchup("field", black), touchup("word", gold)]
    _ = touch_up(dan, library, "stacked", earlier)
    expect accept(log_in("olga"), library, "stacked").status() == 204
    _ = copy_touchups(dan, library, "wordmark", ["stacked"])
    expect touchups_of(dan, library, "stacked") == [touchup("word", navy), touchup("field", black)]
    shown = dan.get("{library}/variants/stacked/preview")
    expect kinds(shown, "holds") == ["low_contrast"] and shown.json_at("holds.0.contrast") == "1.86"

    _ = touch_up(dan, library, "stacked", earlier)
    expect status_of(dan, library, "stacked") == "ready"
  })
}

test "a copy lists shapes in the source's order, and needs no mapping" {
  with_siblings((dan, mapped) => {
    for library in [mapped, new_library(dan, siblings)] {
      _ = touch_up(dan, library, "wordmark", [touchup("word", navy), touchup("field", white)])
      expect results_of(copy_touchups(dan, library, "wordmark", ["stacked", "icon"])) == [
        Copied { variant: "stacked", copied: ["field", "word"] },
        Copied { variant: "icon", copied: ["field"], skipped: ["word"] },
      ]
    }

    for name in ["stacked", "icon"] { expect status_of(dan, mapped, name) == "ready" }
  })
}

test "a copy with a mistake saves nothing, and says where the first mistake is" {
  with_siblings((dan, library) => {
    _ = new_library(dan, [Logo { ..stacked, name: "elsewhere" }])
    too_long = "a".repeat(40_000)  // even for a key of the store's
    for name in ["nowhere", "wordmark", "stacked", "elsewhere", "", "a/b", "\u{0}", too_long] {
      lists: List<List<Text>> = [["stacked", name], ["stacked", name, "wordmark", "stacked", ""]]
      for to in lists {
        refused = copy_touchups(dan, library, "wordmark", to)
        expect is_bad_field(refused, "to[1]")
      }
    }

    for count in [0, 101] {
      refused = copy_touchups(dan, library, "wordmark", List.filled(count, "stacked"))
      expect is_bad_field(refused, "to")
    }

    expect touchups_of(dan, library, "stacked").is_empty()
    expect copy_touchups(dan, library, "nowhere", ["stacked"]).status() == 404
    expect copy_touchups(dan, "/libraries/other", "wordmark", ["stacked"]).status() == 404
  })
}

test "an empty list of targets is refused before an unknown library or source" {
  with_wordmark(:designer, (dan, known) => {
    for (library, from) in [("/libraries/other", "wordmark"), (known, "nowhere")] {
      expect is_bad_field(copy_touchups(dan, library, from, []), "to")
      expect copy_touchups(dan, library, from, ["x"]).status() == 404
    }
  })
}

test "a retried copy gets its first answer and undoes nothing, even after a restart" {
  with_library(:owner, siblings, [(navy, gold), (white, white)], (olga, library) => {
    _ = touch_up(olga, library, "wordmark", [touchup("word", navy)])

    // Its key is kept even if the first copy has nothing to change.
    _ = touch_up(olga, library, "stacked", each([], [touchup("word", navy)]))
    answer = `{"results":[{"variant":"stacked","copied":["word"],"skipped":[]}]}`
    expect copy_touchups(with_key(olga, "k1"), library, "wordmark", ["stacked"]).body == answer
    _ = touch_up(olga, library, "stacked", [touchup("word", black)])
    expect accept(olga, library, "stacked").status() == 204

    kill()
    start([])
    retried = copy_touchups(with_key(olga, "k1"), library, "wordmark", ["stacked"])
    expect retried.status() == 200 and retried.body == answer
    expect status_of(olga, library, "stacked") == "accepted"
    expect touchups_of(olga, library, "stacked") == [touchup("word", black)]

    expect copy_touchups(with_key(olga, "k2"), library, "wordmark", ["stacked"]).body == answer
    expect status_of(olga, library, "stacked") == "ready"
    expect touchups_of(olga, library, "stacked") == [touchup("word", navy)]
  })
}

test "a copy that's sent twice at once under one key is made only once" {
  with_siblings((dan, library) => {
    simulate(only: [], () => {
      _ = tasks.map_index(2, i => {
        expect copy_touchups(with_key(dan, "k1"), library, "wordmark", ["stacked"]).status() == 200
        if i == 0 {
          _ = touch_up(dan, library, "stacked", [touchup("word", black)])
        }
      })
    })

    expect touchups_of(dan, library, "stacked") == [touchup("word", black)]
  })
}

test "a copy takes the source at one moment, and loses nothing that's done at the same time" {
  with_siblings((dan, library) => {
    olga = log_in("olga")
    _ = upload(dan, library, [Logo { ..wordmark, name: "wide" }])
    _ = touch_up(dan, library, "icon", [touchup("field", white)])
    _ = touch_up(dan, library, "wide", [touchup("word", hex("#222222"))])
    seen = fingerprint(olga, library, "wide")
    simulate(only: [], () => {
      _ = tasks.map_index(4, i => match i {
        0 => expect copy_touchups(dan, library, "wordmark", ["stacked", "wide"]).status() == 200
        1 => expect copy_touchups(olga, library, "icon", ["wide", "stacked"]).status() == 200
        2 => expect touch_up(dan, library, "wordmark", [touchup("word", black)]).status() == 204
        else => expect accept_as_seen(olga, library, "wide", seen).status() is 204 | 409
      })
    })

    (field, word) = (touchup("field", white), touchups_of(dan, library, "stacked")[0])
    expect word == touchup("word", navy) or word == touchup("word", black)
    expect touchups_of(dan, library, "stacked") == [word, field]
    expect touchups_of(dan, library, "wide") == [field, word]
    expect status_of(dan, library, "wide") == "ready"
  })
}

test "whatever fails, a copy is saved for all of its targets or for none" {
  with_siblings((dan, library) => {
    _ = upload(dan, library, [Logo { ..wordmark, name: "wide" }])
    reply = simulate(() => copy_touchups(dan, library, "wordmark", ["stacked", "wide"]))
    saved = touchups_of(dan, library, "stacked")
    expect touchups_of(dan, library, "wide") == saved
    expect saved == [touchup("word", navy)] or (saved.is_empty() and reply.end is not :status(200))
  })
}
