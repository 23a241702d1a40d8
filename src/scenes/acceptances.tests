// Scenes of who may accept a variant, and how long an acceptance lasts.
import json
import tasks
import server/scenarios
import ../color { white }
import ../samples { black, gold, navy, shape, teal }
import ./helpers {
  accept, accept_as_seen, fingerprint, hire, log_in, set_mapping, status_of, upload, with_key,
  with_library, with_wordmark,
}
import ./logos { Logo, badge, wordmark }

with scenarios

test "an art director accepts variants one at a time, and not a held one" {
  with_library(:designer, [wordmark, badge], [(navy, gold), (gold, navy)], (dan, library) => {
    ada = hire("ada", "art_director")
    expect accept(dan, library, "badge").status() == 403
    expect accept(ada, library, "wordmark").text_at("error") == "held"
    expect accept(ada, library, "badge").status() == 204

    shown = dan.get("{library}/variants/badge/preview")
    expect shown.text_at("status") == "accepted"
    expect shown.text_at("accepted_by") == dan.get("/people").text_at("people.2.id")

    expect dan.delete("{library}/variants/badge/acceptance").status() == 403
    expect ada.delete("{library}/variants/badge/acceptance").status() == 204
    expect status_of(dan, library, "badge") == "ready"
  })
}

test "a preview says when a variant was accepted, and by whom, only while that counts" {
  with_library(:owner, [wordmark], [(navy, teal)], (olga, library) => {
    scenarios.wait(3h)  // A scene begins at 09:00.
    expect accept(olga, library, "wordmark").status() == 204

    scenarios.wait(3h)
    path = "{library}/variants/wordmark/preview"
    expect olga.get(path).text_at("accepted_at").starts_with("2027-03-01T12:00:")

    set_mapping(olga, library, [(navy, each(black, gold))])
    shown = olga.get(path)
    expect shown.text_at("status") is "ready" | "held"
    expect not shown.contains("accepted_by") and not shown.contains("accepted_at")
  })
}

test "a variant has to be accepted again only if its own colors or shapes change" {
  with_library(:owner, [wordmark, badge], [(navy, teal)], (olga, library) => {
    seen = fingerprint(olga, library, "badge")
    for name in ["wordmark", "badge"] { expect accept(olga, library, name).status() == 204 }

    set_mapping(olga, library, [(navy, teal), (gold, black)])
    _ = upload(olga, library, [wordmark])
    expect status_of(olga, library, "wordmark") == "accepted"
    expect status_of(olga, library, "badge") == "ready"
    expect accept_as_seen(olga, library, "badge", seen).text_at("error") == "preview_changed"

    _ = upload(olga, library, [
      Logo { ..wordmark, shapes: [shape("field", navy), shape("dot", white)] },
    ])
    expect status_of(olga, library, "wordmark") == "ready"
  })
}

test "an acceptance outlasts its art director, and a designer may still delete the variant" {
  with_wordmark(:designer, (dan, library) => {
    (ada, path) = (hire("ada", "art_director"), "{library}/variants/wordmark")
    ada_id = dan.get("/people").text_at("people.2.id")
    expect accept(ada, library, "wordmark").status() == 204
    expect log_in("olga").delete("/people/{ada_id}").status() == 204
    expect ada.get("{path}/preview").status() == 401

    shown = dan.get("{path}/preview")
    expect shown.text_at("status") == "accepted" and shown.text_at("accepted_by") == ada_id
    expect dan.get("{library}/download").text_at("variants.0.name") == "wordmark"

    expect dan.delete(path).status() == 204
    file = dan.get("{library}/download")
    expect file.json_at("variants") == "[]" and file.json_at("exceptions") == "[]"
  })
}

test "an acceptance that's retried under its key doesn't undo a withdrawal" {
  with_wordmark(:art_director, (ada, library) => {
    seen = fingerprint(ada, library, "wordmark")
    expect accept_as_seen(with_key(ada, "k2"), library, "wordmark", seen).status() == 204
    expect status_of(ada, library, "wordmark") == "accepted"
    expect ada.delete("{library}/variants/wordmark/acceptance").status() == 204

    expect accept_as_seen(with_key(ada, "k2"), library, "wordmark", seen).status() == 204
    expect status_of(ada, library, "wordmark") == "ready"
  })
}

test "an acceptance never covers a change that's made at the same time" {
  with_library(:designer, [wordmark, badge], [(navy, teal)], (dan, library) => {
    ada = hire("ada", "art_director")
    seen = ["wordmark", "badge"].map(name => fingerprint(ada, library, name))
    redrawn = Logo { ..wordmark, shapes: [shape("field", navy), shape("dot", white)] }
    simulate(only: [], () => {
      _ = tasks.map_index(4, i => match i {
        0 => expect accept_as_seen(ada, library, "wordmark", seen[0]).status() is 204 | 409
        1 => expect accept_as_seen(ada, library, "badge", seen[1]).status() is 204 | 409
        2 => expect upload(dan, library, [redrawn]).status() == 200
        else => set_mapping(dan, library, [(navy, teal), (gold, black)])
      })
    })

    expect dan.get("{library}/preview?status=ready").int_at("variants.size") == 2
    expect dan.get("{library}/variants/wordmark").body == json.encode(redrawn)
  })
}
