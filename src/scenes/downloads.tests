// Scenes of what a download has, and what it lists as exceptions.
import json
import tasks
import server/scenarios
import ../samples { gold, navy, shape, teal }
import ./helpers { accept, accept_as_seen, fingerprint, set_mapping, upload, with_library }
import ./logos { Logo, badge, wordmark }

with scenarios

test "a download has the accepted variants, and lists the rest as exceptions" {
  dot = Logo { name: "dot", shapes: [shape("dot", navy.tint(40))] }
  logos: List<Logo> = [wordmark, badge, dot, Logo { ..dot, name: "spare" }]
  with_library(:owner, logos, [], (olga, library) => {
    expect olga.get("{library}/download").text_at("error") == "no_mapping"
    set_mapping(olga, library, [(navy, gold), (gold, navy)])
    for name in ["badge", "dot"] { expect accept(olga, library, name).status() == 204 }

    file = olga.get("{library}/download")
    expect file.header("content-disposition").contains("Acme.json")
    expect file.json_at("variants") == json.encode([
      Logo { ..badge, shapes: [shape("ring", gold, ["sun"]), shape("sun", navy), badge.shapes[2]] },
      Logo { ..dot, shapes: [shape("dot", gold.tint(40))] },
    ])

    expect file.int_at("exceptions.size") == 3
    expect file.json_at("exceptions.0")
      == `{"variant":"badge","status":"accepted","holds":[],"warnings":[{"kind":"locked","shape":"partner","fill":"#1b3a6b"}]}`
    expect file.json_at("exceptions.1")
      == `{"variant":"spare","status":"ready","holds":[],"warnings":[]}`
    expect file.text_at("exceptions.2.holds.0.kind") == "low_contrast"
  })
}

test "raising the limit takes an accepted variant out of the download" {
  with_library(:owner, [], [(navy, teal)], (olga, library) => {
    expect olga.get("{library}/download").body == `{"variants":[],"exceptions":[]}`
    _ = upload(olga, library, [wordmark])
    _ = accept(olga, library, "wordmark")
    expect olga.get("{library}/download").int_at("variants.size") == 1

    _ = olga.put("/studio", `{"contrast_limit":12}`)
    file = olga.get("{library}/download")
    expect file.int_at("variants.size") == 0 and file.text_at("exceptions.0.status") == "held"
  })
}

test "a variant that's accepted during a download is on just one of its lists" {
  // This one is large enough that the server stops to send it.
  mosaic = Logo { name: "mosaic", shapes: List.filled_by(500, i => shape(i.zero_pad(80), navy)) }
  dot = Logo { name: "dot", shapes: [shape("dot", navy)] }
  with_library(:owner, [mosaic, dot], [(navy, teal)], (olga, library) => {
    _ = accept(olga, library, "mosaic")
    seen = fingerprint(olga, library, "dot")
    replies = simulate(only: [], () => tasks.map_index(2, i => {
      if i == 0 {
        olga.get("{library}/download")
      } else {
        accept_as_seen(olga, library, "dot", seen)
      }
    }))

    expect replies[0].int_at("variants.size") + replies[0].int_at("exceptions.size") == 2
  })
}
