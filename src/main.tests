// These tests run the real server on a simulated network, disk and clock.
import json
import tasks
import server/access_test { Customer }
import server/request_search
import server/scenarios { TestClient, kill, start }
import ./artwork { Description, Touchup }
import ./color { Contrast, white }
import ./model { Plan, Remark, Retouch, Row }
import ./samples { black, gold, hex, lettering, navy, shape, teal, touchup }
import ./scenes/helpers {
  Copied, accept, accept_as_seen, copy_touchups, fingerprint, hire, kinds, log_in, new_library,
  results_of, set_mapping, status_of, suggestions_for, touch_up, touchups_of, upload, with_key,
  with_library,
}
import ./scenes/logos { Logo, badge, icon, stacked, word_in_navy, wordmark }

with scenarios

pub fn with_server(scene: fn()) {
  scenarios.run(main, settings: ["OWNER_NAME=olga", "OWNER_PASSWORD=olga password"], scene)
}

const siblings: List<Logo> = [wordmark, stacked, icon]

// The mapping swaps navy and gold, and only the wordmark's word is touched up, to navy.
fn with_siblings(scene: fn(TestClient, Str)) {
  pairs = [(navy, gold), (gold, navy), (white, white)]
  with_library(:designer, siblings, pairs, (dan, library) => {
    _ = touch_up(dan, library, "wordmark", [touchup("word", navy)])
    scene(dan, library)
  })
}

test "a copied touch-up lifts a hold, keeps its acceptance if it's copied again, and stays" {
  with_siblings((dan, library) => {
    (olga, path) = (log_in("olga"), "{library}/variants/stacked/preview")
    answer = `{"results":[{"variant":"stacked","copied":["word"],"skipped":[]}]}`
    expect dan.get(path).json_at("holds.0.contrast") == "1.81"
    expect copy_touchups(dan, library, "wordmark", ["stacked"]).body == answer
    shown = dan.get(path)
    expect shown.text_at("status") == "ready" and shown.json_at("warnings") == "[{word_in_navy}]"

    for name in ["wordmark", "stacked"] { expect accept(olga, library, name).status() == 204 }
    expect copy_touchups(dan, library, "wordmark", ["stacked"]).body == answer
    for name in ["wordmark", "stacked"] { expect status_of(dan, library, name) == "accepted" }

    _ = touch_up(dan, library, "wordmark", [])
    expect copy_touchups(dan, library, "wordmark", ["stacked"]).body
      == `{"results":[{"variant":"stacked","copied":[],"skipped":[]}]}`

    kill()
    start([])
    file = dan.get("{library}/download")
    expect file.text_at("variants.0.name") == "stacked"
    expect file.json_at("variants.0.shapes")
      == json.encode([lettering("word", navy, ["field"]), shape("field", gold)])
    expect file.text_at("exceptions.1.variant") == "stacked"
    expect file.json_at("exceptions.1.warnings") == "[{word_in_navy}]"
  })
}

fn wordmark_with(name: Str, word: Description) -> Logo {
  Logo { name, shapes: [shape("field", navy), word] }
}

test "a copy skips a shape that's missing or has another fill, and answers in the order given" {
  with_siblings((dan, library) => {
    _ = upload(dan, library, [
      wordmark_with("mono", lettering("word", black, ["field"])),
      wordmark_with("drifted", lettering("word", hex("#fefefe"), ["field"])),
    ])

    _ = accept(log_in("olga"), library, "icon")
    reply = copy_touchups(dan, library, "wordmark", ["mono", "stacked", "icon", "drifted"])
    expect results_of(reply) == [
      Copied { variant: "mono", skipped: ["word"] },
      Copied { variant: "stacked", copied: ["word"] },
      Copied { variant: "icon", skipped: ["word"] },
      Copied { variant: "drifted", skipped: ["word"] },
    ]

    for name in ["mono", "icon", "drifted"] { expect touchups_of(dan, library, name).is_empty() }
    expect status_of(dan, library, "icon") == "accepted"
  })
}

test "a copy skips a partner's mark, which goes out as it was uploaded" {
  with_siblings((dan, library) => {
    mark = Description { name: "word", fill: white, locked: true }
    _ = upload(dan, library, [wordmark_with("lockup", mark)])
    _ = accept(log_in("olga"), library, "lockup")
    expect results_of(copy_touchups(dan, library, "wordmark", ["lockup", "stacked"])) == [
      Copied { variant: "lockup", skipped: ["word"] },
      Copied { variant: "stacked", copied: ["word"] },
    ]

    expect dan.get("{library}/download").json_at("variants.0.shapes.1") == json.encode(mark)
  })
}

test "a copy leaves a target's other touch-ups, may cause a hold, and ends its acceptance" {
  with_siblings((dan, library) => {
    earlier: List<Touchup> = [touchup("field", black), touchup("word", gold)]
    _ = touch_up(dan, library, "stacked", earlier)
    expect accept(log_in("olga"), library, "stacked").status() == 204
    _ = copy_touchups(dan, library, "wordmark", ["stacked"])
    expect touchups_of(dan, library, "stacked") == [touchup("word", navy), touchup("field", black)]
    shown = dan.get("{library}/variants/stacked/preview")
    expect kinds(shown, "holds") == ["low_contrast"] and shown.json_at("holds.0.contrast") == "1.86"

    _ = touch_up(dan, library, "stacked", earlier)
    expect status_of(dan, library, "stacked") == "ready"
  })
}

test "a copy lists shapes in the source's order, and needs no mapping" {
  with_siblings((dan, mapped) => {
    for library in [mapped, new_library(dan, siblings)] {
      _ = touch_up(dan, library, "wordmark", [touchup("word", navy), touchup("field", white)])
      expect results_of(copy_touchups(dan, library, "wordmark", ["stacked", "icon"])) == [
        Copied { variant: "stacked", copied: ["field", "word"] },
        Copied { variant: "icon", copied: ["field"], skipped: ["word"] },
      ]
    }

    for name in ["stacked", "icon"] { expect status_of(dan, mapped, name) == "ready" }
  })
}

test "a copy with a mistake saves nothing, and says where the first mistake is" {
  with_siblings((dan, library) => {
    _ = new_library(dan, [Logo { ..stacked, name: "elsewhere" }])
    too_long = "a".repeat(40_000)  // even for a key of the store's
    for name in ["nowhere", "wordmark", "stacked", "elsewhere", "", "a/b", "\u{0}", too_long] {
      lists: List<List<Text>> = [["stacked", name], ["stacked", name, "wordmark", "stacked", ""]]
      for to in lists {
        refused = copy_touchups(dan, library, "wordmark", to)
        expect refused.status() == 400 and refused.text_at("field") == "to[1]"
      }
    }

    for count in [0, 101] {
      refused = copy_touchups(dan, library, "wordmark", List.filled(count, "stacked"))
      expect refused.status() == 400 and refused.text_at("field") == "to"
    }

    expect touchups_of(dan, library, "stacked").is_empty()
    expect copy_touchups(dan, library, "nowhere", ["stacked"]).status() == 404
    expect copy_touchups(dan, "/libraries/other", "wordmark", ["stacked"]).status() == 404
  })
}

test "a retried copy gets its first answer and undoes nothing, even after a restart" {
  with_library(:owner, siblings, [(navy, gold), (white, white)], (olga, library) => {
    _ = touch_up(olga, library, "wordmark", [touchup("word", navy)])

    // Its key is kept even if the first copy has nothing to change.
    _ = touch_up(olga, library, "stacked", each([], [touchup("word", navy)]))
    answer = `{"results":[{"variant":"stacked","copied":["word"],"skipped":[]}]}`
    expect copy_touchups(with_key(olga, "k1"), library, "wordmark", ["stacked"]).body == answer
    _ = touch_up(olga, library, "stacked", [touchup("word", black)])
    expect accept(olga, library, "stacked").status() == 204

    kill()
    start([])
    retried = copy_touchups(with_key(olga, "k1"), library, "wordmark", ["stacked"])
    expect retried.status() == 200 and retried.body == answer
    expect status_of(olga, library, "stacked") == "accepted"
    expect touchups_of(olga, library, "stacked") == [touchup("word", black)]

    expect copy_touchups(with_key(olga, "k2"), library, "wordmark", ["stacked"]).body == answer
    expect status_of(olga, library, "stacked") == "ready"
    expect touchups_of(olga, library, "stacked") == [touchup("word", navy)]
  })
}

test "a copy that's sent twice at once under one key is made only once" {
  with_siblings((dan, library) => {
    simulate(only: [], () => {
      _ = tasks.map_index(2, i => {
        expect copy_touchups(with_key(dan, "k1"), library, "wordmark", ["stacked"]).status() == 200
        if i == 0 {
          _ = touch_up(dan, library, "stacked", [touchup("word", black)])
        }
      })
    })

    expect touchups_of(dan, library, "stacked") == [touchup("word", black)]
  })
}

test "a copy takes the source at one moment, and loses nothing that's done at the same time" {
  with_siblings((dan, library) => {
    olga = log_in("olga")
    _ = upload(dan, library, [Logo { ..wordmark, name: "wide" }])
    _ = touch_up(dan, library, "icon", [touchup("field", white)])
    _ = touch_up(dan, library, "wide", [touchup("word", hex("#222222"))])
    seen = fingerprint(olga, library, "wide")
    simulate(only: [], () => {
      _ = tasks.map_index(4, i => match i {
        0 => expect copy_touchups(dan, library, "wordmark", ["stacked", "wide"]).status() == 200
        1 => expect copy_touchups(olga, library, "icon", ["wide", "stacked"]).status() == 200
        2 => expect touch_up(dan, library, "wordmark", [touchup("word", black)]).status() == 204
        else => expect accept_as_seen(olga, library, "wide", seen).status() is 204 | 409
      })
    })

    (field, word) = (touchup("field", white), touchups_of(dan, library, "stacked")[0])
    expect word == touchup("word", navy) or word == touchup("word", black)
    expect touchups_of(dan, library, "stacked") == [word, field]
    expect touchups_of(dan, library, "wide") == [field, word]
    expect status_of(dan, library, "wide") == "ready"
  })
}

test "whatever fails, a copy is saved for all of its targets or for none" {
  with_siblings((dan, library) => {
    _ = upload(dan, library, [Logo { ..wordmark, name: "wide" }])
    reply = simulate(() => copy_touchups(dan, library, "wordmark", ["stacked", "wide"]))
    saved = touchups_of(dan, library, "stacked")
    expect touchups_of(dan, library, "wide") == saved
    expect saved == [touchup("word", navy)] or (saved.is_empty() and reply.end is not :status(200))
  })
}

// The next two tests find each route by themselves. They start from a team that has taken a library
// through a rollover.
fn set_up_team(name: Str) -> Customer {
  olga = log_in("olga")
  (director, designer) =
    (hire("{name}.director", "art_director"), hire("{name}.designer", "designer"))
  library = "/libraries/{designer.post("/libraries", json.object().put("name", name).finish()).text_at("id")}"
  _ = upload(designer, library, [Logo { ..wordmark, name }, badge, stacked])
  set_mapping(designer, library, [(navy, teal)])
  _ = touch_up(designer, library, name, [touchup("word", white)])
  _ = copy_touchups(designer, library, name, ["badge", "stacked"])
  _ = accept(director, library, name)
  for path in ["", "/preview", "/touchups", "/suggestions"] {
    _ = designer.get("{library}/variants/{name}{path}")
  }

  passwords =
    json.object().put("old_password", "{name}.spare password").put("password", "only mine now")
  _ = hire("{name}.spare", "designer").put("/password", passwords.finish())

  Customer {
    people: [olga, director, designer],
    refused: [
      (director, "POST DELETE /people/*"),
      (designer, "POST DELETE /people/*"),
      (designer, "PUT /studio"),
      (designer, "DELETE /libraries/:id"),
      (designer, "PUT DELETE /libraries/:id/variants/:name/acceptance"),
    ],
  }
}

test "each route refuses strangers, and the roles that it isn't for" {
  set_time_limit(5m)
  access_test.run(with_server, set_up_team, [:shared("/*")])
}

test "no sequence of requests breaks a rule" (seed: request_search.Seed) {
  request_search.run(with_server, seed, set_up_team)
}

// The last tests take steps on the server and on a model of a library, which is built on the one in
// model.tests and calls none of the server's code.
type Slot = first | second

fn Slot.other(self) -> Slot {
  if self is :first { :second } else { :first }
}

type WholeLimit = Int where 1 <= it <= 7

type Step =
  | draw(Slot, Row)
  | flip(Slot)
  | toggle_lock(Slot)
  | draw_like_other(Slot)
  | retouch(Slot, Retouch)
  | copy_to(Slot)
  | map(Plan)
  | set_limit(WholeLimit)
  | sign_off(Slot)
  | take_back(Slot)
  | erase(Slot)

data Model {
  drawn: Map<Slot, List<Description>> = Map(),
  touched: Map<Slot, List<Touchup>> = Map(),
  signed_off: Map<Slot, List<Description>> = Map(),
  plan: Plan,
  limit: Contrast = 4.5,
}

fn Model.touchups(self, slot: Slot) -> List<Touchup> { @touched.get(slot) else [] }

fn Model.outcome(self, slot: Slot) -> model.Outcome? {
  model.outcome(try @drawn.get(slot), @touchups(slot), @plan.mapping(), @limit)
}

fn Model.draw(edit self, slot: Slot, shapes: List<Description>, caller: TestClient, library: Str) {
  earlier = @drawn.get(slot) else []
  kept = shapes.filter_map(given => {
    if given.locked or not earlier.any(was => was.name == given.name and was.fill == given.fill) {
      return none
    }

    @touchups(slot).first_where(it => it.shape == given.name)
  })

  // An upload that would unlock a shape is refused, and is then sent again with `unlock`.
  logo = Logo { name: slot.name, shapes }
  var reply = upload(caller, library, [logo])
  marks = earlier.filter(it => it.locked).map(it => it.name)
  if shapes.find_where(it => not it.locked and marks.has(it.name)) is some(at) {
    expect reply.status() == 409 and reply.text_at("field") == "variants[0].shapes[{at}].locked"
    expect caller.get("{library}/variants/{slot.name}").json_at("shapes") == json.encode(earlier)
    reply = upload(caller, library, [logo], unlock: true)
  }

  expect reply.int_at("dropped_touchups") == @touchups(slot).size - kept.size
  if earlier != shapes { _ = @signed_off.swap_remove(slot) }
  @drawn[slot] = shapes
  @touched[slot] = kept
}

fn Model.copy_to(edit self, slot: Slot, caller: TestClient, library: Str) {
  reply = copy_touchups(caller, library, slot.other().name, [slot.name])
  source = @drawn.get(slot.other()) else {
    expect reply.status() == 404
    return
  }

  shapes = @drawn.get(slot) else {
    expect reply.text_at("field") == "to[0]"
    return
  }

  var answer = Copied { variant: slot.name }, chosen = @touchups(slot)
  for from in source {
    offered = @touchups(slot.other()).first_where(it => it.shape == from.name) else continue
    if shapes.any(it => it.name == from.name and it.fill == from.fill and not it.locked) {
      chosen.push(offered)
      answer.copied.push(from.name)
    } else {
      answer.skipped.push(from.name)
    }
  }

  expect results_of(reply) == [answer]
  touchups = shapes.filter_map(given => chosen.last_where(it => it.shape == given.name))
  if touchups != @touchups(slot) { _ = @signed_off.swap_remove(slot) }
  @touched[slot] = touchups
}

// Takes the step in the model, and on the server.
fn Model.take_step(edit self, step: Step, caller: TestClient, library: Str) {
  match step {
    :draw(slot, row) => @draw(slot, row.shapes(), caller, library)
    :flip(slot) => {
      shapes = @drawn.get(slot) else return
      flipped = shapes.reversed().map(it => Description { ..it, touches: it.touches.reversed() })
      @draw(slot, flipped, caller, library)
    }
    :toggle_lock(slot) => {
      var shapes = copy @drawn.get(slot) else return
      shapes[0].locked = not shapes[0].locked
      @draw(slot, shapes, caller, library)
    }
    :draw_like_other(slot) => @draw(slot, @drawn.get(slot.other()) else return, caller, library)
    :copy_to(slot) => @copy_to(slot, caller, library)
    :retouch(slot, retouch) => {
      touchups = retouch.of(@drawn.get(slot) else return)
      if touchups != @touchups(slot) { _ = @signed_off.swap_remove(slot) }
      @touched[slot] = touchups
      expect touch_up(caller, library, slot.name, touchups.reversed()).status() == 204
    }
    :map(plan) => {
      @plan = plan
      expect caller.put("{library}/mapping", json.encode(plan.mapping())).status() == 200
    }
    :set_limit(limit) => {
      @limit = Contrast.units(100 * limit)
      expect caller.put("/studio", json.object().put("contrast_limit", limit).finish()).status()
        == 200
    }
    :sign_off(slot) => {
      outcome = @outcome(slot) else return
      is_held = not outcome.holds.is_empty()
      expect accept(caller, library, slot.name).status() == if is_held { 409 } else { 204 }
      if not is_held { @signed_off[slot] = outcome.shapes }
    }
    :take_back(slot) => {
      _ = @signed_off.swap_remove(slot)
      status = caller.delete("{library}/variants/{slot.name}/acceptance").status()
      expect status == if @drawn.has(slot) { 204 } else { 404 }
    }
    :erase(slot) => {
      _ = @touched.swap_remove(slot)
      _ = @signed_off.swap_remove(slot)
      status = caller.delete("{library}/variants/{slot.name}").status()
      expect status == if @drawn.swap_remove(slot) is none { 404 } else { 204 }
    }
  }
}

data Shown is json.Json {
  name: Text,
  status: Text,
  replacements: List<Remark>,
  holds: List<Remark>,
  warnings: List<Remark>,
}

data Previews is json.Json { variants: List<Shown> }

data Listed is json.Json {
  variant: Text,
  status: Text,
  holds: List<Remark>,
  warnings: List<Remark>,
}

data Download is json.Json { variants: List<Logo>, exceptions: List<Listed> }

fn Model.replies(self) -> (Previews, Download) {
  var previews = Previews { variants: [] }, file = Download { variants: [], exceptions: [] }
  for slot in Slot.all {
    model.Outcome { shapes, replacements, holds, warnings } = @outcome(slot) else continue
    is_signed_off = @signed_off.get(slot) == shapes
    status = if not holds.is_empty() {
      "held"
    } else if is_signed_off {
      "accepted"
    } else {
      "ready"
    }

    previews.variants.push(Shown { name: slot.name, status, replacements, holds, warnings })
    if status == "accepted" { file.variants.push(Logo { name: slot.name, shapes }) }
    if status != "accepted" or not warnings.is_empty() {
      file.exceptions.push(Listed { variant: slot.name, status, holds, warnings })
    }
  }

  (previews, file)
}

// Compares the replies after every step, and returns all the previews that the model showed.
fn follow_steps(plan: Plan, steps: [Step]) -> List<Shown> {
  olga = log_in("olga")

  // Another client's library has the same names, and has to stay out of this one's replies.
  other = new_library(olga, Slot.all.map(slot => Logo { ..badge, name: slot.name }), [(navy, teal)])
  expect accept(olga, other, "first").status() == 204
  untouched = olga.get("{other}/download").body

  library = new_library(olga)
  var expected = Model { plan }, seen = List<Shown>()
  for step in [Step.map(plan)] + steps {
    expected.take_step(step, olga, library)
    (previews, file) = expected.replies()
    expect json.decode<Previews>(olga.get("{library}/preview").body) == previews
    expect json.decode_strict<Download>(olga.get("{library}/download").body) == file
    for slot, shapes in expected.drawn {
      touchups = expected.touchups(slot)
      expect touchups_of(olga, library, slot.name) == touchups
      expect suggestions_for(olga, library, slot.name)
        == model.suggestions(shapes, touchups, expected.plan.mapping(), expected.limit)
    }

    seen.extend(previews.variants)
  }

  expect olga.get("{other}/download").body == untouched
  seen
}

test "the previews and the download agree with the model after every step" (
  plan: Plan,
  row: Row,
  steps: List<Step>,
) {
  set_time_limit(120s)
  opening: List<Step> = [:draw(:first, row), :sign_off(:first)]
  with_server(() => { _ = follow_steps(plan, opening + steps) })
}

// Those steps seldom make two variants that are alike and touched up, so these begin that way.
test "they agree on copies between siblings" (
  plan: Plan,
  row: Row,
  retouches: [Retouch; 2],
  steps: [Step; 2],
) {
  set_time_limit(120s)
  opening: List<Step> = [
    :draw(:first, row),
    :draw_like_other(:second),
    :flip(:second),
    :toggle_lock(:second),
    :retouch(:first, retouches[0]),
    :retouch(:second, retouches[1]),
    :sign_off(:second),
  ]

  copies: List<Step> = [:copy_to(:second), :sign_off(:second), :copy_to(:second), :copy_to(:first)]

  with_server(() => { _ = follow_steps(plan, opening + steps + copies) })
}

// A short run of generated steps may miss a kind, so these reach all of them.
test "they agree on every kind of match, hold and warning" {
  plan = Plan {
    targets: [:green, :red, :unlisted, :blue, :blue, :blue, :itself, :unlisted, :unlisted],
    leeway: :usual,
  }

  inexact = Row {
    paints: [:drifted(:red, [-2, 1, 1]), :lightened(:plum, 33, [2, 2, -1]), :solid(:blue)],
    parts: [:plain, :plain, :lettering],
    links: [:both, :apart, :apart],
  }

  clashing = Row {
    paints: [:solid(:green), :solid(:red), :lightened(:red, 20, [0, 0, 0])],
    parts: [:plain, :locked_lettering, :plain],
    links: [:back, :forward, :apart],
  }

  blurred = Row {
    paints: [:solid(:plum), :drifted(:blue, [3, 0, 0]), :solid(:green)],
    parts: [:plain, :plain, :plain],
    links: [:both, :apart, :apart],
  }

  two_tone = Row {
    paints: [:solid(:green), :solid(:paper), :solid(:plum)],
    parts: [:lettering, :plain, :lettering],
    links: [:forward, :forward, :both],
  }

  // Scarlet is then a new color, and a near match of red.
  to_scarlet = Plan {
    ..plan,
    targets: [:green, :scarlet, :unlisted, :unlisted, :blue, :blue, :itself, :unlisted, :unlisted],
  }

  redrawn = Row { ..blurred, paints: [:solid(:scarlet), :solid(:red), :solid(:green)] }

  with_server(() => {
    seen = follow_steps(plan, [
      :draw(:first, inexact),
      :draw(:second, clashing),
      :sign_off(:first),
      :sign_off(:second),
      :map(Plan { ..plan, leeway: :nothing }),
      :map(plan),
      :erase(:first),
      :draw(:first, inexact),
      :draw(:second, blurred),
      :sign_off(:second),
      :draw(:first, two_tone),
      :set_limit(3),
      :sign_off(:first),
      :set_limit(2),
      :retouch(:first, Retouch { paints: [:solid(:blue), :solid(:snow), none] }),
      :sign_off(:first),
      :draw(:first, two_tone),
      :flip(:first),
      :toggle_lock(:first),
      :flip(:first),
      :toggle_lock(:first),
      :draw(:second, redrawn),
      :map(to_scarlet),
    ])

    remarks = seen.flat_map(shown => shown.replacements + shown.holds + shown.warnings)
    expect Set.of(remarks.filter_map(it => it.likeness))
      == Set<Text>.of(["exact", "near", "tint", "touchup"])
    expect Set.of(seen.map(it => it.status)) == Set<Text>.of(["ready", "held", "accepted"])
    expect Set.of(remarks.filter_map(it => it.kind)) == Set<Text>.of([
      "merged", "low_contrast", "locked", "unmatched", "ambiguous", "unchecked_lettering",
      "nearly_merged", "faint_lettering", "touched_up", "off_palette", "already_new",
    ])
  })
}
