// These scenes take steps on the server and on a model of a library, which is built on the one in
// src/model.tests and calls none of the server's code.
import json { Json }
import server/scenarios { TestClient }
import ../artwork { Description, Touchup }
import ../color { Contrast }
import ../main { with_server }
import ../model { Plan, Remark, Retouch, Row }
import ../samples { navy, teal }
import ./helpers {
  Copied, accept, copy_touchups, log_in, new_library, results_of, suggestions_for, touch_up,
  touchups_of, upload,
}
import ./logos { Logo, badge }

with scenarios

type Slot = first | second

fn Slot.other(self) -> Slot {
  if self is :first { :second } else { :first }
}

type WholeLimit = Int where 1 <= it <= 7

type Step =
  | draw(Slot, Row)
  | flip(Slot)
  | toggle_lock(Slot)
  | draw_like_other(Slot)
  | retouch(Slot, Retouch)
  | copy_to(Slot)
  | map(Plan)
  | set_limit(WholeLimit)
  | sign_off(Slot)
  | take_back(Slot)
  | erase(Slot)

data Model {
  drawn: Map<Slot, List<Description>> = Map(),
  touched: Map<Slot, List<Touchup>> = Map(),
  signed_off: Map<Slot, List<Description>> = Map(),
  plan: Plan,
  limit: Contrast = 4.5,
}

fn Model.touchups(self, slot: Slot) -> List<Touchup> { @touched.get(slot) else [] }

fn Model.outcome(self, slot: Slot) -> model.Outcome? {
  model.outcome(try @drawn.get(slot), @touchups(slot), @plan.mapping(), @limit)
}

fn Model.draw(edit self, slot: Slot, shapes: List<Description>, caller: TestClient, library: Str) {
  earlier = @drawn.get(slot) else []
  kept = shapes.filter_map(given => {
    if given.locked or not earlier.any(was => was.name == given.name and was.fill == given.fill) {
      return none
    }

    @touchups(slot).first_where(it => it.shape == given.name)
  })

  // An upload that would unlock a shape is refused, and is then sent again with `unlock`.
  logo = Logo { name: slot.name, shapes }
  var reply = upload(caller, library, [logo])
  marks = earlier.filter(it => it.locked).map(it => it.name)
  if shapes.find_where(it => not it.locked and marks.has(it.name)) is some(at) {
    expect reply.status() == 409 and reply.text_at("field") == "variants[0].shapes[{at}].locked"
    expect caller.get("{library}/variants/{slot.name}").json_at("shapes") == json.encode(earlier)
    reply = upload(caller, library, [logo], unlock: true)
  }

  expect reply.int_at("dropped_touchups") == @touchups(slot).size - kept.size
  if earlier != shapes { _ = @signed_off.swap_remove(slot) }
  @drawn[slot] = shapes
  @touched[slot] = kept
}

fn Model.copy_to(edit self, slot: Slot, caller: TestClient, library: Str) {
  reply = copy_touchups(caller, library, slot.other().name, [slot.name])
  source = @drawn.get(slot.other()) else {
    expect reply.status() == 404
    return
  }

  shapes = @drawn.get(slot) else {
    expect reply.text_at("field") == "to[0]"
    return
  }

  var answer = Copied { variant: slot.name }, chosen = @touchups(slot)
  for from in source {
    offered = @touchups(slot.other()).first_where(it => it.shape == from.name) else continue
    if shapes.any(it => it.name == from.name and it.fill == from.fill and not it.locked) {
      chosen.push(offered)
      answer.copied.push(from.name)
    } else {
      answer.skipped.push(from.name)
    }
  }

  expect results_of(reply) == [answer]
  touchups = shapes.filter_map(given => chosen.last_where(it => it.shape == given.name))
  if touchups != @touchups(slot) { _ = @signed_off.swap_remove(slot) }
  @touched[slot] = touchups
}

// Takes the step in the model, and on the server.
fn Model.take_step(edit self, step: Step, caller: TestClient, library: Str) {
  match step {
    :draw(slot, row) => @draw(slot, row.shapes(), caller, library)
    :flip(slot) => {
      shapes = @drawn.get(slot) else return
      flipped = shapes.reversed().map(it => Description { ..it, touches: it.touches.reversed() })
      @draw(slot, flipped, caller, library)
    }
    :toggle_lock(slot) => {
      var shapes = copy @drawn.get(slot) else return
      shapes[0].locked = not shapes[0].locked
      @draw(slot, shapes, caller, library)
    }
    :draw_like_other(slot) => @draw(slot, @drawn.get(slot.other()) else return, caller, library)
    :copy_to(slot) => @copy_to(slot, caller, library)
    :retouch(slot, retouch) => {
      touchups = retouch.of(@drawn.get(slot) else return)
      if touchups != @touchups(slot) { _ = @signed_off.swap_remove(slot) }
      @touched[slot] = touchups
      expect touch_up(caller, library, slot.name, touchups.reversed()).status() == 204
    }
    :map(plan) => {
      @plan = plan
      expect caller.put("{library}/mapping", json.encode(plan.mapping())).status() == 200
    }
    :set_limit(limit) => {
      @limit = Contrast.units(100 * limit)
      expect caller.put("/studio", json.object().put("contrast_limit", limit).finish()).status()
        == 200
    }
    :sign_off(slot) => {
      outcome = @outcome(slot) else return
      is_held = not outcome.holds.is_empty()
      expect accept(caller, library, slot.name).status() == if is_held { 409 } else { 204 }
      if not is_held { @signed_off[slot] = outcome.shapes }
    }
    :take_back(slot) => {
      _ = @signed_off.swap_remove(slot)
      status = caller.delete("{library}/variants/{slot.name}/acceptance").status()
      expect status == if @drawn.has(slot) { 204 } else { 404 }
    }
    :erase(slot) => {
      _ = @touched.swap_remove(slot)
      _ = @signed_off.swap_remove(slot)
      status = caller.delete("{library}/variants/{slot.name}").status()
      expect status == if @drawn.swap_remove(slot) is none { 404 } else { 204 }
    }
  }
}

data Shown is Json {
  name: Text,
  status: Text,
  replacements: List<Remark>,
  holds: List<Remark>,
  warnings: List<Remark>,
}

data Previews is Json { variants: List<Shown> }

data Listed is Json { variant: Text, status: Text, holds: List<Remark>, warnings: List<Remark> }

data Download is Json { variants: List<Logo>, exceptions: List<Listed> }

fn Model.replies(self) -> (Previews, Download) {
  var previews = Previews { variants: [] }, file = Download { variants: [], exceptions: [] }
  for slot in Slot.all {
    model.Outcome { shapes, replacements, holds, warnings } = @outcome(slot) else continue
    is_signed_off = @signed_off.get(slot) == shapes
    status = if not holds.is_empty() {
      "held"
    } else if is_signed_off {
      "accepted"
    } else {
      "ready"
    }

    previews.variants.push(Shown { name: slot.name, status, replacements, holds, warnings })
    if status == "accepted" { file.variants.push(Logo { name: slot.name, shapes }) }
    if status != "accepted" or not warnings.is_empty() {
      file.exceptions.push(Listed { variant: slot.name, status, holds, warnings })
    }
  }

  (previews, file)
}

// Compares the replies after every step, and returns all the previews that the model showed.
fn follow_steps(plan: Plan, steps: [Step]) -> List<Shown> {
  olga = log_in("olga")

  // Another client's library has the same names, and has to stay out of this one's replies.
  other = new_library(olga, Slot.all.map(slot => Logo { ..badge, name: slot.name }), [(navy, teal)])
  expect accept(olga, other, "first").status() == 204
  untouched = olga.get("{other}/download").body

  library = new_library(olga)
  var expected = Model { plan }, seen = List<Shown>()
  for step in [Step.map(plan)] + steps {
    expected.take_step(step, olga, library)
    (previews, file) = expected.replies()
    expect json.decode<Previews>(olga.get("{library}/preview").body) == previews
    expect json.decode_strict<Download>(olga.get("{library}/download").body) == file
    for slot, shapes in expected.drawn {
      touchups = expected.touchups(slot)
      expect touchups_of(olga, library, slot.name) == touchups
      expect suggestions_for(olga, library, slot.name)
        == model.suggestions(shapes, touchups, expected.plan.mapping(), expected.limit)
    }

    seen.extend(previews.variants)
  }

  expect olga.get("{other}/download").body == untouched
  seen
}

test "the previews and the download agree with the model after every step" (
  plan: Plan,
  row: Row,
  steps: List<Step>,
) {
  set_time_limit(120s)
  opening: List<Step> = [:draw(:first, row), :sign_off(:first)]
  with_server(() => { _ = follow_steps(plan, opening + steps) })
}

// Those steps seldom make two variants that are alike and touched up, so these begin that way.
test "they agree on copies between siblings" (
  plan: Plan,
  row: Row,
  retouches: [Retouch; 2],
  steps: [Step; 2],
) {
  set_time_limit(120s)
  opening: List<Step> = [
    :draw(:first, row),
    :draw_like_other(:second),
    :flip(:second),
    :toggle_lock(:second),
    :retouch(:first, retouches[0]),
    :retouch(:second, retouches[1]),
    :sign_off(:second),
  ]

  copies: List<Step> = [:copy_to(:second), :sign_off(:second), :copy_to(:second), :copy_to(:first)]

  with_server(() => { _ = follow_steps(plan, opening + steps + copies) })
}

// A short run of generated steps may miss a kind, so these reach all of them.
test "they agree on every kind of match, hold and warning" {
  plan = Plan {
    targets: [:green, :red, :unlisted, :blue, :blue, :blue, :itself, :unlisted, :unlisted],
    leeway: :usual,
  }

  inexact = Row {
    paints: [:drifted(:red, [-2, 1, 1]), :lightened(:plum, 33, [2, 2, -1]), :solid(:blue)],
    parts: [:plain, :plain, :lettering],
    links: [:both, :apart, :apart],
  }

  clashing = Row {
    paints: [:solid(:green), :solid(:red), :lightened(:red, 20, [0, 0, 0])],
    parts: [:plain, :locked_lettering, :plain],
    links: [:back, :forward, :apart],
  }

  blurred = Row {
    paints: [:solid(:plum), :drifted(:blue, [3, 0, 0]), :solid(:green)],
    parts: [:plain, :plain, :plain],
    links: [:both, :apart, :apart],
  }

  two_tone = Row {
    paints: [:solid(:green), :solid(:paper), :solid(:plum)],
    parts: [:lettering, :plain, :lettering],
    links: [:forward, :forward, :both],
  }

  // Scarlet is then a new color, and a near match of red.
  to_scarlet = Plan {
    ..plan,
    targets: [:green, :scarlet, :unlisted, :unlisted, :blue, :blue, :itself, :unlisted, :unlisted],
  }

  redrawn = Row { ..blurred, paints: [:solid(:scarlet), :solid(:red), :solid(:green)] }

  with_server(() => {
    seen = follow_steps(plan, [
      :draw(:first, inexact),
      :draw(:second, clashing),
      :sign_off(:first),
      :sign_off(:second),
      :map(Plan { ..plan, leeway: :nothing }),
      :map(plan),
      :erase(:first),
      :draw(:first, inexact),
      :draw(:second, blurred),
      :sign_off(:second),
      :draw(:first, two_tone),
      :set_limit(3),
      :sign_off(:first),
      :set_limit(2),
      :retouch(:first, Retouch { paints: [:solid(:blue), :solid(:snow), none] }),
      :sign_off(:first),
      :draw(:first, two_tone),
      :flip(:first),
      :toggle_lock(:first),
      :flip(:first),
      :toggle_lock(:first),
      :draw(:second, redrawn),
      :map(to_scarlet),
    ])

    remarks = seen.flat_map(shown => shown.replacements + shown.holds + shown.warnings)
    expect Set.of(remarks.filter_map(it => it.likeness))
      == Set<Text>.of(["exact", "near", "tint", "touchup"])
    expect Set.of(seen.map(it => it.status)) == Set<Text>.of(["ready", "held", "accepted"])
    expect Set.of(remarks.filter_map(it => it.kind)) == Set<Text>.of([
      "merged", "low_contrast", "locked", "unmatched", "ambiguous", "unchecked_lettering",
      "nearly_merged", "faint_lettering", "touched_up", "off_palette", "already_new",
    ])
  })
}
