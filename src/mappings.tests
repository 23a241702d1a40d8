import ./color { white }
import ./model { Paint, Plan, Reading }
import ./samples { gold, hex, mapping_of, navy, teal }

fn Mapping.turns(self, fill: Color) -> Color? { @recognize(fill).map(found => found.new_fill()) }

fn Mapping.rival_for(self, fill: Color) -> Color? {
  @rival(fill, @recognize(fill) else panic("the fill is recognized"))
}

test "a mapping isn't followed from one color to the next" {
  chain = mapping_of([(navy, gold), (gold, teal)])
  expect chain.turns(navy) == gold and chain.turns(gold) == teal
  expect chain.turns(teal) is none
}

test "a near match may be as far away as the tolerance, and no further" {
  expect mapping_of([(navy, teal)]).recognize(hex("#213465")) is some(Match { likeness: :near, .. })
  expect mapping_of([(navy, teal)]).turns(hex("#213465")) == teal
  expect mapping_of([(navy, teal)]).turns(hex("#223465")) is none
  expect mapping_of([(navy, teal)], tolerance: 0).turns(hex("#1b3a6c")) is none
}

test "a tint becomes the same tint of the new color" {
  strength = each(5..=96)
  expect mapping_of([(navy, teal), (gold, black)]).turns(navy.tint(strength)) == teal.tint(strength)
}

test "a color that has drifted lighter is a near match, and not a tint" {
  expect mapping_of([(navy, teal)]).turns(navy.tint(98)) == teal
}

test "a tint of a near match is a tint" {
  expect mapping_of([(navy, teal)]).turns(hex("#1f366b").tint(60)) == teal.tint(60)
}

test "a tint may be off by its whole allowance, in different directions" {
  mapping = mapping_of([(hex("#742549"), teal)])
  expect hex("#742549").tint(33) == hex("#d1b7c3")
  expect mapping.turns(hex("#d3b9c2")) == teal.tint(33)
  expect mapping.turns(hex("#d4b9c0")) is none
}

test "white, grays, shades and the faintest tints are left alone" {
  fill = each(white, black, hex("#f5f5f5"), hex("#eeeeee"), hex("#0d1d35"), navy.tint(4))
  expect mapping_of([(navy, teal), (gold, black)]).recognize(fill) is none
}

test "white is an old color only if it's listed, and then it has near matches" {
  (snow, tolerance) = (hex("#fafafa"), each(6, 32))
  expect mapping_of([(snow, each(navy, snow))], tolerance).recognize(white) is none
  expect mapping_of([(snow, navy), (white, gold)], tolerance).turns(white) == gold
  expect mapping_of([(white, gold)], tolerance).turns(snow) == gold
}

test "a tint that has its own entry follows that" {
  expect mapping_of([(navy, teal), (navy.tint(50), gold)]).turns(navy.tint(50)) == gold
}

type TintStrength = Int where 10 <= it <= 90

test "a tint of any color that isn't pale is recognized" (from: Color, strength: TintStrength) {
  if from.distance(white) < 64 { return }
  found = mapping_of([(from, teal)], tolerance: 0).recognize(from.tint(strength))
  expect found is some(tint) and tint.likeness is :tint and (tint.strength - strength).abs() <= 1
}

test "a tie goes to the first color, and the other is its rival" {
  (left, middle, right) = (hex("#400000"), hex("#440000"), hex("#480000"))
  mapping = mapping_of([(left, teal), (right, gold)])
  expect mapping.turns(middle) == teal and mapping.rival_for(middle) == right
  expect mapping.rival_for(left) is none
  expect mapping_of([(left, teal), (right, teal)]).rival_for(middle) is none
}

test "a tint of two colors goes to the closer one, and the other is its rival" {
  mapping = mapping_of([(black, teal), (hex("#7f7f7f"), gold)])
  expect mapping.turns(hex("#bfbfbf")) == gold.tint(50)
  expect mapping.rival_for(hex("#bfbfbf")) == black
}

test "a mapping has a color, and none of them twice" {
  entry = `{"from":"#1b3a6b","to":"#0b5d5a"}`
  expect json.decode<Mapping>("\{\"colors\":[{entry}]}") == mapping_of([(navy, teal)])
  expect json.try_decode<Mapping>(`{"colors":[]}`) is none
  expect json.try_decode<Mapping>("\{\"colors\":[{entry},{entry.replace("1b3a", "1B3A")}]}") is none
}

test "a tie between two tints goes to the first color" {
  (left, right) = (hex("#400000"), hex("#410000"))
  expect left.tint(20) == right.tint(20)
  expect mapping_of([(left, teal), (right, gold)]).turns(left.tint(20)) == teal.tint(20)
  expect mapping_of([(right, gold), (left, teal)]).turns(left.tint(20)) == gold.tint(20)
}

fn check_against_model(mapping: Mapping, fill: Color) {
  found = mapping.recognize(fill)
  expect model.best_reading(fill, mapping) == found.map(it => Reading {
    old_color: it.from,
    to: it.new_fill(),
    likeness: it.likeness.name,
    strength: it.strength,
    error: it.error,
  })

  if found is some(chosen) {
    expect mapping.rival(fill, chosen) == model.also_fits(fill, mapping)
  }
}

test "a fill is recognized as the model says" (plan: Plan, paint: Paint) {
  check_against_model(plan.mapping(), paint.color())
}

test "so is any color's tint" (
  from: Color,
  strength: Strength,
  other: Color,
  tolerance: Tolerance,
) {
  if other == from { return }
  check_against_model(mapping_of([(other, gold), (from, teal)], tolerance), from.tint(strength))
}

test "the palette is the new colors, then white and black, each at its first place only" {
  expect mapping_of([(navy, teal)]).palette() == [teal, white, black]
  expect mapping_of([(navy, gold), (gold, navy), (teal, gold), (white, white)]).palette()
    == [gold, navy, white, black]
  expect mapping_of([(navy, black), (gold, teal)]).palette() == [black, teal, white]
}
