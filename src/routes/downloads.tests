import ../artwork { Artwork }
import ../names { VariantName }
import ../review { Acceptance }
import ../samples { mapping_of, navy, shape, teal }

test "a saved variant goes out even if an upload can no longer have its name" {
  acceptance = Acceptance { fills: [teal], by: "ada", at: Moment.epoch() }
  variant = Variant { artwork: Artwork([shape("dot", navy)]), acceptance }
  rollover = Rollover { mapping: mapping_of([(navy, teal)]), limit: 4.5 }
  expect VariantName.of("logo;.") is none
  expect released("logo;.", variant, rollover)?.name == "logo;."
}
