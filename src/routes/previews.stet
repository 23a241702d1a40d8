// The routes that show what a library's mapping would do to its variants.
import json { Json }
import server/http { Request }
import server/verbs { Verbs }
import ../access { Designer }
import ../holds { Hold }
import ../names { VariantName }
import ../recolor { Replacement }
import ../review { Review, Rollover, Status, Variant }
import ../state { database }
import ../warnings { Warning, find_warnings }

pub fn add_routes(edit router: http.Router<Text>) {
  router.read("GET /libraries/:id/variants/:name/preview", show)

  // A page of one status may have to look at the whole library.
  router.with(http.Options { cpu: 20s }, group => group.read("GET /libraries/:id/preview", list))
}

data Preview is Json {
  name: Text,
  status: Status,
  accepted_by: Text?,
  accepted_at: Moment?,
  fingerprint: Text,
  replacements: List<Replacement>,
  holds: List<Hold>,
  warnings: List<Warning>,
}

fn preview(name: Str, variant: Variant, rollover: Rollover, review: Review) -> Preview {
  acceptance = if review.status is :accepted { variant.acceptance } else { none }
  Preview {
    name,
    status: review.status,
    accepted_by: acceptance?.by,
    accepted_at: acceptance?.at,
    fingerprint: variant.fingerprint(review.fills),
    replacements: recolor.replacements(variant.artwork, rollover.mapping),
    holds: review.holds,
    warnings: find_warnings(variant.artwork, rollover.mapping, review.fills, rollover.limit),
  }
}

fn show(_: Designer, request: Request, id: Str, name: VariantName) -> Preview {
  database.read(request, state => {
    (variant, rollover) = (state.variant(id, name), state.rollover(id))
    preview(name, variant, rollover, variant.review(rollover))
  })
}

type PageSize = Int where 1 <= it <= 500
data Wanted is http.Query { status: Status? = none, from: Text = "", limit: PageSize = 100 }
data Previews is Json { variants: List<Preview>, next: Text? }

fn list(_: Designer, request: Request, id: Str, wanted: Wanted) -> Previews {
  database.read(request, state => {
    rollover = state.rollover(id)
    page = state.variants.all().under(id).page(wanted.from, wanted.limit, ((_, name), variant) => {
      review = variant.review(rollover)
      if wanted.status is some(status) and status != review.status { return none }
      preview(name, variant, rollover, review)
    })

    Previews { variants: page.items, next: page.next }
  })
}
