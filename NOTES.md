# Notes

## Open questions about the spec

- **Should lettering that was already too faint hold its variant?** "Falls below" could mean only
  contrast that the rollover loses. It's held either way, even if the lettering is locked, and the
  preview gives the old ratio beside the new one.
- **May the art director overrule a hold?** Not here. The mapping, the variant or the limit has to
  change.
- **What is lettering read against?** Every shape that it touches, apart from other lettering that
  has its color both before and after, as joined letters do. Lettering with nothing to be read
  against is listed as an exception, and isn't held.
- **How near is a near match, and what is a tint?** A near match is within 6 of an old color on each
  of red, green and blue, unless the mapping sets another tolerance. A tint is an old color mixed
  with white, at 5% to 99% strength.
- **Should a near match of a pale old color be trusted?** It is, with no warning. An 80% tint of the
  cream `#f5f0e1` gets its new color at full strength, and the preview lists it. A lower tolerance,
  or an entry for that fill, prevents it.
- **Does one server hold several studios?** No. Everyone who has an account sees every library.

## Rules that must always hold

1. Each fill is mapped once, from the color that was uploaded, so swapping two colors works.
2. A locked partner mark never changes.
3. Touching shapes that differed never go out in one color.
4. Lettering never goes out below the studio's contrast limit.
5. Only what an art director accepted goes out, in exactly the colors that they saw.
6. No variant goes missing: each is in the download, or on its list of exceptions.
7. Only the studio's people can see or change its work.
8. A color that's mapped to itself changes no fill, and pure white changes only if the mapping
   lists it.

## Other rules

- Two shapes touch if either lists the other. An upload that lists an unknown shape, the shape itself
  or one shape twice is refused, and so is an unknown field or a repeated name.
- Names are compared exactly. A variant's name can't have a slash or a backslash, or begin with a dot.
  Nor can it be just U+FFFD, or have a part, split at semicolons, that's just `.` or `..`, since no
  address could reach it.
- A mapping can't list an old color twice. It may send several to one new color.
- A tint may be off by 1 on each channel, plus the tolerance scaled by its strength and rounded
  down. Darker shades aren't recognized, so a tint has to be lighter than its old color on some
  channel. Pure white is never a tint, even of an off-white.
- If a fill fits one old color at several strengths, the smallest error wins, and then the strength
  that's nearest to the best fit by least squares.
- If a fill fits several old colors, the smallest error wins, then the strongest tint, and then the
  first in the mapping.
- Shapes merge only if their new fills are identical. Being close isn't enough.
- Contrast is rounded down to two places, and a ratio that equals the limit passes.
- A new mapping leaves a variant accepted if its colors come out the same. Otherwise it has to be
  accepted again, unless the mapping is put back first. A higher limit can hold an accepted variant.
- Uploading a variant again ends its acceptance, unless nothing in it changed.
- A download shows the library as it was when the download began, and may take ten minutes at most.
- Removing someone keeps their uploads and their acceptances. A download that they had begun goes on
  for up to 30 seconds.
- The owner chooses each person's first password, so they should change it. An owner can't be
  removed.
