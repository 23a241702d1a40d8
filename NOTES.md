# Notes

## Open questions about the spec

None.

## Rules that must always hold

1. Each fill is mapped once, from the color that was uploaded, so swapping two colors works.
2. A locked partner mark never changes.
3. Touching shapes that differed never go out in one color.
4. Lettering goes out below the studio's contrast limit only as joined letters of one color, or in
   two cases that the exceptions always mention: both shapes are locked, or both are lettering and
   touch one shape that isn't.
5. Only what an art director accepted goes out, in exactly the colors that they saw.
6. No variant goes missing: each is in the download, or on its list of exceptions.
7. Only the studio's people can see or change its work.
8. A color that's mapped to itself changes no fill, and pure white changes only if the mapping
   lists it.
9. Touching shapes that were more than 6 apart on some channel never go out within 6 of each other
   on every channel, unless the exceptions say so.

## Other rules

- Two shapes touch if either lists the other. An upload that lists an unknown shape, the shape itself
  or one shape twice is refused, and so is an unknown field or a repeated name.
- Names are compared exactly. A variant's name can't have a slash or a backslash, or begin with a dot.
  Nor can it be just U+FFFD, or have a part, split at semicolons, that's just `.` or `..`, since no
  address could reach it.
- A mapping can't list an old color twice. It may send several to one new color.
- A near match of a pale old color is trusted, with no warning. So an 80% tint of the cream `#f5f0e1`
  gets its new color at full strength, unless the tolerance is lowered or that fill is listed.
- A tint is an old color mixed with white, at 5% to 99% strength. It may be off by 1 on each channel,
  plus the tolerance scaled by its strength and rounded down. Darker shades aren't recognized, so a
  tint has to be lighter than its old color on some channel. Pure white is never a tint, even of an
  off-white.
- If a fill fits one old color at several strengths, the smallest error wins, and then the strength
  that's nearest to the best fit by least squares.
- If a fill fits several old colors, the smallest error wins, then the strongest tint, and then the
  first in the mapping.
- Shapes are held for merging only if their new fills are identical. Rule 9 covers close ones.
- Lettering is read against every shape that it touches, apart from other lettering that has its
  color both before and after, as joined letters do.
- Outside the cases in rule 4, lettering that was already too faint is held too.
- Nobody may overrule a hold. The mapping, the variant or the limit has to change.
- A pair of shapes gets each hold or warning once. Its `shape` is the first of them to list the
  other, except that for contrast it's the lettering, if only one of them is.
- Contrast is rounded down to two places, and a ratio that equals the limit passes.
- A new mapping leaves a variant accepted if its colors come out the same. Otherwise it has to be
  accepted again, unless the mapping is put back first. A higher limit can hold an accepted variant.
- Uploading a variant again ends its acceptance, unless nothing in it changed.
- A download shows the library as it was when the download began, and may take ten minutes at most.
- A server has one studio, so everyone who has an account sees every library. A designer may delete
  any variant, even an accepted one.
- Removing someone keeps their uploads and their acceptances. A download that they had begun goes on
  for up to 30 seconds.
- The owner chooses each person's first password, so they should change it. An owner can't be
  removed.
