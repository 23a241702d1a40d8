# Notes

## Rules that must always hold

1. Each fill that isn't touched up is mapped once, from the color that was uploaded, so swapping two
   colors works.
2. A locked partner mark never changes, by a mapping or by a touch-up, even one that was copied or
   was made before the shape was locked. No upload unlocks a shape unless it says `unlock`.
3. Whatever is touched up or uploaded later, touching shapes that differed never go out in one color.
   If they were more than 6 apart on some channel, they never go out within 6 of each other on every
   channel, unless the exceptions say so.
4. Whatever is touched up or uploaded later, lettering goes out below the studio's contrast limit
   only as joined letters of one color, or in two cases that the exceptions always mention: both
   shapes are locked, or both are lettering and touch one shape that isn't.
5. Only what an art director accepted goes out, with exactly the colors and touch-ups that they saw.
6. No variant goes missing: each is in the download, or on its list of exceptions.
7. Only the studio's people can see or change its work.
8. A color that's mapped to itself changes no fill, and pure white changes only if the mapping
   lists it or the shape is touched up.
9. The mapping never changes a fill that's exactly a new color, and isn't listed as an old one,
   unless the exceptions say so.
10. A touched-up shape goes out in exactly the chosen color, and the exceptions always say so.
11. A suggested color, once applied, leaves just `holds_left` holds, none naming that shape. No
    palette color that would do so is left out.
12. A copy of touch-ups is saved for all of its targets or for none. Each shape that it lists as
    `copied` then has the source's touch-up, and no other shape has changed.
13. A copy that's repeated straight away, or under its `idempotency-key` while that's kept, changes
    nothing. It gets the first answer, even if a target has changed since. Under the key, it gets
    409 `already_done` instead if that answer was too large to keep.
14. No variant is added whose name is the same in Unicode's NFC as another's in its library.

## Other rules

- Shapes' names are compared exactly. So a locked shape that's uploaded again with its name in
  another Unicode spelling has been renamed.
- A variant's name can't have a slash or a backslash, or begin with a dot. Nor can it be just U+FFFD,
  or have a part, split at semicolons, that's just `.` or `..`, since no address could reach it.
- An upload with several faults gets the first of these, wherever in it they are: any 400 but the one
  for a second spelling, 404 for an unknown library, that 400, `conflict` for having over 2,000
  variants itself, `would_unlock`, and `conflict` for overfilling the library.
- A mapping can't list an old color twice. It may send several to one new color.
- A tint is an old color mixed with white, at 5% to 99% strength. It may be off by 1 on each channel,
  plus the tolerance scaled by its strength and rounded down. Darker shades aren't recognized, so a
  tint has to be lighter than its old color on some channel. Pure white is never a tint, even of an
  off-white.
- If a fill fits one old color at several strengths, the smallest error wins, and then the strength
  that's nearest to the best fit by least squares.
- If a fill fits several old colors, the smallest error wins, then the strongest tint, and then the
  first in the mapping.
- In rule 4, any shape that isn't lettering will do, even a thin underline, and there may be several.
- A pair of shapes gets each hold or warning once. Its `shape` is the first of them to list the
  other, except that for contrast it's the lettering, if only one of them is.
- Warnings about single shapes come first, in the order of the shapes, and then those about pairs.
  A shape's `touched_up` comes before its `off_palette`.
- Contrast is rounded down to two places, and a ratio that equals the limit passes.
- A new mapping leaves a variant accepted if its colors come out the same, even if it gains a warning.
  Otherwise it has to be accepted again, unless the mapping is put back first. A higher limit can
  hold an accepted variant.
- Putting a variant's touch-ups back doesn't restore its acceptance. Any change to them changes the
  fingerprint, even if every color stays the same.
- If a list of touch-ups names a shape twice, the second is the one at fault, even with the same fill.
- In a copy's `to`, a name that no variant could have is just an unknown one. A list that's empty or
  too long gets its 400 even if the library or the source is unknown too.
- A download shows the library as it was when the download began.
- A server has one studio, so everyone who has an account sees every library. A designer may delete
  any variant, even an accepted one.
- Removing someone keeps their uploads and their acceptances. A download that they had begun goes on
  for up to 30 seconds.
- The owner chooses each person's first password, so they should change it.
- Only `OWNER_RESET=yes`, spelled just so, resets an owner. With any other value, it's an ordinary
  start. The name's case doesn't matter, as in a login, and the password has to pass the same checks
  as a first owner's.
