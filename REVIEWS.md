# Reviews

## 2027-01-07, at 77bd570

**No bug was found.** All of this was tried on the built server:

- 4,800 random steps (uploads, mappings, limits, touch-ups, copies, acceptances, deletions), with
  restarts. The fills, holds, pair warnings, suggestions, copies and downloads all agreed with a
  separate model that tries every tint strength and works out WCAG's ratio for itself.
- About 50 odd names, in addresses, pages and copies. Bad colors, numbers, lists and JSON.
- Strangers, each role, a removed person, a changed password, a logout and repeated requests.
- Two copies to 100 targets, racing with acceptances and downloads, through 25 kills. No copy was
  ever seen or saved in part.
- 2,000 of the largest variants with the longest names, with every shape touched up, then previewed,
  restarted and deleted. No request took a second, and the restart took 2.5 s. Under the mapping of
  slow/slowest_mapping.py, a `?status=` search of a full library took 4.5 s.
- Data from before there were touch-ups, data reached through a link, and a second server on the
  same data. A saved file that's damaged, empty or missing stops the start, and one that's replaced
  while in use makes the next write fail. One that's cut short opens with what came before the cut,
  and the log says that it was torn.
- A slow download of a library that was deleted meanwhile, which came whole.

### For the owner to decide

README.md or NOTES.md gives each of these as intended. Each was seen, and could hurt a user.

1. **A late retry of a copy undoes newer work.** Copy `word` in #1b3a6b to a target. Touch it up
   there to #000000, and accept it. Send the copy again with the same `idempotency-key`. It gets 200,
   the black touch-up is gone, and so is the acceptance. The same retry of `PUT …/touchups` changes
   nothing. Should a copy honor the key? Only NOTES.md says that it doesn't.
2. **An accepted variant can gain a warning that no art director saw.** Map #1b3a6b to #f2b705, and
   accept a shape of #1d3c6d. A designer adds #203f70 to #0b5d5a. It still goes out, in the accepted
   color, and is now `ambiguous` in the exceptions. Should it need accepting again?
3. **A copy doesn't say why it skipped a shape.** A locked `word` with the right name and fill is
   `skipped`, just as a missing one is. This is the open question in NOTES.md.

An earlier ticket settled the rest, so they need nothing unless the owner thinks again:

4. Map the cream #f5f0e1 to #1b3a6b. Its 80% tint, #f7f3e7, goes out in full navy, with no exception.
5. Letters on top of other letters can be accepted at a contrast of 1.09, down from 6.19, if both
   touch the paper. The exceptions have `faint_lettering`.
6. Touching shapes that were just 6 apart, #1b3a6b and #1b3a71, can go out as #0b5d5a and #0b5d5b,
   with no exception.
7. A designer can delete an accepted variant, and the download then has no trace of it.
8. A removed person's download went on for 25 s.

The ten-minute limit on a download was tried too. It resets the connection, so the caller can tell
that the file isn't whole.

## 2027-01-07, at 4d9b4e3

**No bug was found.** This review looked where the one above didn't, again on the built server:

- Previews and a download of 500 variants with about 4,000 holds each. The download was 467 MB, and
  the server stayed under 90 MB. Suggestions for letters that stand on 246 shapes each took 0.1 s.
- Paging through 2,000 previews while accepting or deleting each page's variants, and through 459
  libraries. None was skipped or repeated. Bad queries and cursors.
- Uploads of 8 MiB of the smallest shapes, of exactly 8 MiB, and of a byte more. The 2,001st variant,
  and 16 uploads that raced for the last place, of which one got it.
- A saved file that can't grow, and full memory. The upload got an error, downloads went on, and a
  restart had just what had been answered with 200. Uploads worked again once there was room.
- 300 large uploads over the same variants, through 12 kills and stops, with the log being rewritten.
  None that got 200 was lost, and none was saved in part.
- Eight of the slowest `?status=` searches and three downloads at once. All finished, the searches
  within 21 s, while a preview and an acceptance together took at most 0.35 s.
- Odd names and passwords for people, 1,115 people, and odd library names as the download's file name.
- An acceptance that's retried after its withdrawal, withdrawn while another mapping hides it, or made
  by someone who's then removed. Odd contrast limits. README.md's "Try it", as it's printed.
- Every tint from 1% to 100% under five mappings, against its known answer. Strong colors came within
  7 on each channel or had a warning. Pale ones were up to 61 off with none, as in 4 above: with
  #fce4ec mapped to #0b5d5a, its 75% tint, #fceaf0, goes out at full strength.

### For the owner to decide

Each was seen and could hurt a user, though none breaks a rule in SPEC.md, README.md or NOTES.md.

9. **A new upload can drop a partner's lock, and nobody is told.** Map #1b3a6b to #f2b705, and upload
   `partner` in #1b3a6b, locked. A designer uploads it again and leaves out `locked`. The answer just
   counts it as `replaced`, and the preview has an ordinary replacement and no warning. Once it's
   accepted again, the mark goes out in #f2b705 with no exception. Should a lost lock be reported?
10. **Artwork that's already in the new colors is recolored again, with no exception.** Map #1b3a6b to
    the lighter #5f7597. A shape uploaded in #5f7597 is taken for a tint, and goes out as #8f9eb6. And
    if a download's `variants` are uploaded to the same library, they replace the originals, so a swap
    of navy and gold goes out unswapped once it's accepted again. Should either be warned of?
11. **A correction can miss a variant whose name looks the same.** Accept `Café` with é as one
    character, and upload a corrected `Café` with e and a combining accent, as a Mac's file name may
    have. It's `added`. The old one still goes out, and the new one is an exception that looks to have
    the same name. NOTES.md says that names are compared exactly, but for people these are one name.
12. **A kept black can hide an old color's shade.** Map #1b3a6b to #f2b705 and black to itself, with a
    tolerance of 24. The dark navy #0e1d36 goes out unchanged, with no exception. At 6 it's `unmatched`.
13. **An owner's lost or stolen account can't be closed.** A restart with a new `OWNER_PASSWORD` leaves
    the old password in force. One with a new `OWNER_NAME` adds a second owner, which README.md doesn't
    mention, and each gets 403 for removing the other.
