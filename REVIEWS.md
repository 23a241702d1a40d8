# Reviews

## 2027-01-07, at 77bd570

**No bug was found.** All of this was tried on the built server:

- 4,800 random steps (uploads, mappings, limits, touch-ups, copies, acceptances, deletions), with
  restarts. The fills, holds, pair warnings, suggestions, copies and downloads all agreed with a
  separate model that tries every tint strength and works out WCAG's ratio for itself.
- About 50 odd names, in addresses, pages and copies. Bad colors, numbers, lists and JSON.
- Strangers, each role, a removed person, a changed password, a logout and repeated requests.
- Two copies to 100 targets, racing with acceptances and downloads, through 25 kills. No copy was
  ever seen or saved in part.
- 2,000 of the largest variants with the longest names, with every shape touched up, then previewed,
  restarted and deleted. No request took a second, and the restart took 2.5 s. Under the mapping of
  slow/slowest_mapping.py, a `?status=` search of a full library took 4.5 s.
- Data from before there were touch-ups, data reached through a link, and a second server on the
  same data. A saved file that's damaged, empty or missing stops the start, and one that's replaced
  while in use makes the next write fail. One that's cut short opens with what came before the cut,
  and the log says that it was torn.
- A slow download of a library that was deleted meanwhile, which came whole.

### For the owner to decide

README.md or NOTES.md gives each of these as intended. Each was seen, and could hurt a user.

1. **A late retry of a copy undoes newer work.** Copy `word` in #1b3a6b to a target. Touch it up
   there to #000000, and accept it. Send the copy again with the same `idempotency-key`. It gets 200,
   the black touch-up is gone, and so is the acceptance. The same retry of `PUT …/touchups` changes
   nothing. Should a copy honor the key? Only NOTES.md says that it doesn't.
2. **An accepted variant can gain a warning that no art director saw.** Map #1b3a6b to #f2b705, and
   accept a shape of #1d3c6d. A designer adds #203f70 to #0b5d5a. It still goes out, in the accepted
   color, and is now `ambiguous` in the exceptions. Should it need accepting again?
3. **A copy doesn't say why it skipped a shape.** A locked `word` with the right name and fill is
   `skipped`, just as a missing one is. This is the open question in NOTES.md.

An earlier ticket settled the rest, so they need nothing unless the owner thinks again:

4. Map the cream #f5f0e1 to #1b3a6b. Its 80% tint, #f7f3e7, goes out in full navy, with no exception.
5. Letters on top of other letters can be accepted at a contrast of 1.09, down from 6.19, if both
   touch the paper. The exceptions have `faint_lettering`.
6. Touching shapes that were just 6 apart, #1b3a6b and #1b3a71, can go out as #0b5d5a and #0b5d5b,
   with no exception.
7. A designer can delete an accepted variant, and the download then has no trace of it.
8. A removed person's download went on for 25 s.

The ten-minute limit on a download was tried too. It resets the connection, so the caller can tell
that the file isn't whole.
