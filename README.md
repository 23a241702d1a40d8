# Brand Palette Rollover

When a client changes its colors, a branding studio has to update hundreds of logo variants. This
HTTP service recolors a whole library of them, and catches those that the new colors would spoil.

A designer uploads the variants and a mapping from old colors to new. The service previews each
variant, and holds it back if touching shapes would merge or its lettering would be too faint. The
designer can lift a hold by choosing one shape's color by hand, which is called a touch-up. An art
director accepts the variants one by one, and then downloads them with a list of exceptions.

## Run it

Build the server, and start it with a name and a password for its first account, the studio's owner:

```sh
stet build
OWNER_NAME=olga OWNER_PASSWORD='a long password' tmp/main
```

It listens on 127.0.0.1:8080 and saves to data/. You can change those with `HOST`, `PORT` and `DATA`.
Later starts don't need the name or the password.

## Try it

Paste this into another terminal to take a library through a rollover. It needs curl and Python.

```sh
field() { python3 -c "import json, sys; print(json.load(sys.stdin)['$1'])"; }
URL=http://127.0.0.1:8080
TOKEN=$(curl -s $URL/login --json '{"name": "olga", "password": "a long password"}' | field token)
api() { curl -s -H "Authorization: Bearer $TOKEN" "$@"; echo; }

LIBRARY=$URL/libraries/$(api $URL/libraries --json '{"name": "Acme"}' | field id)
api $LIBRARY/variants --json '{"variants": [
  {"name": "badge", "shapes": [
    {"name": "ring", "fill": "#1c3a69", "touches": ["sun"]},
    {"name": "sun", "fill": "#f2b705"},
    {"name": "haze", "fill": "#8d9cb5", "touches": ["sun"]},
    {"name": "partner", "fill": "#1b3a6b", "locked": true}]},
  {"name": "wordmark", "shapes": [
    {"name": "field", "fill": "#1b3a6b"},
    {"name": "word", "fill": "#ffffff", "lettering": true, "touches": ["field"]}]}]}'

# Swap navy and gold. The badge is ready, and the wordmark is held for white on gold.
api -X PUT $LIBRARY/mapping --json '{"colors": [
  {"from": "#1b3a6b", "to": "#f2b705"}, {"from": "#f2b705", "to": "#1b3a6b"}]}'
api $LIBRARY/preview

SEEN=$(api $LIBRARY/variants/badge/preview | field fingerprint)
api -X PUT $LIBRARY/variants/badge/acceptance --json "{\"fingerprint\": \"$SEEN\"}"

# The suggestions are navy or black, for the field or for the word. With the word in navy, the
# wordmark is ready, and goes out once it's accepted.
api $LIBRARY/variants/wordmark/suggestions
api -X PUT $LIBRARY/variants/wordmark/touchups --json '{"touchups": [
  {"shape": "word", "fill": "#1b3a6b"}]}'
SEEN=$(api $LIBRARY/variants/wordmark/preview | field fingerprint)
api -X PUT $LIBRARY/variants/wordmark/acceptance --json "{\"fingerprint\": \"$SEEN\"}"
api $LIBRARY/download
```

The download has both variants in their new colors. Its exceptions say that the partner's mark kept
its old color, and that the word was touched up.

## Variants and shapes

A library holds one client's variants. A variant has a `name`, and a list of `shapes` in the order of
their layers. Each shape has these fields, of which only the first two are required:

- `name` tells it from the variant's other shapes, so no two of them can have the same one.
- `fill` is its color, written as `#rrggbb`.
- `touches` lists the names of other shapes in the variant that it touches, once each. Two shapes
  touch if either one lists the other.
- `locked` is `true` for a partner's mark, which is never recolored.
- `lettering` is `true` for text, which has to be readable against the shapes that it touches.

An upload that breaks those rules, has an unknown field or names a variant twice gets 400, and saves
nothing. A name has 1 to 80 characters. A library holds up to 2,000 variants, each of 1 to 500 shapes
and up to 2,000 touches. One upload may take up to 8 MiB.

## Routes

An art director may do all that a designer may, and an owner may do all that an art director may.

| Route | Role | What it does |
|-|-|-|
| `POST /login` | | Takes `name` and `password`, and returns a bearer `token` |
| `POST /logout` | designer | Ends the session |
| `PUT /password` | designer | Takes `old_password` and `password`, and returns a new `token` |
| `GET /people` | designer | Lists the studio's people |
| `POST /people` | owner | Takes `name`, `password` and `role`: `designer` or `art_director` |
| `DELETE /people/:id` | owner | Removes someone |
| `GET /studio` | designer | Shows the `contrast_limit`, which is 4.5 at first |
| `PUT /studio` | art director | Sets the `contrast_limit`, from 1 to 21, for every library |
| `GET /libraries` | designer | Lists the libraries |
| `POST /libraries` | designer | Takes a `name` |
| `GET /libraries/:id` | designer | Shows its mapping and its variants' names |
| `DELETE /libraries/:id` | art director | Removes it and its variants |
| `POST /libraries/:id/variants` | designer | Adds or replaces `variants` by name, all or none |
| `GET`, `DELETE /libraries/:id/variants/:name` | designer | Shows or removes one, as it was uploaded |
| `PUT /libraries/:id/mapping` | designer | Takes `colors`, and a `tolerance` from 0 to 32 (default 6) |
| `GET /libraries/:id/preview` | designer | Previews them all, or those with `?status=` `ready`, `held` or `accepted` |
| `GET /libraries/:id/variants/:name/preview` | designer | Previews one |
| `GET`, `PUT /libraries/:id/variants/:name/touchups` | designer | Shows or replaces its `touchups`, each a `shape` and a `fill` |
| `POST /libraries/:id/variants/:name/touchups/copy` | designer | Copies its touch-ups `to` 1 to 100 other variants, all or none |
| `GET /libraries/:id/variants/:name/suggestions` | designer | Returns `suggestions` of colors that would lift its holds |
| `PUT /libraries/:id/variants/:name/acceptance` | art director | Takes the preview's `fingerprint` |
| `DELETE /libraries/:id/variants/:name/acceptance` | art director | Withdraws the acceptance |
| `GET /libraries/:id/download` | designer | Returns the accepted `variants`, and the `exceptions` |
| `GET /healthz` | | Says whether the server is ready |

Two lists come in pages, whose size you can set with `?limit=`. A page has 50 libraries by default,
and can have 1 to 200. It has 100 previews by default, and can have 1 to 500. While a page has a
`next`, pass it as `?from=` to get the following one.

### Errors and retries

An error has a code in `error`, a `message`, and often the `field` at fault. These are the codes of
a 409:

| Code | What it means |
|-|-|
| `no_mapping` | The library needs a mapping first. |
| `held` | The variant can't be accepted while it's held. |
| `preview_changed` | The fingerprint isn't that of the variant's current preview. |
| `would_unlock` | The upload would unlock a shape, and doesn't say `unlock`. |
| `conflict` | The upload would give the library more than 2,000 variants. |
| `taken` | Someone in the studio already has that name. |
| `already_done` | The request was already carried out under this key, and its answer wasn't kept. |
| `key_reused` | The key was already used for a different request. |

To retry a change to a library safely, send it with an `idempotency-key` header. For a day, the same
person's repeat under that key changes nothing. It gets the first answer, or `already_done` if that
wasn't kept, as one over 1 MiB isn't. Without a key, or with a new one, the change is made again.

## Uploading again

An upload replaces each variant whose name it has. That ends the variant's acceptance, unless nothing
in it changed.

If an upload has an unlocked shape where the saved variant has a locked one of that name, whatever
its fill, it gets 409 `would_unlock` and saves nothing. The `field` is the first at fault, such as
`variants[1].shapes[0].locked`, and any 400 comes first. To go ahead, send `"unlock": true` beside
`variants`. Renaming or removing a locked shape needs no `unlock`, and nor does deleting the variant
and then uploading it.

A variant's name is kept and compared exactly. But a name that's new to the library is refused if it's
the same in Unicode's NFC as a saved variant's, or an earlier one in the upload, as `Café` with é is
beside `Café` with e and a combining accent. It gets 400 with a `field` such as `variants[0].name`. If
a library already has both spellings, each can still be used and replaced.

Don't upload a download to its own library. That replaces the originals, and they're then recolored
again. A fill that's listed as an old color gets no `already_new` warning, so a swap would be undone,
and the exceptions wouldn't say so.

## What a preview says

A mapping has 1 to 100 `colors`, each with an old color in `from` and its new one in `to`. A preview
shows what that does to a variant, whose `status` is then `held`, `ready` or `accepted`.

Its `replacements` list the fills that change. Each has the first `likeness` of these that fits:

- `touchup`: a designer chose the new fill. It has no `old_color` or `strength`.
- `exact`: the fill is an old color, and becomes its new one.
- `near`: it's within the tolerance of an old color on each channel, and becomes the new one.
  Pure white is never a near match, though other fills may be near matches of it.
- `tint`: it's an old color mixed with white, and becomes the new one at the same `strength`.

A color that's mapped to itself is kept. A fill that's taken for a near match or a tint of it stays
as it was uploaded, and has no replacement, unless it's touched up.

A tint of a pale color may be a near match too. So an 80% tint of the cream `#f5f0e1` gets the new
color at full strength, with no warning, unless you lower the tolerance or list that fill.

Its `holds` keep the variant from being accepted or downloaded, and nobody may overrule them:

- `merged`: two shapes that touch had different fills, and would have the same.
- `low_contrast`: lettering's WCAG 2 ratio against a shape that it touches is below the limit,
  even if it already was. That leaves out the two cases under `faint_lettering`, and joined letters,
  which are lettering shapes that have one color both before and after.

Its `warnings` are for someone to look at, and don't hold the variant:

- `locked`: a partner's mark keeps a color that would have been replaced.
- `unmatched`: the fill is like no old color, and stays. Map it to itself to say that's intended.
  That makes it an old color, so its own near matches and tints are recognized, and stay too.
- `ambiguous`: the fill also fits another old color, as a near match or a tint, and that would give
  a different result. A kept color's result is the uploaded fill. A fill that's listed in the
  mapping is never ambiguous.
- `already_new`: the uploaded `fill` is exactly one of the mapping's new colors, and it's replaced all
  the same, as a near match or a tint. It follows the shape's `ambiguous`, if any. To keep the fill,
  touch the shape up to it, or map it to itself.
- `touched_up`: a designer chose this `fill`, and `instead_of` is the one that it would otherwise get.
  Such a shape is never `unmatched`, `ambiguous` or `already_new`.
- `off_palette`: a touch-up's `fill` isn't exactly one of the palette's colors.
- `unchecked_lettering`: the lettering touches nothing to be read against.
- `nearly_merged`: two shapes that touch differed by more than 6 on some channel, and would differ by
  at most 6 on each, without being the same. It has their new fills as `fill` and `other_fill`. The
  6 isn't the tolerance, and locked shapes count.
- `faint_lettering`: it takes the place of `low_contrast`, with the same fields, in two cases. Either
  both shapes are locked, or both are lettering and there's a shape that isn't lettering which both
  touch, as in a two-tone wordmark. Each is still read against all else that it touches.

Such letters are taken to stand side by side. An upload can't show whether they overlap instead, so
faint letters that lie on top of other letters get only this warning, if both touch the same field.

The download's `exceptions` list each variant that was left out or has warnings, with its `status`,
`holds` and `warnings`.

## Touch-ups and suggestions

A touched-up shape gets exactly the chosen fill, which is never mapped. Holds and warnings judge that
fill like any other, so a touch-up can cause a hold too. A list that names an unknown shape, a locked
one or one shape twice is refused. An empty list clears them, and any change ends the acceptance.
A list may take 1 MiB, which is room for every shape of any variant.

Touch-ups need no mapping, and outlast a new one. When a variant is uploaded again, each stays if a
shape of that name is still there, unlocked, with the same uploaded fill. The upload's answer counts
the rest in `dropped_touchups`.

The palette is the mapping's new colors in order, then white, then black, each once. There's a
suggestion for each unlocked shape that a hold names, in the order of the shapes:

- `shape`: its name.
- `fills`: each palette color, in order, that would leave no hold naming it, while the other shapes
  stay as they are now. There may be none, and warnings don't rule a color out.
- `holds_left`: how many of the holds don't name it, and so would remain.

## Copying touch-ups

This goes on from "Try it". It adds two variants, and gives them the touch-ups of `wordmark`. The
word's touch-up is copied to `stacked`, and skipped for `icon`, which has no word.

```sh
api $LIBRARY/variants --json '{"variants": [
  {"name": "stacked", "shapes": [
    {"name": "word", "fill": "#ffffff", "lettering": true, "touches": ["field"]},
    {"name": "field", "fill": "#1b3a6b"}]},
  {"name": "icon", "shapes": [{"name": "field", "fill": "#1b3a6b"}]}]}'
api $LIBRARY/variants/wordmark/touchups/copy --json '{"to": ["stacked", "icon"]}'
```

Each touch-up goes to the target's shape that has the same name and exactly the same uploaded fill,
unless that shape is locked. It replaces any that the shape had, and the target's others stay. It's
then an ordinary touch-up, which may lift a hold or cause one, and doesn't follow later changes to
the source. A target loses its acceptance only if its touch-ups change. A copy needs no mapping.

The answer has `results`, one for each target in the order of `to`. Both of its lists are in the
order of the source's shapes:

- `variant`: the target's name.
- `copied`: the source's touched-up shapes whose touch-up it got, even if it had the same one already.
- `skipped`: the rest of them.

An unknown library or source gets 404. An empty or overlong list gets 400 with the `field` `to`. A
name that's unknown, is the source's or repeats an earlier one gets 400 too, and the `field` is the
first at fault, such as `to[1]`.

## If an owner's password is lost

If an owner's password is lost or stolen, stop the server and start it like this:

```sh
OWNER_RESET=yes OWNER_NAME=olga OWNER_PASSWORD='a new password' tmp/main
```

That gives the owner the new password and ends their sessions, and changes nothing else. If the name
isn't an existing owner's, or the password is missing or not allowed, the server says why and doesn't
start, and no account changes. Leave `OWNER_RESET` out afterward, or each start resets it again. A
thief may have added people, so look at `GET /people` too.

An ordinary start with a new `OWNER_NAME` adds a second owner. No owner can be removed.

## What's proved

`stet prove --thorough` shows that these hold for every variant, mapping and limit, and with any
touch-ups. Apart from the last group, they're proved of the functions that work out the answers. That
the routes use those functions rightly, and answer in time and without crashing, is only tested.

### Fills that aren't touched up

- Each fill is mapped once from its original. An old color becomes just what the mapping says, so
  two can be swapped, and a near match becomes the new color of the nearest old one. A locked shape
  keeps its fill.
- Any other fill is taken for a tint exactly when NOTES.md allows it to be one. It's taken for the
  old color and strength that come closest to it, and becomes the new color at that strength.
- But a fill that's taken for a color that's mapped to itself stays as it was uploaded. A fill
  changes only if it's like an old color that's mapped to a different one.
- Pure white stays white, unless the mapping lists it.

### Uploads, touch-ups and copies

- Within the limits on names and sizes, a variant's shapes are taken exactly when no two have one
  name, and each lists only other shapes that are there, once each.
- An upload that doesn't say `unlock` leaves no unlocked shape where its variant had a locked one of
  that name. It's refused for that exactly when it has such a shape.
- A list of touch-ups is taken exactly when it names only unlocked shapes that are there, once each.
  The variant then has just those touch-ups, and nothing else in its shapes changes.
- After a new upload, a shape has a touch-up exactly when it's unlocked, and a shape with its name
  and uploaded fill had that touch-up just before.
- A copy to 1 to 100 names is taken exactly when its library and source are there, and it names only
  that library's other variants, once each. No variant changes but its targets, and each of those
  keeps its acceptance exactly when its touch-ups stay the same.
- Each of the source's touched-up shapes is `copied` if the target has an unlocked shape with its name
  and uploaded fill, and otherwise `skipped`. Each shape that's `copied` has the source's touch-up,
  and nothing else in the target's shapes changes. The same copy again, straight away,
  gives the same lists and the same shapes.

### Previews and suggestions

- A variant's replacements are just the fills that change, each with its old and new color and how it
  was recognized. None is for a locked mark.
- A variant is held exactly when touching shapes that differed would become identical, or lettering
  would be below the limit against a shape that it touches, apart from joined letters of one color
  and the two cases of `faint_lettering`. Each such fault has one hold, with the right shapes, fill
  and ratios, and there are no others.
- In a variant that isn't held, lettering is below the limit only as joined letters of one color, or
  in those two cases, where a `faint_lettering` warning names both shapes. Touching shapes that were
  more than 6 apart end up within 6 only if a `nearly_merged` warning names both.
- A variant has each warning that applies to one of its shapes or to two that touch, and no others.
  An unlocked fill that isn't in the mapping or touched up is called ambiguous whenever it fits two
  old colors that would give it different results.
- There's one suggestion for each unlocked shape that a hold names, in order. It has a color exactly
  when that's in the palette and, as the shape's touch-up, would leave no hold naming it. Just
  `holds_left` holds would then remain.

### What goes out in a download

- Accepting a variant succeeds exactly when it isn't held and the fingerprint is the current one.
- A variant goes out only with the very fills that were accepted, and never while it's held.
- A shape goes out as it was uploaded, apart from its fill. It keeps its name, its place, its lock,
  its lettering and its touches. A locked shape keeps its fill too.
- A touched-up shape goes out in exactly the chosen color, and its variant always has an exception
  with a `touched_up` warning for it.
- If the mapping changes a fill that's exactly a new color, and isn't listed as an old one, its variant
  has an exception with an `already_new` warning for that shape.
- A variant gets an exception exactly when it's left out or has warnings. The exception has its
  status and all of its holds and warnings.

### The routes themselves

- No route lets a designer accept a variant, change its shapes or touch-ups and keep its acceptance,
  or set the contrast limit. That an art director's or owner's changes end an acceptance is proved
  only of a copy.
- A download sends something between one variant and the next, so its limit on computing time
  applies to each variant, and not to the whole library. It's still cut off after ten minutes.

The proofs assume that Stet's server and tables work as they say. Some also take it that a saved
variant still has distinct shape names and no repeated touch, as it did when it was uploaded.

## What's only tested

No proof covers the following, which `stet test --thorough --scripts` tries on examples and
generated inputs.

- That the contrast ratio is WCAG's. The proofs about holds use the same formula as the code.
- Which of two equally good strengths is taken for one old color, and that a tie between old colors
  finally goes to the first.
- The order of holds and warnings, and that no warning is repeated.
- The order of the palette, of a suggestion's colors and of the touch-ups that are shown, and the
  count in `dropped_touchups`.
- That a copy is saved for all of its targets or for none, which name a refusal points to, and that
  `copied` and `skipped` are in order and have no repeats.
- That a copy, a touch-up or an acceptance which is retried under its key changes nothing. The limits
  in package.stet keep any route from asking to ignore the key.
- That an upload which is refused saves nothing, which of several faults it's refused for, and which
  shape a `would_unlock` points to.
- That the fingerprint changes with the shapes, their touch-ups and their colors.
- That an acceptance ends when it's withdrawn, or when an art director or owner uploads different
  shapes or sets different touch-ups. That it stays when the same ones are sent again.
- That a variant can be reached by any name that it may have, and that its preview says who accepted
  it and when.
- That the routes pass the right rows to the proved functions and send all of their answers, and the
  JSON that's read and sent. The previews, touch-ups, copies, suggestions and download are compared
  with a plain model (src/model.tests), over generated steps that have near matches, tints,
  touch-ups, holds and warnings.
- Logins, an owner's reset, the other roles' limits, requests that race, crashes and disk faults.
- The largest uploads and variants, and a copy to 100 of them, by the scripts in test/.

`slow/run.sh tmp/main` runs three longer tests, in about two minutes. It takes the largest library,
of a million shapes, through a whole rollover, touches up every shape of another, and downloads a
third whose fills are slow to match.

The limits on sizes are checked at run time. That no variant is added in a second spelling of a name
is checked on every change, and which uploads get 400 for it is only tested.
