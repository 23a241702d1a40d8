#!/usr/bin/env python3
"""Has the built server refuse the uploads whose names and locks take the longest to check."""
import unicodedata

from client import served_library, timed, timed_refusal, upload

# NFC has to sort these accents, and each name has as many as it can.
accents = ("\u0345\u035d\u035c\u0315\u0301\u0316\u031b\u0327\u0334" * 9)[:75]
names = [f"{i:04}a{accents}" for i in range(2000)]
marks = [{"name": f"{i:02}", "fill": "#000000", "locked": True} for i in range(60)]

with served_library() as library:
    dots = [{"name": f"{i:x}", "shapes": [{"name": "a", "fill": "#000000"}]} for i in range(125_000)]
    assert timed_refusal("too many", lambda: upload(library, dots)) == (409, "conflict", None)

    *others, last = [{"name": name, "shapes": marks} for name in names]
    assert timed("upload", lambda: upload(library, others + [last]))["added"] == 2000

    twin = last | {"name": unicodedata.normalize("NFC", last["name"])}
    refused = timed_refusal("twin", lambda: upload(library, others + [twin]))
    assert refused == (400, "bad_request", "variants[1999].name")

    loose = others + [last | {"shapes": marks[:-1] + [marks[-1] | {"locked": False}]}]
    refused = timed_refusal("lost lock", lambda: upload(library, loose))
    assert refused == (409, "would_unlock", "variants[1999].shapes[59].locked")
    assert timed("unlock", lambda: upload(library, loose, unlock=True))["replaced"] == 1
