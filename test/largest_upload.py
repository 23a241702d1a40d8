#!/usr/bin/env python3
"""Has the built server refuse the uploads whose names and locks take the longest to check.

PROGRAM is the server, PORT is a free port and URL is its address.
"""
import json
import unicodedata
from urllib.error import HTTPError

from client import call, log_in, start, timed

# NFC has to sort these accents, and each name has as many as it can.
accents = ("\u0345\u035d\u035c\u0315\u0301\u0316\u031b\u0327\u0334" * 9)[:75]
names = [f"{i:04}a{accents}" for i in range(2000)]
marks = [{"name": f"{i:02}", "fill": "#000000", "locked": True} for i in range(60)]


def upload(variants, **more):
    """Returns the answer, or a refusal's status, code and field."""
    try:
        return call("POST", f"{library}/variants", {"variants": variants, **more})
    except HTTPError as refusal:
        said = json.load(refusal)
        return refusal.code, said["error"], said.get("field")


server = start()
try:
    log_in()
    library = "/libraries/" + call("POST", "/libraries", {"name": "Acme"})["id"]
    dots = [{"name": f"{i:x}", "shapes": [{"name": "a", "fill": "#000000"}]} for i in range(125_000)]
    assert timed("too many", lambda: upload(dots)) == (409, "conflict", None)

    *others, last = [{"name": name, "shapes": marks} for name in names]
    assert timed("upload", lambda: upload(others + [last]))["added"] == 2000

    twin = last | {"name": unicodedata.normalize("NFC", last["name"])}
    assert timed("twin", lambda: upload(others + [twin])) == (400, "bad_request", "variants[1999].name")

    loose = others + [last | {"shapes": marks[:-1] + [marks[-1] | {"locked": False}]}]
    field = "variants[1999].shapes[59].locked"
    assert timed("lost lock", lambda: upload(loose)) == (409, "would_unlock", field)
    assert timed("unlock", lambda: upload(loose, unlock=True))["replaced"] == 1
finally:
    server.kill()
