#!/usr/bin/env python3
"""Takes a library of the largest variants through the built server, with a kill on the way.

The optional argument is the number of variants, for slow/run.sh.
"""
import sys

from client import accept, call, kill_and_restart, served_library, stop_cleanly, timed, upload_in_batches
from samples import ASCII_NAMES, largest_shapes

COUNT = int(sys.argv[1]) if len(sys.argv) > 1 else 100


def tint(color, strength):
    return "#" + bytes(255 - ((255 - c) * strength + 50) // 100 for c in color).hex()


def shapes(colors, lettering):
    """Tints are the slowest fills to match."""
    return largest_shapes(ASCII_NAMES, [tint(color, 80) for color in colors], lettering)


def previews(library, query=""):
    cursor = ""
    while cursor is not None:
        page = call("GET", f"{library}/preview?limit=500&from={cursor}{query}")
        yield from page["variants"]
        cursor = page.get("next")


def accept_ready(library):
    for preview in previews(library):
        if preview["status"] == "ready":
            accept(library, preview["name"], preview["fingerprint"])


# The most colors that a mapping may have, each of which becomes the one before it.
old = [(25 * (i // 10), 25 * (i % 10), 0) for i in range(100)]
new = old[-1:] + old[:-1]
mapping = {"colors": [{"from": tint(a, 100), "to": tint(b, 100)} for a, b in zip(old, new)]}

# Every other variant is all lettering, and is held for each of its 2,000 touches.
kinds = [shapes(old, lettering=False), shapes(old, lettering=True)]
variants = [{"name": f"{i:080}", "shapes": kinds[i % 2]} for i in range(COUNT)]

with served_library() as library:
    call("PUT", "/studio", {"contrast_limit": 21})
    timed("upload", lambda: upload_in_batches(library, variants))
    call("PUT", f"{library}/mapping", mapping)
    assert timed("search", lambda: list(previews(library, "&status=accepted"))) == []
    timed("preview and accept", lambda: accept_ready(library))

    kill_and_restart()

    file = timed("download", lambda: call("GET", f"{library}/download"))
    recolored = shapes(new, lettering=False)
    assert file["variants"] == [{"name": v["name"], "shapes": recolored} for v in variants[::2]]
    held = [(e["variant"], len(e["holds"])) for e in file["exceptions"] if e["status"] == "held"]
    assert held == [(v["name"], 2000) for v in variants[1::2]]

    timed("remove", lambda: call("DELETE", library))
    assert call("GET", "/libraries")["libraries"] == []
    stop_cleanly()
