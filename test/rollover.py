#!/usr/bin/env python3
"""Takes a library of the largest variants through the built server, with a kill on the way.

PROGRAM is the server, PORT is a free port and URL is its address. The optional argument is the
number of variants, for slow/largest.sh.
"""
import sys

from client import call, log_in, start, timed

COUNT = int(sys.argv[1]) if len(sys.argv) > 1 else 100
BATCH = 32  # as many of these variants as fit in one upload


def tint(color, strength):
    return "#" + bytes(255 - ((255 - c) * strength + 50) // 100 for c in color).hex()


def shapes(palette, lettering):
    """500 shapes with the longest names and 2,000 touches. Tints are the slowest fills to match."""
    names = [f"{i:080}" for i in range(500)]
    return [
        {
            "name": names[i],
            "fill": tint(palette[i % 100], 80),
            "touches": [names[(i + step) % 500] for step in range(1, 5)],
            "locked": False,
            "lettering": lettering,
        }
        for i in range(500)
    ]


def previews(library, query=""):
    cursor = ""
    while cursor is not None:
        page = call("GET", f"{library}/preview?limit=500&from={cursor}{query}")
        yield from page["variants"]
        cursor = page.get("next")


def upload(library, variants):
    for at in range(0, COUNT, BATCH):
        call("POST", f"{library}/variants", {"variants": variants[at : at + BATCH]})


def accept_ready(library):
    for preview in previews(library):
        if preview["status"] == "ready":
            path = f"{library}/variants/{preview['name']}/acceptance"
            call("PUT", path, {"fingerprint": preview["fingerprint"]})


# The most colors that a mapping may have, each of which becomes the one before it.
old = [(25 * (i // 10), 25 * (i % 10), 0) for i in range(100)]
new = old[-1:] + old[:-1]
mapping = {"colors": [{"from": tint(a, 100), "to": tint(b, 100)} for a, b in zip(old, new)]}

# Every other variant is all lettering, and is held for each of its 2,000 touches.
kinds = [shapes(old, lettering=False), shapes(old, lettering=True)]
variants = [{"name": f"{i:080}", "shapes": kinds[i % 2]} for i in range(COUNT)]

server = start()
try:
    log_in()
    call("PUT", "/studio", {"contrast_limit": 21})
    library = "/libraries/" + call("POST", "/libraries", {"name": "Acme"})["id"]
    timed("upload", lambda: upload(library, variants))
    call("PUT", f"{library}/mapping", mapping)
    assert timed("search", lambda: list(previews(library, "&status=accepted"))) == []
    timed("preview and accept", lambda: accept_ready(library))

    server.kill()
    server.wait()
    server = timed("restart", start)

    file = timed("download", lambda: call("GET", f"{library}/download"))
    recolored = shapes(new, lettering=False)
    assert file["variants"] == [{"name": v["name"], "shapes": recolored} for v in variants[::2]]
    held = [(e["variant"], len(e["holds"])) for e in file["exceptions"] if e["status"] == "held"]
    assert held == [(v["name"], 2000) for v in variants[1::2]]

    timed("remove", lambda: call("DELETE", library))
    assert call("GET", "/libraries")["libraries"] == []
    server.terminate()
    assert server.wait(30) == 0, "the server didn't stop cleanly"
finally:
    server.kill()
