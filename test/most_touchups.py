#!/usr/bin/env python3
"""Touches up every shape of the largest variants, under the largest mapping, in the built server.

PROGRAM is the server, PORT is a free port and URL is its address. The optional argument is the
number of variants, for slow/most_touchups.sh.
"""
import sys

from client import call, log_in, start, timed

COUNT = int(sys.argv[1]) if len(sys.argv) > 1 else 2

# Each character of these names takes 12 bytes of JSON, and they differ only in the last.
longest = ["\U0001f600" * 79 + chr(0x1F300 + i) for i in range(500)]
plain = [f"{i:080}" for i in range(500)]
colors = [{"from": f"#00{2 * i:02x}00", "to": f"#{i:02x}00ff"} for i in range(100)]
palette = [color["to"] for color in colors] + ["#ffffff", "#000000"]


def variant(name, names):
    """500 shapes with 2,000 touches. Each is lettering, and differs from all that it touches."""
    shapes = [
        {
            "name": names[i],
            "fill": colors[i % 100]["from"],
            "touches": [names[(i + step) % 500] for step in range(1, 5)],
            "lettering": True,
        }
        for i in range(500)
    ]
    return {"name": name, "shapes": shapes}


def upload(variants, batch=32):
    """Returns the number of touch-ups that were dropped."""
    batches = [variants[at : at + batch] for at in range(0, len(variants), batch)]
    replies = [call("POST", f"{library}/variants", {"variants": some}) for some in batches]
    return sum(reply["dropped_touchups"] for reply in replies)


def touch_up(name, touchups):
    call("PUT", f"{library}/variants/{name}/touchups", {"touchups": touchups})


server = start()
try:
    log_in()
    library = "/libraries/" + call("POST", "/libraries", {"name": "Acme"})["id"]
    call("PUT", f"{library}/mapping", {"colors": colors})
    path = f"{library}/variants/longest"
    upload([variant("longest", longest)])

    # In one color, each shape merges with all eight that it touches.
    merging = [{"shape": name, "fill": "#808080"} for name in longest]
    timed("touch up one", lambda: touch_up("longest", merging[::-1]))
    assert call("GET", f"{path}/touchups")["touchups"] == merging

    # At the lowest limit every color works, so each is tried against all eight. At the highest none
    # does, and there are the most holds.
    for limit, fills, holds_left in [(1, palette, 2000 - 8), (21, [], 4000 - 16)]:
        call("PUT", "/studio", {"contrast_limit": limit})
        assert timed("suggest", lambda: call("GET", f"{path}/suggestions"))["suggestions"] == [
            {"shape": name, "fills": fills, "holds_left": holds_left} for name in longest
        ]

    call("DELETE", path)
    call("PUT", "/studio", {"contrast_limit": 1})
    variants = [variant(f"{i:04}", plain) for i in range(COUNT)]
    chosen = [{"shape": name, "fill": f"#ff{10 * (i % 20):02x}00"} for i, name in enumerate(plain)]
    upload(variants)
    timed("touch up all", lambda: [touch_up(v["name"], chosen) for v in variants])
    assert timed("upload again", lambda: upload(variants)) == 0
    seen = timed("preview", lambda: call("GET", f"{library}/preview?limit=500"))["variants"][0]
    for v in variants:
        call("PUT", f"{library}/variants/{v['name']}/acceptance", {"fingerprint": seen["fingerprint"]})

    file = timed("download", lambda: call("GET", f"{library}/download"))
    assert len(file["variants"]) == len(file["exceptions"]) == COUNT
    for out, exception in zip(file["variants"], file["exceptions"]):
        assert [{"shape": s["name"], "fill": s["fill"]} for s in out["shapes"]] == chosen
        assert [w["kind"] for w in exception["warnings"]] == ["touched_up", "off_palette"] * 500

    dots = [{"name": v["name"], "shapes": [{"name": "dot", "fill": "#000000"}]} for v in variants]
    assert timed("drop all", lambda: upload(dots, batch=COUNT)) == 500 * COUNT
finally:
    server.kill()
