#!/usr/bin/env python3
"""Touches up every shape of the largest variants, under the largest mapping, in the built server.

The optional argument is the number of variants, for slow/run.sh.
"""
import sys

from client import accept, call, served_library, timed, upload, upload_in_batches
from samples import ASCII_NAMES, WIDE_NAMES, largest_shapes

COUNT = int(sys.argv[1]) if len(sys.argv) > 1 else 2

colors = [{"from": f"#00{2 * i:02x}00", "to": f"#{i:02x}00ff"} for i in range(100)]
palette = [color["to"] for color in colors] + ["#ffffff", "#000000"]


def variant(name, names):
    """Each shape is lettering, and differs from all that it touches."""
    fills = [color["from"] for color in colors]
    return {"name": name, "shapes": largest_shapes(names, fills, lettering=True)}


def touch_up(name, touchups):
    call("PUT", f"{library}/variants/{name}/touchups", {"touchups": touchups})


with served_library() as library:
    call("PUT", f"{library}/mapping", {"colors": colors})
    path = f"{library}/variants/longest"
    upload(library, [variant("longest", WIDE_NAMES)])

    # In one color, each shape merges with all eight that it touches.
    merging = [{"shape": name, "fill": "#808080"} for name in WIDE_NAMES]
    timed("touch up one", lambda: touch_up("longest", merging[::-1]))
    assert call("GET", f"{path}/touchups")["touchups"] == merging

    # At the lowest limit every color works, so each is tried against all eight. At the highest none
    # does, and there are the most holds.
    for limit, fills, holds_left in [(1, palette, 2000 - 8), (21, [], 4000 - 16)]:
        call("PUT", "/studio", {"contrast_limit": limit})
        assert timed("suggest", lambda: call("GET", f"{path}/suggestions"))["suggestions"] == [
            {"shape": name, "fills": fills, "holds_left": holds_left} for name in WIDE_NAMES
        ]

    call("DELETE", path)
    call("PUT", "/studio", {"contrast_limit": 1})
    variants = [variant(f"{i:04}", ASCII_NAMES) for i in range(COUNT)]
    chosen = [{"shape": name, "fill": f"#ff{10 * (i % 20):02x}00"} for i, name in enumerate(ASCII_NAMES)]
    upload_in_batches(library, variants)
    timed("touch up all", lambda: [touch_up(v["name"], chosen) for v in variants])
    assert timed("upload again", lambda: upload_in_batches(library, variants))["dropped_touchups"] == 0
    seen = timed("preview", lambda: call("GET", f"{library}/preview?limit=500"))["variants"][0]
    for v in variants:
        accept(library, v["name"], seen["fingerprint"])

    file = timed("download", lambda: call("GET", f"{library}/download"))
    assert len(file["variants"]) == len(file["exceptions"]) == COUNT
    for out, exception in zip(file["variants"], file["exceptions"]):
        assert [{"shape": s["name"], "fill": s["fill"]} for s in out["shapes"]] == chosen
        assert [w["kind"] for w in exception["warnings"]] == ["touched_up", "off_palette"] * 500

    dots = [{"name": v["name"], "shapes": [{"name": "dot", "fill": "#000000"}]} for v in variants]
    assert timed("drop all", lambda: upload(library, dots))["dropped_touchups"] == 500 * COUNT
