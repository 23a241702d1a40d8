#!/usr/bin/env python3
"""Downloads a full library whose fills are the slowest to match, and which has no exceptions.

The download then has nothing to list for the whole of its second half. slow/run.sh runs this.
"""
from client import accept, call, served_library, timed, upload

# Each fill is a tint of all 100 of these blacks. They all become white, so none is ambiguous.
blacks = [bytes([i % 5, i // 5 % 5, i // 25]) for i in range(100)]
mapping = {"colors": [{"from": "#" + c.hex(), "to": "#ffffff"} for c in blacks], "tolerance": 32}
grays = [bytes([140 + i % 40, 140 + i % 40, 152 + i % 40]) for i in range(500)]
shapes = [{"name": str(i), "fill": "#" + gray.hex()} for i, gray in enumerate(grays)]
names = [f"{i:04}" for i in range(2000)]

with served_library() as library:
    call("PUT", f"{library}/mapping", mapping)
    for name in names:
        upload(library, [{"name": name, "shapes": shapes}])

    seen = call("GET", f"{library}/variants/{names[0]}/preview")["fingerprint"]
    for name in names:
        accept(library, name, seen)

    file = timed("download", lambda: call("GET", f"{library}/download"))
    assert [variant["name"] for variant in file["variants"]] == names
    assert file["exceptions"] == []
