#!/usr/bin/env python3
"""Takes a variant with nearly the most warnings that it can have through the built server."""
from collections import Counter

from client import accept, call, served_library, timed, upload

# Each navy letter touches each red one, and all stand on one field. That's 1,979 touches.
field = "field".ljust(80, ".")
navy = [f"navy {i:075}" for i in range(43)]
red = [f"red {i:076}" for i in range(44)]
shapes = [{"name": field, "fill": "#ffffff", "touches": navy + red}]
shapes += [{"name": name, "fill": "#1b3a6b", "lettering": True, "touches": red} for name in navy]
shapes += [{"name": name, "fill": "#b3261e", "lettering": True} for name in red]
colors = {"#ffffff": "#ffffff", "#1b3a6b": "#0b5d5a", "#b3261e": "#0b5d60"}

with served_library() as library:
    upload(library, [{"name": "letters", "shapes": shapes}])
    call("PUT", f"{library}/mapping", {"colors": [{"from": a, "to": b} for a, b in colors.items()]})
    [preview] = timed("preview", lambda: call("GET", f"{library}/preview"))["variants"]
    assert Counter((w["kind"], w["shape"], w["touches"]) for w in preview["warnings"]) == Counter(
        (kind, a, b) for kind in ["nearly_merged", "faint_lettering"] for a in navy for b in red
    )

    accept(library, "letters", preview["fingerprint"])
    file = timed("download", lambda: call("GET", f"{library}/download"))
    assert [variant["name"] for variant in file["variants"]] == ["letters"]
    assert [exception["warnings"] for exception in file["exceptions"]] == [preview["warnings"]]
