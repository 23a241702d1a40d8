#!/usr/bin/env python3
"""Copies a touch-up of every shape to 100 of the largest variants, in the built server."""
from urllib.parse import quote

from client import call, kill_and_restart, served_library, timed, timed_refusal, upload
from samples import WIDE_NAMES, largest_shapes

source, *targets = WIDE_NAMES[:101]
shapes = largest_shapes(WIDE_NAMES, [f"#00{i:04x}" for i in range(500)])


def touchups_path(name):
    return f"{library}/variants/{quote(name)}/touchups"


def copy(key=None):
    return call("POST", f"{touchups_path(source)}/copy", {"to": targets}, key)["results"]


with served_library() as library:
    upload(library, [{"name": source, "shapes": shapes}])
    for name in targets:
        upload(library, [{"name": name, "shapes": shapes[::-1]}])

    # The first copy adds each touch-up, and the second replaces it.
    answer = [{"variant": name, "copied": WIDE_NAMES, "skipped": []} for name in targets]
    for red in ["80", "ff"]:
        chosen = [{"shape": name, "fill": f"#{red}{i:04x}"} for i, name in enumerate(WIDE_NAMES)]
        call("PUT", touchups_path(source), {"touchups": chosen})
        assert timed("copy", lambda: copy(key=red)) == answer
        assert timed("copy again", copy) == answer

    kill_and_restart()

    # The answers were too large to keep, and a retry doesn't copy the source's newer touch-ups.
    call("PUT", touchups_path(source), {"touchups": [{"shape": WIDE_NAMES[0], "fill": "#000000"}]})
    for red in ["80", "ff"]:
        assert timed_refusal("retry", lambda: copy(key=red)) == (409, "already_done", None)
    for name in targets:
        assert call("GET", touchups_path(name))["touchups"] == chosen[::-1]
