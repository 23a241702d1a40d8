#!/usr/bin/env python3
"""Copies a touch-up of every shape to 100 of the largest variants, in the built server.

PROGRAM is the server, PORT is a free port and URL is its address.
"""
import json
from urllib.error import HTTPError
from urllib.parse import quote

from client import call, log_in, start, timed

# Each character of these names takes 4 bytes, or 12 in a request, and they differ only in the last.
longest = ["\U0001f600" * 79 + chr(0x1F300 + i) for i in range(500)]
source, *targets = longest[:101]


def shapes(order):
    """500 shapes with 2,000 touches."""
    return [
        {
            "name": longest[i],
            "fill": f"#00{i:04x}",
            "touches": [longest[(i + step) % 500] for step in range(1, 5)],
        }
        for i in order
    ]


def touchups_path(name):
    return f"{library}/variants/{quote(name)}/touchups"


def copy(key=None):
    """Returns the results, or a refusal's status and code."""
    headers = {"idempotency-key": key} if key else {}
    try:
        return call("POST", f"{touchups_path(source)}/copy", {"to": targets}, headers)["results"]
    except HTTPError as refusal:
        return refusal.code, json.load(refusal)["error"]


server = start()
try:
    log_in()
    library = "/libraries/" + call("POST", "/libraries", {"name": "Acme"})["id"]
    call("POST", f"{library}/variants", {"variants": [{"name": source, "shapes": shapes(range(500))}]})
    backward = shapes(reversed(range(500)))
    for name in targets:
        call("POST", f"{library}/variants", {"variants": [{"name": name, "shapes": backward}]})

    # The first copy adds each touch-up, and the second replaces it.
    answer = [{"variant": name, "copied": longest, "skipped": []} for name in targets]
    for red in ["80", "ff"]:
        chosen = [{"shape": name, "fill": f"#{red}{i:04x}"} for i, name in enumerate(longest)]
        call("PUT", touchups_path(source), {"touchups": chosen})
        assert timed("copy", lambda: copy(key=red)) == answer
        assert timed("copy again", copy) == answer

    server.kill()
    server.wait()
    server = timed("restart", start)

    # The answers were too large to keep, and a retry doesn't copy the source's newer touch-ups.
    call("PUT", touchups_path(source), {"touchups": [{"shape": longest[0], "fill": "#000000"}]})
    for red in ["80", "ff"]:
        assert timed("retry", lambda: copy(key=red)) == (409, "already_done")
    for name in targets:
        assert call("GET", touchups_path(name))["touchups"] == chosen[::-1]
finally:
    server.kill()
