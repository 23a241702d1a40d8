"""Runs the built server for a script, and calls it as its owner.

PROGRAM is the server, PORT is a free port and URL is its address.
"""
import json
import os
import subprocess
import time
import urllib.request
from contextlib import contextmanager
from urllib.error import HTTPError

OWNER = {"name": "olga", "password": "a long password"}
server = None
token = ""


def start():
    global server
    settings = {"OWNER_NAME": OWNER["name"], "OWNER_PASSWORD": OWNER["password"]}
    server = subprocess.Popen([os.environ["PROGRAM"]], env=os.environ | settings, stdout=subprocess.PIPE)
    assert server.stdout.readline(), "the server didn't start"


def kill():
    server.kill()
    server.wait()


def kill_and_restart():
    kill()
    timed("restart", start)


def stop_cleanly():
    server.terminate()
    assert server.wait(30) == 0, "the server didn't stop cleanly"


@contextmanager
def served_library():
    """Starts the server, logs in and gives a new library's path. The server is killed afterward."""
    global token
    start()
    try:
        token = call("POST", "/login", OWNER)["token"]
        yield "/libraries/" + call("POST", "/libraries", {"name": "Acme"})["id"]
    finally:
        kill()


def call(method, path, body=None, key=None):
    headers = {"content-type": "application/json"}
    if token:
        headers["authorization"] = f"Bearer {token}"
    if key:
        headers["idempotency-key"] = key
    data = None if body is None else json.dumps(body).encode()
    request = urllib.request.Request(os.environ["URL"] + path, data, headers, method=method)
    with urllib.request.urlopen(request, timeout=600) as reply:
        return json.loads(reply.read() or "null")


def upload(library, variants, **more):
    return call("POST", f"{library}/variants", {"variants": variants, **more})


def upload_in_batches(library, variants, size=32):
    """Returns the sum of each count. 32 of the largest variants fit one upload, if they're in ASCII."""
    replies = [upload(library, variants[at : at + size]) for at in range(0, len(variants), size)]
    return {count: sum(reply[count] for reply in replies) for count in replies[0]}


def accept(library, name, fingerprint):
    call("PUT", f"{library}/variants/{name}/acceptance", {"fingerprint": fingerprint})


def timed(what, work):
    began = time.monotonic()
    result = work()
    print(f"{what}: {time.monotonic() - began:.2f} s", flush=True)
    return result


def timed_refusal(what, request):
    """Times a request that has to be refused, and returns its status, code and field."""

    def refusal():
        try:
            request()
        except HTTPError as reply:
            said = json.load(reply)
            return reply.code, said["error"], said.get("field")
        raise AssertionError(f"{what}: it wasn't refused")

    return timed(what, refusal)
