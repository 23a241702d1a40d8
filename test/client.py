"""Starts the built server, PROGRAM, and calls it at URL as its owner."""
import json
import os
import subprocess
import time
import urllib.request

OWNER = {"name": "olga", "password": "a long password"}
token = ""


def start():
    settings = {"OWNER_NAME": OWNER["name"], "OWNER_PASSWORD": OWNER["password"]}
    server = subprocess.Popen([os.environ["PROGRAM"]], env=os.environ | settings, stdout=subprocess.PIPE)
    assert server.stdout.readline(), "the server didn't start"
    return server


def call(method, path, body=None, more_headers=None):
    headers = {"content-type": "application/json"} | (more_headers or {})
    if token:
        headers["authorization"] = f"Bearer {token}"
    data = None if body is None else json.dumps(body).encode()
    request = urllib.request.Request(os.environ["URL"] + path, data, headers, method=method)
    with urllib.request.urlopen(request, timeout=600) as reply:
        return json.loads(reply.read() or "null")


def log_in():
    global token
    token = call("POST", "/login", OWNER)["token"]


def timed(what, work):
    began = time.monotonic()
    result = work()
    print(f"{what}: {time.monotonic() - began:.2f} s", flush=True)
    return result
