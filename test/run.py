#!/usr/bin/env python3
"""Checks the built server for what a simulation can't show: real sockets, files and sizes.

It starts in an empty folder, with the program's path in PROGRAM and a free port in PORT and URL.
"""
import json
import os
import subprocess
import urllib.error
import urllib.request

ADMIN = {"name": "admin", "password": "a long password"}


def start():
    env = {**os.environ, "ADMIN_NAME": ADMIN["name"], "ADMIN_PASSWORD": ADMIN["password"]}
    server = subprocess.Popen([os.environ["PROGRAM"]], env=env, stdout=subprocess.PIPE)
    assert server.stdout.readline(), "the server didn't start"
    return server


def call(method, path, token=None, body=None, content_type="application/json"):
    headers = {"Content-Type": content_type}
    if token:
        headers["Authorization"] = f"Bearer {token}"
    if isinstance(body, dict):
        body = json.dumps(body).encode()
    request = urllib.request.Request(os.environ["URL"] + path, body, headers, method=method)
    try:
        with urllib.request.urlopen(request, timeout=120) as reply:
            return reply.status, reply.read()
    except urllib.error.HTTPError as refusal:
        return refusal.code, refusal.read()


def ok(reply):
    status, body = reply
    assert status in (200, 201), reply
    return json.loads(body)


server = start()
try:
    admin = ok(call("POST", "/login", body=ADMIN))["token"]
    periods = [{"name": f"{n:032}", "start": "08:00"} for n in range(100)]
    ok(call("PUT", "/schedules/2027-01-01", admin, {"periods": periods}))

    server.kill()
    server.wait()
    server = start()
    assert ok(call("GET", "/schedules", admin))["schedules"][0]["periods"] == periods

    server.terminate()
    assert server.wait(30) == 0, "the server didn't stop cleanly"
finally:
    server.kill()
