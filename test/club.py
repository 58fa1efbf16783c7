"""Starts and calls the built server, for the scripts beside this file."""
import json
import os
import subprocess
import urllib.error
import urllib.request

ADMIN = {"name": "admin", "password": "a long password"}


def start():
    settings = {**os.environ, "ADMIN_NAME": ADMIN["name"], "ADMIN_PASSWORD": ADMIN["password"]}
    server = subprocess.Popen([os.environ["PROGRAM"]], stdout=subprocess.PIPE, env=settings)
    assert server.stdout.readline(), "the server didn't start"
    return server


def call(method, path, token=None, body=None):
    """Returns the reply's status and body."""
    headers = {"content-type": "application/json"}
    if token:
        headers["authorization"] = "Bearer " + token
    data = None if body is None else json.dumps(body).encode()
    request = urllib.request.Request(os.environ["URL"] + path, data, headers, method=method)
    try:
        with urllib.request.urlopen(request, timeout=60) as reply:
            return reply.status, reply.read()
    except urllib.error.HTTPError as refusal:
        return refusal.code, refusal.read()


def ok(method, path, token=None, body=None):
    status, reply = call(method, path, token, body)
    assert status < 300, (method, path, status, reply)
    return json.loads(reply) if reply else None


def log_in_admin():
    return ok("POST", "/login", body=ADMIN)["token"]


def sign_up(name):
    invitation = ok("POST", "/invitations", log_in_admin())
    return ok("POST", "/join", body={"name": name, "password": "a long password", **invitation})["token"]
