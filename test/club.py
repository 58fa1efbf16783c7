"""Starts and calls the built server, for the scripts beside this file."""
import io
import json
import os
import re
import shutil
import subprocess
import urllib.error
import urllib.request
import zlib

ADMIN = {"name": "admin", "password": "a long password"}


def start():
    settings = {**os.environ, "ADMIN_NAME": ADMIN["name"], "ADMIN_PASSWORD": ADMIN["password"]}
    server = subprocess.Popen([os.environ["PROGRAM"]], stdout=subprocess.PIPE, env=settings)
    assert server.stdout.readline(), "the server didn't start"
    return server


def while_stopped(server, action):
    server.terminate()
    assert server.wait(10) == 0
    action()
    return start()


def back_up():
    shutil.copytree("data", "backup")


def restore():
    shutil.rmtree("data")
    shutil.move("backup", "data")


def call(method, path, token=None, body=None):
    """Returns the reply's status and body."""
    headers = {"content-type": "application/json"}
    if token:
        headers["authorization"] = "Bearer " + token
    data = None if body is None else json.dumps(body).encode()
    request = urllib.request.Request(os.environ["URL"] + path, data, headers, method=method)
    try:
        with urllib.request.urlopen(request, timeout=60) as reply:
            return reply.status, reply.read()
    except urllib.error.HTTPError as refusal:
        return refusal.code, refusal.read()


def ok(method, path, token=None, body=None):
    status, reply = call(method, path, token, body)
    assert status < 300, (method, path, status, reply)
    return json.loads(reply) if reply else None


def log_in_admin():
    return ok("POST", "/login", body=ADMIN)["token"]


def sign_up(name):
    invitation = ok("POST", "/invitations", log_in_admin())
    return ok("POST", "/join", body={"name": name, "password": "a long password", **invitation})["token"]


def with_crc(version, text):
    return f"{version}:{zlib.crc32(text):08x}"


class Device:
    """A member's copy of the handbook, kept as README.md describes."""

    def __init__(self, token, name=None):
        self.token = token
        self.name = name  # Only a device with a name uses bookmarks.
        self.bookmark = None
        self.changed = set()  # the copies that the bookmark doesn't stand for
        self.copies = {}  # name: (version, text)
        self.pieces = {}  # name: (from, version, the bytes so far, the CRC)
        self.warnings = []  # the latest reply's, each as (name, version, text)
        self.last_line = []  # the words that ended the latest reply

    def sync(self, budget, **wishes):
        """Returns the size of the reply, and how many articles are left."""
        listed = self.changed if self.bookmark else self.copies
        held = {name: with_crc(*self.copies[name]) for name in listed}
        partial = {
            name: {"from": base, "version": f"{version}:{checksum}", "offset": len(have)}
            for name, (base, version, have, checksum) in self.pieces.items()
        }
        request = {"budget": budget, "held": held, "partial": partial, **wishes}
        if self.name:
            request["device"] = self.name
        if self.bookmark:
            request["bookmark"] = self.bookmark
        status, body = call("POST", "/sync", self.token, request)
        assert status == 200 and len(body) <= budget, (status, len(body), body[:200])

        reply = io.BytesIO(body)
        self.warnings = []
        while (words := reply.readline().decode().removesuffix("\n").split(" "))[0] != "end":
            if words[0] == "warn":
                self.warnings.append((words[1], int(words[2]), " ".join(words[3:])))
            elif words[0] != "stale":
                self.take_frame(words, reply)
        self.last_line = words
        if len(words) == 4:
            self.bookmark, self.changed = words[3], set()
        return len(body), int(words[1])

    def take_frame(self, words, reply):
        _, name, base, version, _, _, checksum, span = words[:8]
        base, version = int(base), int(version)
        numbers = [int(number) for number in re.split("[+/]", span)]
        start, count, total = numbers if len(numbers) == 3 else (0, numbers[0], numbers[0])
        payload = self.pieces.pop(name, (0, 0, b""))[2][:start] + reply.read(count)
        assert reply.read(1) == b"\n"
        if len(payload) < total:
            self.pieces[name] = (base, version, payload, checksum)
            return

        text = payload
        if base:
            held, old = self.copies[name]
            assert held == base
            parts, at = [], 0
            for keep, drop, insert in json.loads(payload):
                parts += [old[at:at + keep], insert.encode()]
                at += keep + drop
            text = b"".join(parts) + old[at:]
        assert zlib.crc32(text) == int(checksum, 16)
        self.copies[name] = (version, text)
        self.changed.add(name)
