"""A sample client, written from README.md. The environment's URL is the server's address."""
import io
import json
import os
import re
import urllib.error
import urllib.request
import zlib
from typing import NamedTuple


def call(method, path, token=None, body=None):
    """Returns the reply's status and body."""
    headers = {"content-type": "application/json"}
    if token:
        headers["authorization"] = "Bearer " + token
    data = None if body is None else json.dumps(body).encode()
    request = urllib.request.Request(os.environ["URL"] + path, data, headers, method=method)
    try:
        with urllib.request.urlopen(request, timeout=60) as reply:
            return reply.status, reply.read()
    except urllib.error.HTTPError as refusal:
        return refusal.code, refusal.read()


def with_crc(version, text):
    return f"{version}:{zlib.crc32(text):08x}"


def patched(base, patch):
    parts, at = [], 0
    for keep, drop, insert in json.loads(patch):
        parts += [base[at:at + keep], insert.encode()]
        at += keep + drop
    return b"".join(parts) + base[at:]


class Copy(NamedTuple):
    version: int
    text: bytes


class Pieces(NamedTuple):
    """The start of a payload."""
    base: int  # the version that it's a patch to, or 0 for a whole copy
    version: int
    checksum: str
    received: bytes

    def as_partial(self):
        version = f"{self.version}:{self.checksum}"
        return {"from": self.base, "version": version, "offset": len(self.received)}


class Synced(NamedTuple):
    size: int  # of the reply's body
    left: int  # how many articles the device still lacks


class Device:
    """A member's copy of the handbook."""

    def __init__(self, token, name=None):
        self.token = token
        self.name = name  # Only a device with a name uses bookmarks.
        self.bookmark = None
        self.changed = set()  # the copies that the bookmark doesn't stand for
        self.copies = {}  # name: Copy
        self.pieces = {}  # name: Pieces
        self.warnings = []  # the latest reply's, each as (name, version, text)
        self.given_bookmark = None  # the latest reply's, if it had one

    def sync(self, budget, **wishes):
        """Sends one sync, with any other fields in `wishes`, and takes its reply."""
        listed = self.changed if self.bookmark else self.copies
        held = {name: with_crc(*self.copies[name]) for name in listed}
        partial = {name: pieces.as_partial() for name, pieces in self.pieces.items()}
        request = {"budget": budget, "held": held, "partial": partial, **wishes}
        if self.name:
            request["device"] = self.name
        if self.bookmark:
            request["bookmark"] = self.bookmark
        status, body = call("POST", "/sync", self.token, request)
        assert status == 200 and len(body) <= budget, (status, len(body), body[:200])

        reply = io.BytesIO(body)
        self.warnings = []
        while True:
            kind, *fields = reply.readline().decode().removesuffix("\n").split(" ")
            if kind == "end":
                return Synced(size=len(body), left=self.take_last_line(*fields))
            if kind == "warn":
                name, version, *words = fields
                self.warnings.append((name, int(version), " ".join(words)))
            elif kind != "stale":
                self.take_frame(fields, reply)

    def take_frame(self, fields, reply):
        name, base, version, _topic, _reason, checksum, span = fields[:7]
        base, version = int(base), int(version)
        numbers = [int(number) for number in re.split("[+/]", span)]
        start, count, total = numbers if len(numbers) == 3 else (0, numbers[0], numbers[0])
        earlier = self.pieces.pop(name, None)
        payload = (earlier.received[:start] if earlier else b"") + reply.read(count)
        assert reply.read(1) == b"\n"
        if len(payload) < total:
            self.pieces[name] = Pieces(base, version, checksum, payload)
            return

        text = payload
        if base:
            assert self.copies[name].version == base
            text = patched(self.copies[name].text, payload)
        assert zlib.crc32(text) == int(checksum, 16)
        self.copies[name] = Copy(version, text)
        self.changed.add(name)

    def take_last_line(self, left, _budget, bookmark=None):
        """Returns how many articles are left."""
        self.given_bookmark = bookmark
        if bookmark:
            self.bookmark, self.changed = bookmark, set()
        return int(left)
