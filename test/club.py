"""Runs the built server and sets up its club, for the scripts beside this file."""
import json
import os
import shutil
import subprocess
from concurrent.futures import ThreadPoolExecutor

from client import call

ADMIN = {"name": "admin", "password": "a long password"}
LARGEST = 256 << 10  # the most bytes in an article
NAMES = [f"{i:048}" for i in range(5_000)]  # a full handbook's, each as long as a name can be
LONGEST_TOPIC = "t" * 48


class Server:
    """Runs the server for as long as a `with` block lasts."""

    def __enter__(self):
        self.start()
        return self

    def __exit__(self, *_):
        self.kill()

    def start(self):
        settings = {**os.environ, "ADMIN_NAME": ADMIN["name"], "ADMIN_PASSWORD": ADMIN["password"]}
        self.process = subprocess.Popen([os.environ["PROGRAM"]], stdout=subprocess.PIPE, env=settings)
        assert self.process.stdout.readline(), "the server didn't start"

    def stop(self):
        self.process.terminate()
        assert self.process.wait(10) == 0

    def kill(self):
        self.process.kill()
        self.process.wait()

    def kill_and_restart(self):
        self.kill()
        self.start()

    def back_up(self):
        self.stop()
        shutil.copytree("data", "backup")
        self.start()

    def restore(self):
        self.stop()
        shutil.rmtree("data")
        shutil.move("backup", "data")
        self.start()


def ok(method, path, token=None, body=None):
    status, reply = call(method, path, token, body)
    assert status < 300, (method, path, status, reply)
    return json.loads(reply) if reply else None


def log_in_admin():
    return ok("POST", "/login", body=ADMIN)["token"]


def sign_up(name):
    invitation = ok("POST", "/invitations", log_in_admin())
    return ok("POST", "/join", body={"name": name, "password": "a long password", **invitation})["token"]


def save(token, name, base, text, topic=None):
    """Returns the new version. Without a topic, the article keeps the one that it has."""
    edit = {"base": base, "text": text}
    if topic:
        edit["topic"] = topic
    return ok("PUT", "/articles/" + name, token, edit)["version"]


def for_every_name(action):
    """Calls `action` with each of NAMES, eight at a time, and returns its results by name."""
    with ThreadPoolExecutor(8) as pool:
        return dict(zip(NAMES, pool.map(action, NAMES)))


def largest_steps():
    """Returns a text of numbered steps, which is as large as an article can be."""
    text = "".join(f"Paso {i:05}: ñ.\n" for i in range(16_384))
    assert len(text.encode()) == LARGEST
    return text
