"""Starts and calls the built server, for the scripts beside this file."""
import json
import os
import shutil
import subprocess

from client import call

ADMIN = {"name": "admin", "password": "a long password"}


def start():
    settings = {**os.environ, "ADMIN_NAME": ADMIN["name"], "ADMIN_PASSWORD": ADMIN["password"]}
    server = subprocess.Popen([os.environ["PROGRAM"]], stdout=subprocess.PIPE, env=settings)
    assert server.stdout.readline(), "the server didn't start"
    return server


def while_stopped(server, action):
    server.terminate()
    assert server.wait(10) == 0
    action()
    return start()


def back_up():
    shutil.copytree("data", "backup")


def restore():
    shutil.rmtree("data")
    shutil.move("backup", "data")


def ok(method, path, token=None, body=None):
    status, reply = call(method, path, token, body)
    assert status < 300, (method, path, status, reply)
    return json.loads(reply) if reply else None


def log_in_admin():
    return ok("POST", "/login", body=ADMIN)["token"]


def sign_up(name):
    invitation = ok("POST", "/invitations", log_in_admin())
    return ok("POST", "/join", body={"name": name, "password": "a long password", **invitation})["token"]
