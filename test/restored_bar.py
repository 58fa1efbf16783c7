#!/usr/bin/env python3
"""A restore undoes a later bar, and takes a later correction back from a member who holds it."""
import client
import club

FIRST = "Unplug the fan. Fit a 2 uF capacitor."


def sync_corrected(token):
    return client.call("POST", "/sync", token, {"budget": 500, "held": {"fan": "2:037070ba"}})


with club.Server() as server:
    admin, ana = club.log_in_admin(), club.sign_up("ana")
    club.save(admin, "fan", 0, FIRST, "fans")
    server.back_up()

    club.save(admin, "fan", 1, FIRST.replace("2 uF", "4 uF"))
    club.ok("PUT", "/articles/fan/urgent", admin, {"version": 2, "warning": "Burns."})
    club.ok("PUT", "/members/ana", admin, {"standing": "barred"})
    status, _ = sync_corrected(ana)
    assert status == 401, status

    server.restore()
    expected = f"whole fan 0 1 fans routine 218aa448 37\n{FIRST}\nend 0 500\n"
    assert sync_corrected(ana) == (200, expected.encode())
