#!/usr/bin/env python3
"""A bookmark that a restore has lost stays unknown, and an older one keeps its meaning."""
import json

import client
import club

CORRECTED = "Unplug the fan. Fit a 4 uF capacitor."


def sync(bookmark):
    return client.call("POST", "/sync", ana, {"budget": 500, "device": "phone", "bookmark": bookmark})


def is_unknown(bookmark):
    status, body = sync(bookmark)
    return status == 409 and json.loads(body)["error"] == "unknown_bookmark"


with club.Server() as server:
    admin, ana = club.log_in_admin(), club.sign_up("ana")
    device = client.Device(ana, "phone")
    club.save(admin, "fan", 0, "Unplug the fan. Fit a 2 uF capacitor.", "fans")
    device.sync(500)
    backed_up = device.bookmark
    server.back_up()

    club.save(admin, "fan", 1, "Oil it.")
    device.sync(500)
    assert device.copies["fan"] == (2, b"Oil it.")
    lost = device.bookmark

    server.restore()
    club.save(admin, "fan", 1, CORRECTED)
    assert is_unknown(lost)
    front, _, given = sync(backed_up)[1].decode().rstrip().rpartition(" ")
    assert front == 'patch fan 1 2 fans routine 037070ba 12\n[[22,1,"4"]]\nend 0 500', front
    assert given != lost and is_unknown(lost)

    # The device recovers by sending its full lists.
    device.bookmark = None
    assert device.sync(500).left == 0
    assert device.copies["fan"] == (2, CORRECTED.encode())
