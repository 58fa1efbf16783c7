#!/usr/bin/env python3
"""A member who holds a version that a restore has lost is corrected, and can't garble the article."""
import json

import client
import club

with club.Server() as server:
    admin, ana = club.log_in_admin(), club.sign_up("ana")
    club.save(admin, "fan", 0, "Fit a 2 uF.", "fans")
    server.back_up()

    club.save(admin, "fan", 1, "Oil it. Unplug the fan.")
    device = client.Device(ana)
    device.sync(500)
    lost = client.with_crc(*device.copies["fan"])

    server.restore()
    club.save(admin, "fan", 1, "Unplug the fan.")
    club.ok("PUT", "/articles/fan/urgent", admin, {"version": 2})

    status, body = client.call("PUT", "/articles/fan", ana, {"base": lost, "patch": [[0, 3, "Grease"]]})
    assert (status, json.loads(body)["error"]) == (409, "unknown_base"), body
    assert device.sync(500).left == 0
    assert device.copies["fan"] == (2, b"Unplug the fan.")
