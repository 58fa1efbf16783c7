#!/usr/bin/env python3
"""A member who holds a version that a restore has lost is corrected, and can't garble the article."""
import json

import client
import club


server = club.start()
try:
    admin, ana = club.log_in_admin(), club.sign_up("ana")
    club.ok("PUT", "/articles/fan", admin, {"base": 0, "topic": "fans", "text": "Fit a 2 uF."})
    server = club.while_stopped(server, club.back_up)

    club.ok("PUT", "/articles/fan", admin, {"base": 1, "text": "Oil it. Unplug the fan."})
    device = client.Device(ana)
    device.sync(500)
    lost = client.with_crc(*device.copies["fan"])

    server = club.while_stopped(server, club.restore)
    club.ok("PUT", "/articles/fan", admin, {"base": 1, "text": "Unplug the fan."})
    club.ok("PUT", "/articles/fan/urgent", admin, {"version": 2})

    status, body = client.call("PUT", "/articles/fan", ana, {"base": lost, "patch": [[0, 3, "Grease"]]})
    assert (status, json.loads(body)["error"]) == (409, "unknown_base"), body
    assert device.sync(500).left == 0
    assert device.copies["fan"] == (2, b"Unplug the fan.")
finally:
    server.kill()
