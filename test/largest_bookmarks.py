#!/usr/bin/env python3
"""A bookmark stands for a full handbook, and the largest article still arrives by the least budget."""
import time

import client
import club
from club import LONGEST_TOPIC, NAMES


def check_nothing_is_new(device):
    request = {"budget": 256, "device": "phone", "bookmark": device.bookmark}
    status, body = client.call("POST", "/sync", device.token, request)
    assert status == 200 and len(body) == 27 and body.startswith(b"end 0 256 "), body
    device.bookmark = body.split()[-1].decode()


with club.Server() as server:
    ana, beto = club.sign_up("ana"), club.sign_up("beto")
    club.for_every_name(lambda name: club.save(ana, name, 0, name, LONGEST_TOPIC))

    device = client.Device(beto, "phone")
    device.copies = {name: client.Copy(1, name.encode()) for name in NAMES}
    assert device.sync(256, noticed=dict.fromkeys(NAMES, 999_999_999)) == (27, 0)
    check_nothing_is_new(device)

    server.kill_and_restart()
    check_nothing_is_new(device)

    name, text = NAMES[0], club.largest_steps()
    club.save(beto, name, 1, text)
    began, syncs, arrived, left = time.monotonic(), 0, 0, 1
    while left:
        _, left = device.sync(256)
        assert len(device.given_bookmark) == 16
        syncs += 1
        if left:
            before, arrived = arrived, len(device.pieces[name].received)
            assert arrived >= before + 32
    print(f"{syncs} syncs in {time.monotonic() - began:.1f} s")
    assert device.copies[name] == (2, text.encode())
    check_nothing_is_new(device)
