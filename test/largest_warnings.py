#!/usr/bin/env python3
"""Every article of a full handbook has the longest warning, which is more than any reply holds."""
import time

import client
import club
from club import LARGEST, LONGEST_TOPIC, NAMES

LINE_BYTES = len(f"warn {NAMES[0]} 1 \n") + 200


def warning_for(name):
    return f" {name[-4:]}  {'ñ' * 96} "


def mark(name):
    club.ok("PUT", f"/articles/{name}/urgent", admin, {"version": 1, "warning": warning_for(name)})


def check_sync(device, budget, count):
    """The reply has the first `count` warnings that are owed, and brings the device closer."""
    owed = [(name, 1, warning_for(name)) for name in NAMES if name not in device.copies]
    began = time.monotonic()
    size, left = device.sync(budget)
    print(f"{len(device.warnings)} warnings in {size} bytes, {time.monotonic() - began:.3f} s")
    assert device.warnings == owed[:count]
    assert left < len(owed)
    return left


with club.Server() as server:
    admin, ana = club.log_in_admin(), club.sign_up("ana")
    for name in NAMES:
        club.save(ana, name, 0, "Unplug it.", LONGEST_TOPIC)
    club.for_every_name(mark)

    server.kill_and_restart()

    # The rest of a reply needs a frame, the last line and a bookmark.
    frame = f"whole {NAMES[0]} 0 1 {LONGEST_TOPIC} urgent 00000000 10\nUnplug it.\n"
    rest = len(frame + "end 4999 999\n") + 17
    device = client.Device(ana, "phone")
    check_sync(device, 256, 0)
    check_sync(device, rest + LINE_BYTES - 1, 0)
    check_sync(device, rest + LINE_BYTES, 1)
    check_sync(device, 1 << 20, ((1 << 20) - len(frame + "end 4999 1048576\n") - 17) // LINE_BYTES)

    # With fewer articles to fetch, every warning fits.
    device.copies.update({name: client.Copy(1, b"Unplug it.") for name in NAMES[:2_500]})
    device.bookmark = None
    assert check_sync(device, 1 << 20, 2_500) == 0
    assert device.sync(256) == (27, 0)

    # The largest article comes first, so the later lines get a quarter of the budget.
    club.save(admin, NAMES[0], 1, "x" * LARGEST)
    device = client.Device(ana, "tablet")
    device.sync(200_000)
    later = (200_000 - 17) // 4 // LINE_BYTES
    assert device.warnings == [(name, 1, warning_for(name)) for name in NAMES[:1 + later]]
    assert len(device.pieces[NAMES[0]].received) > 100_000
