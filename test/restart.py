#!/usr/bin/env python3
"""The largest article arrives by the smallest budget, and a patch is resumed after a kill."""
import client
import club

with club.Server() as server:
    ana = club.sign_up("ana")
    text = club.largest_steps()
    club.save(ana, "motor", 0, text, "fans")

    device = client.Device(ana)
    assert any(device.sync(256).left == 0 for _ in range(2_000))
    assert device.copies["motor"] == (1, text.encode())

    text = text.replace("0: ñ", "0: á")
    club.save(ana, "motor", 1, text)
    device.sync(10_000)
    begun = device.pieces["motor"]
    assert (begun.base, begun.version) == (1, 2)

    server.kill_and_restart()
    assert device.sync(15_000).left == 0
    assert device.copies["motor"] == (2, text.encode())
    assert club.ok("GET", "/articles/motor", ana)["text"] == text

    server.stop()
