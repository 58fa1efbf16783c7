#!/usr/bin/env python3
"""A bookmark stands for a full handbook, and the largest article still arrives by the least budget."""
import time
from concurrent.futures import ThreadPoolExecutor

import client
import club

names = [f"{i:048}" for i in range(5_000)]


def save(token, name, base, text):
    club.ok("PUT", "/articles/" + name, token, {"base": base, "topic": "t" * 48, "text": text})


def check_nothing_is_new(device):
    request = {"budget": 256, "device": "phone", "bookmark": device.bookmark}
    status, body = client.call("POST", "/sync", device.token, request)
    assert status == 200 and len(body) == 27 and body.startswith(b"end 0 256 "), body
    device.bookmark = body.split()[-1].decode()


server = club.start()
try:
    ana, beto = club.sign_up("ana"), club.sign_up("beto")
    with ThreadPoolExecutor(8) as pool:
        list(pool.map(lambda name: save(ana, name, 0, name), names))

    device = client.Device(beto, "phone")
    device.copies = {name: client.Copy(1, name.encode()) for name in names}
    assert device.sync(256, noticed=dict.fromkeys(names, 999_999_999)) == (27, 0)
    check_nothing_is_new(device)

    server.kill()
    server.wait()
    server = club.start()
    check_nothing_is_new(device)

    name, text = names[0], "".join(f"Paso {i:05}: ñ.\n" for i in range(16_384))
    assert len(text.encode()) == 256 << 10
    save(beto, name, 1, text)
    began, syncs, arrived, left = time.monotonic(), 0, 0, 1
    while left:
        _, left = device.sync(256)
        assert len(device.given_bookmark) == 16
        syncs += 1
        if left:
            before, arrived = arrived, len(device.pieces[name].received)
            assert arrived >= before + 32
    print(f"{syncs} syncs in {time.monotonic() - began:.1f} s")
    assert device.copies[name] == (2, text.encode())
    check_nothing_is_new(device)
finally:
    server.kill()
