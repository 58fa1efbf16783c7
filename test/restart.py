#!/usr/bin/env python3
"""The largest article arrives by the smallest budget, and a patch is resumed after a kill."""
import client
import club

server = club.start()
try:
    ana = club.sign_up("ana")
    text = "".join(f"Paso {i:05}: ñ.\n" for i in range(16_384))
    assert len(text.encode()) == 256 << 10
    club.ok("PUT", "/articles/motor", ana, {"base": 0, "topic": "fans", "text": text})

    device = client.Device(ana)
    assert any(device.sync(256).left == 0 for _ in range(2_000))
    assert device.copies["motor"] == (1, text.encode())

    text = text.replace("0: ñ", "0: á")
    club.ok("PUT", "/articles/motor", ana, {"base": 1, "text": text})
    device.sync(10_000)
    begun = device.pieces["motor"]
    assert (begun.base, begun.version) == (1, 2)

    server.kill()
    server.wait()
    server = club.start()
    assert device.sync(15_000).left == 0
    assert device.copies["motor"] == (2, text.encode())
    assert club.ok("GET", "/articles/motor", ana)["text"] == text

    server.terminate()
    assert server.wait(10) == 0
finally:
    server.kill()
