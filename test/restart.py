#!/usr/bin/env python3
"""The largest article is really on the disk, and the server stops cleanly."""
import club

server = club.start()
try:
    ana = club.sign_up("ana")
    article = {"base": 0, "topic": "fans", "text": "\x01" * (256 << 10)}
    assert club.ok("PUT", "/articles/motor", ana, article) == {"version": 1}

    server.kill()
    server.wait()
    server = club.start()
    assert club.ok("GET", "/articles/motor", ana)["text"] == article["text"]

    server.terminate()
    assert server.wait(10) == 0
finally:
    server.kill()
