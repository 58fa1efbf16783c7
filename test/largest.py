#!/usr/bin/env python3
"""Syncs a full handbook, and the largest articles with edits that are slow to compare."""
import random
import time
from concurrent.futures import ThreadPoolExecutor

import client
import club

LARGEST = 256 << 10
MOST_ARTICLES = 5_000
random.seed(1)


def save(token, name, base, text):
    club.ok("PUT", "/articles/" + name, token, {"base": base, "topic": "t" * 48, "text": text})


def catch_up(label, device, texts, **wishes):
    syncs, sent, slowest, left = 0, 0, 0, 1
    while left:
        began = time.monotonic()
        size, left = device.sync(1 << 20, **wishes)
        syncs, sent, slowest = syncs + 1, sent + size, max(slowest, time.monotonic() - began)
    print(f"{label}: {syncs} syncs, {sent} bytes, slowest {slowest:.2f} s")
    assert {name: kept.text.decode() for name, kept in device.copies.items()} == texts
    return sent


def scramble(alphabet):
    return "".join(random.choices(alphabet, k=LARGEST))


def with_typos(text, count):
    letters = list(text)
    for at in random.sample(range(len(letters)), count):
        letters[at] = "x"
    return "".join(letters)


server = club.start()
try:
    ana, beto = club.sign_up("ana"), club.sign_up("beto")
    names = [f"{i:048}" for i in range(MOST_ARTICLES)]
    prose = scramble("abcdefgh  " * 20 + "\n")
    texts = {name: prose if i < 140 else f"Article {i}\n" for i, name in enumerate(names)}
    with ThreadPoolExecutor(8) as pool:
        list(pool.map(lambda name: save(ana, name, 0, texts[name]), names))
    assert client.call("PUT", "/articles/more", beto, {"base": 0, "topic": "t", "text": ""})[0] == 409
    assert client.call("PUT", "/articles/" + names[0], ana, {"base": 1, "text": ""})[0] == 429

    device = client.Device(beto)
    catch_up("everything", device, texts)

    # Each list in the request is as long as the handbook.
    wishes = {"topics": names, "editing": names, "noticed": dict.fromkeys(names, 999_999_999)}

    # These patches would all fit one reply, but that's more text than one sync compares.
    for name in names[:140]:
        texts[name] = prose[:1000] + "x" + prose[1001:]
        save(beto, name, 1, texts[name])
    assert device.sync(1 << 20).left == 12
    catch_up("one typo", device, texts, **wishes)

    line, dump = scramble("ab ."), scramble("0123456789abcdef")
    for version, (label, text, most_bytes) in enumerate([
        ("many typos", with_typos(prose, 2_000), 30_000),
        ("one long line", line, LARGEST + 1_000),
        ("typos in one long line", with_typos(line, 100), 2_000),
        ("a hex dump", dump, LARGEST + 1_000),
        ("both ends of a hex dump", "x" + dump[1:-1] + "x", 200),
        ("typos in a hex dump", with_typos(dump, 2_000), 30_000),
        ("short lines", scramble("ab\n"), LARGEST + 1_000),
        ("other short lines", scramble("ab\n"), LARGEST + 1_000),
        ("control characters", scramble("\x01\x02"), LARGEST + 1_000),
    ], start=2):
        for name in names[:8]:
            save(beto, name, version, text)
            texts[name] = text
        assert catch_up(label, device, texts, **wishes) <= 8 * most_bytes
finally:
    server.kill()
