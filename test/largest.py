#!/usr/bin/env python3
"""Syncs a full handbook, and the largest articles with edits that are slow to compare."""
import random
import time

import client
import club
from club import LARGEST, LONGEST_TOPIC, NAMES

random.seed(1)


def catch_up(label, device, texts, **wishes):
    syncs, sent, slowest, left = 0, 0, 0, 1
    while left:
        began = time.monotonic()
        size, left = device.sync(1 << 20, **wishes)
        syncs, sent, slowest = syncs + 1, sent + size, max(slowest, time.monotonic() - began)
    print(f"{label}: {syncs} syncs, {sent} bytes, slowest {slowest:.2f} s")
    assert {name: kept.text.decode() for name, kept in device.copies.items()} == texts
    return sent


def scramble(alphabet):
    return "".join(random.choices(alphabet, k=LARGEST))


def with_typos(text, count):
    letters = list(text)
    for at in random.sample(range(len(letters)), count):
        letters[at] = "x"
    return "".join(letters)


with club.Server():
    ana, beto = club.sign_up("ana"), club.sign_up("beto")
    prose = scramble("abcdefgh  " * 20 + "\n")
    texts = {name: prose if i < 140 else f"Article {i}\n" for i, name in enumerate(NAMES)}
    club.for_every_name(lambda name: club.save(ana, name, 0, texts[name], LONGEST_TOPIC))
    assert client.call("PUT", "/articles/more", beto, {"base": 0, "topic": "t", "text": ""})[0] == 409
    assert client.call("PUT", "/articles/" + NAMES[0], ana, {"base": 1, "text": ""})[0] == 429

    device = client.Device(beto)
    catch_up("everything", device, texts)

    # Each list in the request is as long as the handbook.
    wishes = {"topics": NAMES, "editing": NAMES, "noticed": dict.fromkeys(NAMES, 999_999_999)}

    # These patches would all fit one reply, but that's more text than one sync compares.
    for name in NAMES[:140]:
        texts[name] = prose[:1000] + "x" + prose[1001:]
        club.save(beto, name, 1, texts[name])
    assert device.sync(1 << 20).left == 12
    catch_up("one typo", device, texts, **wishes)

    line, dump = scramble("ab ."), scramble("0123456789abcdef")
    for version, (label, text, most_bytes) in enumerate([
        ("many typos", with_typos(prose, 2_000), 30_000),
        ("one long line", line, LARGEST + 1_000),
        ("typos in one long line", with_typos(line, 100), 2_000),
        ("a hex dump", dump, LARGEST + 1_000),
        ("both ends of a hex dump", "x" + dump[1:-1] + "x", 200),
        ("typos in a hex dump", with_typos(dump, 2_000), 30_000),
        ("short lines", scramble("ab\n"), LARGEST + 1_000),
        ("other short lines", scramble("ab\n"), LARGEST + 1_000),
        ("control characters", scramble("\x01\x02"), LARGEST + 1_000),
    ], start=2):
        for name in NAMES[:8]:
            club.save(beto, name, version, text)
            texts[name] = text
        assert catch_up(label, device, texts, **wishes) <= 8 * most_bytes
