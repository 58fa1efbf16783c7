#!/usr/bin/env python3
"""A sync is answered however many large transfers it lists as begun."""
import random

import client
import club
from club import LARGEST

random.seed(1)


def slow_to_compare():
    return "".join(f"{i}\n{''.join(random.choices('.,', k=3_000))}\n" for i in range(87))


def sync_last_bytes(token, names, texts):
    """Saves these versions of each article, and syncs with all but a byte of each second one.

    Returns how many of the articles the reply serves."""
    for name in names:
        for base, text in enumerate(texts):
            club.save(token, name, base, text, "t")

    begun = {"from": 0, "version": 2, "offset": len(texts[1]) - 1}
    status, body = client.call("POST", "/sync", token, {
        "budget": 50_000,
        "held": dict.fromkeys(names, 1),
        "editing": names,
        "partial": dict.fromkeys(names, begun),
    })
    assert status == 200, (status, body)
    return sum(f"whole {name} 0 2 ".encode() in body for name in names)


with club.Server():
    ana = club.sign_up("ana")
    names = [f"slow-{i}" for i in range(130)]
    assert sync_last_bytes(ana, names, [slow_to_compare(), slow_to_compare()]) > 0

    # Only the versions in transit are large, and they're more text than one sync compares.
    names = [f"large-{i}" for i in range(300)]
    assert 0 < sync_last_bytes(ana, names, ["First", "a" * LARGEST, "Third"]) < 300
