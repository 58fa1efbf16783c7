#!/usr/bin/env python3
"""A sync is answered in time when it gives a CRC for 5,000 of the largest articles."""
import os
import random
import shutil
import sys
import time

import client
import club
from club import LARGEST, NAMES

random.seed(1)

if shutil.disk_usage(".").free < 4 << 30:
    with open(os.environ["SKIP_FILE"], "w") as reason:
        reason.write("the largest handbook needs 4 GB of free disk")
    sys.exit()

prose = "".join(random.choices("abcdefgh  " * 20 + "\n", k=LARGEST - 48))


def add_article(token, name):
    """Returns its version, with its CRC."""
    text = name + prose
    return client.with_crc(club.save(token, name, 0, text, "t"), text.encode())


def articles_left(label, token, held, **wishes):
    began = time.monotonic()
    status, body = client.call("POST", "/sync", token, {"budget": 1 << 20, "held": held, **wishes})
    print(f"{label}: {time.monotonic() - began:.2f} s")
    assert status == 200, (status, body)
    return int(body.splitlines()[-1].split()[1])


with club.Server():
    ana, beto = club.sign_up("ana"), club.sign_up("beto")
    held = club.for_every_name(lambda name: add_article(ana, name))
    assert articles_left("up to date", beto, held) == 0
    assert articles_left("for a bookmark", beto, held, device="phone") == 0

    # Three whole copies fit the largest budget.
    assert articles_left("all lost", beto, dict.fromkeys(NAMES, "1:00000000")) == 4_997

    # This sync also compares as much text as one may.
    for name in NAMES[:140]:
        club.save(beto, name, held[name], name + "x" + prose[1:])
    assert articles_left("one typo", beto, held) == 12
