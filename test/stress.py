#!/usr/bin/env python3
# Runs the built program, $PROGRAM, against several applications that write and rotate at once, while
# the list grows and the program is killed. Then it rebuilds a large log, while the list goes on
# growing. The expected copies come from Python's own regular expressions and HMAC.
import random
import re
import threading
import time

from harness import Logmask, stand_in

logmask = Logmask("field account\nsecret hunter2\n")
secrets = ["hunter2"]


def add_secret(secret):
    logmask.add_entry(f"secret {secret}")
    secrets.append(secret)


def add_unused_secret():
    logmask.add_entry(f"secret nowhere{time.monotonic_ns()}")


def masked(text):
    values = "|".join([r"(?<=account=)\d+", *secrets])
    return re.sub(values, lambda found: stand_in(found[0]), text)


def rotate(name, count):
    for number in range(count, 0, -1):
        (logmask.logs / f"{name}.{number}").rename(logmask.logs / f"{name}.{number + 1}")
    (logmask.logs / name).rename(logmask.logs / f"{name}.1")


def application(name, text):
    """Writes the text in pieces of any size, and rotates even in the middle of a secret."""
    chance = random.Random(name)
    at = rotations = 0
    while at < len(text):
        size = chance.randint(1, 60)
        logmask.write(name, text[at : at + size])
        at += size
        if chance.random() < 0.01:
            rotate(name, rotations)
            rotations += 1
        time.sleep(0.002)


def lines(name, count):
    line = "{0} {1} account={2} said hunter2 and word{3}x\n"
    return "".join(line.format(name, n, n * 7919, n % 10) for n in range(count))


texts = {name: lines(name, 1500) for name in ["a.log", "b.log", "c.log"]}
for name in texts:
    logmask.write(name, "")

with logmask:
    logmask.start()
    logmask.wait_for_copies({name: "" for name in texts}, seconds=60)
    writers = [threading.Thread(target=application, args=each) for each in texts.items()]
    for writer in writers:
        writer.start()

    for turn in range(8):
        time.sleep(0.5)
        add_secret(f"word{turn}x")
        if turn % 2:
            logmask.stop()
            logmask.start()
        for name in texts:
            copy = logmask.copy_of(name) or ""
            assert not re.search(r"account=\d|hun", copy), f"{name} shows a value"

    for writer in writers:
        writer.join()
    logmask.wait_for_copies({name: masked(text) for name, text in texts.items()}, seconds=60)

    block = lines("large", 20_000)
    logmask.write("large.log", block * 100)  # About 100 MB.
    for secret in ["word8x", "word9x"]:
        add_secret(secret)
        expected = {"large.log": masked(block) * 100}
        logmask.wait_for_copies(expected, seconds=60, meanwhile=add_unused_secret)
