#!/usr/bin/env python3
# Runs the built program, $PROGRAM, against several applications that write and rotate at once, while
# the list grows and the program is killed. Then it rebuilds a large log, while the list goes on
# growing. The expected copies come from Python's own regular expressions and HMAC.
import hmac
import os
import random
import re
import subprocess
import threading
import time
from pathlib import Path

secrets = [b"hunter2"]


def launch():
    options = "--list masks --logs logs --copies out --state state".split()
    return subprocess.Popen([os.environ["PROGRAM"], *options])


def add_secret(secret):
    with open("masks", "ab") as masks:
        masks.write(b"secret " + secret + b"\n")
    secrets.append(secret)


def masked(text):
    key = Path("state/key").read_bytes()
    values = b"|".join([rb"(?<=account=)\d+", *secrets])
    stand_in = lambda found: hmac.digest(key, found[0], "sha256")[:8].hex().encode()
    return re.sub(values, lambda found: b"[masked:%s]" % stand_in(found), text)


def copy_of(name):
    try:
        return Path("out", name).read_bytes()
    except FileNotFoundError:
        return None


def wait_for(what, condition, meanwhile=lambda: None):
    deadline = time.monotonic() + 60
    while not condition():
        assert time.monotonic() < deadline, f"still not true: {what}"
        meanwhile()
        time.sleep(0.05)


def add_unused_secret():
    with open("masks", "ab") as masks:
        masks.write(b"secret nowhere%d\n" % time.monotonic_ns())


def rotate(name, count):
    for number in range(count, 0, -1):
        os.rename(f"logs/{name}.{number}", f"logs/{name}.{number + 1}")
    os.rename(f"logs/{name}", f"logs/{name}.1")


def application(name, text):
    """Writes the text in pieces of any size, and rotates even in the middle of a secret."""
    chance = random.Random(name)
    at = rotations = 0
    while at < len(text):
        size = chance.randint(1, 60)
        with open(f"logs/{name}", "ab") as log:
            log.write(text[at : at + size])
        at += size
        if chance.random() < 0.01:
            rotate(name, rotations)
            rotations += 1
        time.sleep(0.002)


def lines(name, count):
    line = "{0} {1} account={2} said hunter2 and word{3}x\n"
    return "".join(line.format(name, n, n * 7919, n % 10) for n in range(count)).encode()


os.mkdir("logs")
Path("masks").write_text("field account\nsecret hunter2\n")
texts = {name: lines(name, 1500) for name in ["a.log", "b.log", "c.log"]}
for name in texts:
    Path("logs", name).touch()

program = launch()
try:
    wait_for("it started", lambda: all(copy_of(name) == b"" for name in texts))
    writers = [threading.Thread(target=application, args=each) for each in texts.items()]
    for writer in writers:
        writer.start()

    for turn in range(8):
        time.sleep(0.5)
        add_secret(b"word%dx" % turn)
        if turn % 2:
            program.kill()
            program.wait()
            program = launch()
        for name in texts:
            assert not re.search(rb"account=\d|hun", copy_of(name) or b""), f"{name} shows a value"

    for writer in writers:
        writer.join()
    for name, text in texts.items():
        expected = masked(text)
        wait_for(f"{name} is exact", lambda: copy_of(name) == expected)

    block = lines("large", 20_000)
    Path("logs/large.log").write_bytes(block * 100)  # About 100 MB.
    for secret in [b"word8x", b"word9x"]:
        add_secret(secret)
        expected = masked(block) * 100
        wait_for("large.log is exact", lambda: copy_of("large.log") == expected, add_unused_secret)
finally:
    program.kill()
    program.wait()
