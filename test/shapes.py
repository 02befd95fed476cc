#!/usr/bin/env python3
# Runs the built program, $PROGRAM, on a large log that's full of matches, and on single lines that
# are made to be slow. If the time grew faster than a line's size, they'd take hours. Then it
# starts again with --last-four, which adds the tags to those copies.
import random
import re

from harness import Logmask, stand_in

chance = random.Random(1)


def digits(count):
    return "".join(chance.choices("0123456789", k=count))


def new_card():
    start = f"{chance.randint(22, 69)}{digits(13)}"
    doubled = "".join(str(int(digit) * (2 - at % 2)) for at, digit in enumerate(start))
    return f"{start}{-sum(map(int, doubled)) % 10}"


def new_iban():
    account = f"NWBK{digits(14)}"
    number = int("".join(str(int(character, 36)) for character in f"{account}GB00"))
    return f"GB{98 - number % 97:02}{account}"


def grouped(value):
    return " ".join(value[at : at + 4] for at in range(0, len(value), 4))


def new_line():
    """Returns a line and its copy, with tags."""
    line = "GET /accounts/{}/tx account={} card {}, or {}, to {}, or {}, jwt {}.\n"
    account, card, iban, token = digits(8), new_card(), new_iban(), f"eyJa.b{digits(20)}"
    written = [account, account, card, grouped(card), iban, grouped(iban), token]
    values = [account, account, card, card, iban, iban, token]
    masked = [stand_in(value) for value in values]
    masked[3] += f"[ends:{card[-4:]}]"  # The unbroken card gets none, since `digits` hides it too.
    return line.format(*written), line.format(*masked)


text, masked = map("".join, zip(*(new_line() for _ in range(2000))))
logs = {"large": (text * 100, masked * 100)}  # About 40 MB.

# Each of these lines is longer than the slice that's masked at once.
size = 6_000_000
for name, part in {"digits": "7", "card": "2200 ", "iban": "AA00 ", "capitals": "AA00"}.items():
    line = part * (size // len(part)) + "\n"
    logs[name] = (line, line)
for name, token in {"prefixes": "eyJ" * (size // 3), "periods": f"eyJ{'.' * size}a"}.items():
    logs[name] = (f"{token}.\n", f"{stand_in(token)}.\n")

# Each label opens a value at a depth of its own, and none is closed.
opening, *deeper = ["account=" + "\\" * count + '"' for count in range(2, 3000)]
value = "".join(deeper) + r'a\"' * (size // 3)
logs["depths"] = (f"{opening}{value}\n", f"{opening}{stand_in(value)}\n")

# Each group begins a card that overlaps the one before, so none gets a tag.
groups = 300_000
logs["overlaps"] = ("4242 " * groups + "\n", stand_in("4242" * 4) * (groups - 3) + " \n")

tagged = {f"{name}.log": copy for name, (_, copy) in logs.items()}
untagged = {name: re.sub(r"\[ends:\d{4}\]", "", copy) for name, copy in tagged.items()}

with Logmask("field account\ndigits 8\ndigits 10-64\ncard\niban\nprefix eyJ\n") as logmask:
    for name, (text, _) in logs.items():
        logmask.write(f"{name}.log", text)

    logmask.start()
    logmask.wait_for_copies(untagged, seconds=60)
    logmask.stop()

    logmask.start("--last-four")
    logmask.wait_for_copies(tagged, seconds=60)
