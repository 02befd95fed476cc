#!/usr/bin/env python3
# Rotates logs under the built program, $PROGRAM, where it matters that the disk is a real one, which
# reuses inodes and knows when each file was created. Each case has a folder of its own.
import os
import subprocess
import time
from contextlib import contextmanager
from pathlib import Path

from harness import Logmask, with_stand_ins

header = "time,level,message\n"


class Case(Logmask):
    def shell(self, command):
        subprocess.run(command, shell=True, check=True, cwd=self.logs)

    def inode(self, name):
        return (self.logs / name).stat().st_ino

    def create_with_inode(self, name, inode):
        """Makes an empty file, with this inode if the disk will give it out again."""
        spares = []
        while len(spares) < 200 and (not spares or self.inode(spares[-1]) != inode):
            spares.append(f".spare{len(spares)}")
            self.write(spares[-1], "")
        (self.logs / spares.pop()).rename(self.logs / name)
        for spare in spares:
            (self.logs / spare).unlink()

    def expect_copy(self, name, pattern):
        self.wait_for_copies({name: with_stand_ins(pattern)}, seconds=20)

    def wait_for_a_round(self):
        """Returns once the program has looked at every log again."""
        name = f"round{time.monotonic_ns()}.log"
        self.write(name, "")
        self.expect_copy(name, "")

    def expect_losses(self, count):
        assert self.messages().count("truncated or removed") == count, self.messages()


@contextmanager
def following(logs):
    """Gives a Case whose program is running, and has copied these logs."""
    with Case("field account\nsecret hunter2\n") as case:
        for name, text in logs.items():
            case.write(name, text)
        case.start()
        case.wait_for_copies(logs, seconds=20)
        yield case


if subprocess.check_output(["stat", "-c", "%W", "."]).strip() == b"0":
    Path(os.environ["SKIP_FILE"]).write_text("this disk keeps no creation times")
    raise SystemExit

# One log gets the inode of another that has the same header.
with following({"a.log": header, "b.log": header}) as case:
    case.stop()
    inode = case.inode("a.log")
    case.shell("mv a.log a.log.1; : > a.log; gzip a.log.1; mv b.log b.log.1")
    case.create_with_inode("b.log", inode)
    case.shell("gzip b.log.1")
    case.write("a.log", header + "1,info,from a\n")
    case.write("b.log", header + "2,info,from b\n")
    case.start()
    case.expect_copy("a.log", header + "1,info,from a\n")
    case.expect_copy("b.log", header + "2,info,from b\n")

# So does a file that isn't to be shared.
with following({"a.log": header}) as case:
    case.stop()
    inode = case.inode("a.log")
    case.shell("gzip a.log")
    case.create_with_inode("audit.csv", inode)
    case.write("audit.csv", header + "2,audit,not for sharing\n")
    case.write("a.log", "x\ny\n")
    case.start()
    case.expect_copy("a.log", header + "«x»\ny\n")
    case.expect_losses(1)

# An empty log is rotated, and only then written to. It was first seen empty, or has been since its
# last rotation.
for old_name in ["app.log.old", "old/app.log.1"]:
    for earlier in ["", "zero\n"]:
        with following({"app.log": earlier}) as case:
            if earlier:
                case.shell("mv app.log app.log.1; : > app.log")
                case.wait_for_a_round()
            case.shell(f"mkdir old; mv app.log {old_name}; : > app.log")
            case.write(old_name, "one\n")
            time.sleep(1)
            case.write("app.log", "two\n")
            case.expect_copy("app.log", earlier + "one\ntwo\n")
            case.expect_losses(0)

# An empty log is written to and rotated while the program is stopped.
for first, rotation, second, expected, losses in [
    ("one\ntyped hun", "mv app.log app.log.old", "ter2\ntwo\n", "one\ntyped «hunter2»\ntwo\n", 0),
    ("one\ntyped hun", "mkdir old; mv app.log old/app.log.1", "ter2\ntwo\n", "«ter2»\ntwo\n", 1),
    ("one\nacco", "mv app.log app.log.1; gzip app.log.1", "unt=12345678\ntwo\n", "«unt=12345678»\ntwo\n", 1),
    ("one\n", None, None, "one\n", 0),
]:
    with following({"app.log": ""}) as case:
        case.stop()
        inode = case.inode("app.log")
        case.write("app.log", first)
        if rotation:
            case.shell(rotation)
            case.create_with_inode("app.log", inode)
            case.write("app.log", second)
        case.start()
        case.expect_copy("app.log", expected)
        case.expect_losses(losses)

# Two empty files are seen under one name, and both are written to while the program is stopped.
with following({"app.log": ""}) as case:
    case.shell("mv app.log app.log.old; : > app.log")
    case.wait_for_a_round()
    case.stop()
    case.write("app.log.old", "one hun")
    case.write("app.log", "ter2\n")
    case.shell("mv app.log app.log.older")
    case.write("app.log", "three\n")
    case.start()
    case.expect_copy("app.log", "one «hunter2»\nthree\n")
    case.expect_losses(0)

# An empty log is removed while its application has it open.
with following({"app.log": ""}) as case:
    with open(case.logs / "app.log", "a") as removed:
        case.shell("rm app.log; : > app.log")
        time.sleep(2)
        removed.write("one hun")
    time.sleep(1)
    case.write("app.log", "ter2\n")
    case.expect_copy("app.log", "one «hunter2»\n")
    case.expect_losses(0)

# A start takes up one log that has been rotated, and one that was empty.
with following({"a.log": "one\n", "b.log": ""}) as case:
    case.shell("mv a.log a.log.1")
    case.write("a.log", "two hun")
    case.expect_copy("a.log", "one\ntwo ")
    case.stop()
    case.write("a.log", "ter2\n")
    case.write("b.log", "one\n")
    case.shell("mv b.log b.log.old")
    case.write("b.log", "two\n")
    case.start()
    case.expect_copy("a.log", "one\ntwo «hunter2»\n")
    case.expect_copy("b.log", "one\ntwo\n")
    case.expect_losses(0)
    assert "withdrawn" not in case.messages()
