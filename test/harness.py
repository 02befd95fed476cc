# How the Python scripts start the built program, $PROGRAM, and wait for its copies. The stand-ins
# here come from Python's own HMAC.
import hmac
import os
import re
import subprocess
import tempfile
import time
from pathlib import Path

key = b"k" * 32


def stand_in(value):
    return f"[masked:{hmac.digest(key, value.encode(), 'sha256')[:8].hex()}]"


def with_stand_ins(pattern):
    """Replaces each «value» with its stand-in."""
    return re.sub("«(.*?)»", lambda found: stand_in(found[1]), pattern)


class Logmask:
    """A folder to run the program in. The end of a `with` block stops the program."""

    def __init__(self, masks):
        self.folder = Path(tempfile.mkdtemp(dir="."))
        self.logs = self.folder / "logs"
        self.logs.mkdir()
        (self.folder / "state").mkdir(0o700)
        (self.folder / "state/key").write_bytes(key)
        (self.folder / "masks").write_text(masks)
        self.program = None

    def __enter__(self):
        return self

    def __exit__(self, *_):
        self.stop()

    def start(self, *options):
        paths = "--list masks --logs logs --copies out --state state".split()
        with open(self.folder / "messages", "w") as messages:
            command = [os.environ["PROGRAM"], *paths, *options]
            self.program = subprocess.Popen(command, cwd=self.folder, stderr=messages)

    def stop(self):
        if self.program:
            self.program.kill()
            self.program.wait()

    def messages(self):
        """Returns what the latest run has written to standard error."""
        return (self.folder / "messages").read_text()

    def add_entry(self, entry):
        with open(self.folder / "masks", "a") as masks:
            masks.write(f"{entry}\n")

    def write(self, name, text):
        with open(self.logs / name, "a") as log:
            log.write(text)

    def copy_of(self, name):
        try:
            return (self.folder / "out" / name).read_bytes().decode()
        except FileNotFoundError:
            return None

    def wait_for_copies(self, copies, seconds, meanwhile=lambda: None):
        """Waits until each of these logs' copies has exactly its text. They share one deadline."""
        deadline = time.monotonic() + seconds
        for name, expected in copies.items():
            while (text := self.copy_of(name)) != expected:
                assert time.monotonic() < deadline, (
                    f"{name} has {text!r:.200}, and not {expected!r:.200}\n{self.messages()}"
                )
                meanwhile()
                time.sleep(0.05)
