"""What the scripts share: running the built program as a caller would."""
import glob
import os
import select
import subprocess
import tempfile
import time
import unittest

PROGRAM = os.path.abspath(os.environ["PROGRAM"])
PIPE = subprocess.PIPE
DIVERGED = 125

# Long enough for a slow machine. Only a test that's failing waits this long.
PATIENCE = 30


class Case(unittest.TestCase):
    """Gives each test an empty working folder, and kills what it leaves running."""

    def setUp(self):
        folder = tempfile.TemporaryDirectory(dir=".")
        self.addCleanup(folder.cleanup)
        self.addCleanup(os.chdir, os.getcwd())
        os.chdir(folder.name)

    def write_recording(self, name, *lines):
        os.makedirs("tapes", exist_ok=True)
        with open(f"tapes/{name}.rec", "w") as file:
            file.write("\n".join(["standin recording 1", 'helper "h"', *lines]))

    def recorded_steps(self):
        """Returns the lines after the header of the only recording."""
        [path] = glob.glob("tapes/*.rec")
        with open(path) as file:
            return file.read().split("\n\n", 1)[1].splitlines()

    def start(self, *args, wrapper=(), **options):
        options = {"stdin": PIPE, "stdout": PIPE, "stderr": PIPE, "bufsize": 0, **options}
        process = subprocess.Popen([*wrapper, PROGRAM, *args], **options)
        self.addCleanup(process.__exit__, None, None, None)
        self.addCleanup(process.kill)
        return process

    def call(self, *args, input=b"", **options):
        """Returns the exit status, the output and the errors."""
        process = self.start(*args, **options)
        output, errors = process.communicate(input, timeout=PATIENCE)
        return process.returncode, output, errors

    def expect(self, stream, expected):
        """Reads exactly these bytes."""
        received = b""
        while len(received) < len(expected):
            self.assertTrue(is_readable(stream, PATIENCE), f"stuck after {received[-80:]}")
            more = os.read(stream.fileno(), len(expected) - len(received))
            self.assertTrue(more, f"ended after {received[-80:]}")
            received += more
        self.assertEqual(received, expected)

    def expect_quiet(self, stream, seconds=0.1):
        self.assertFalse(is_readable(stream, seconds))

    def expect_end(self, stream):
        self.assertTrue(is_readable(stream, PATIENCE))
        self.assertEqual(os.read(stream.fileno(), 100), b"")

    def expect_exit(self, process, status):
        self.assertEqual(process.wait(PATIENCE), status)

    def expect_soon(self, condition):
        deadline = time.monotonic() + PATIENCE
        while not condition():
            self.assertLess(time.monotonic(), deadline)
            time.sleep(0.01)


def is_readable(stream, seconds):
    return bool(select.select([stream], [], [], seconds)[0])


def both_modes(script, *options):
    """Returns the arguments that record a shell script, and then those that replay it."""
    command = ["tapes", "sh", "-c", script]
    return [["record", *options, *command], ["replay", *command]]
