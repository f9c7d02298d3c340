#!/usr/bin/env python3
"""Helpers that end while the caller isn't reading. It has to get the exit, and every byte too."""
import itertools
import multiprocessing
import os
import signal
import socket
import subprocess
import sys
import tempfile
import time
import unittest

from harness import PATIENCE, PROGRAM, Case, is_readable

# Writes a count until there has been no room for a while, and notes how far it got. So it always
# ends with every buffer full.
HELPER = """
import os, select, signal, sys
fd, cue, tally = int(sys.argv[1]), int(sys.argv[2]), sys.argv[3]
if cue:
    signal.pthread_sigmask(signal.SIG_BLOCK, [cue])
os.write(fd, b">")
if cue:
    signal.sigwait([cue])
os.set_blocking(fd, False)
data, sent = b"".join(b"%015d\\n" % number for number in range(100000)), 0
while select.select([], [fd], [], 0.3)[1]:
    sent += os.write(fd, data[sent:sent + 4096])
with open(tally, "wb") as file:
    file.write(data[:sent])
"""

CHANNELS = {
    "pipe": os.pipe,
    "socket": lambda: [end.detach() for end in socket.socketpair()],
    "terminal": os.openpty,
}
OUTPUTS = [("pipe", 1), ("pipe", 2), ("socket", 1), ("terminal", 1)]


def read_to_end(fd):
    data = b""
    try:
        while is_readable(fd, PATIENCE) and (more := os.read(fd, 65536)):
            data += more
    except OSError:  # That's how a terminal ends.
        pass
    return data


def converse(channel, fd, cue, waits_for_exit):
    """Returns the exit status and whether the output was whole, when recording and in replay."""
    tapes, seen = tempfile.mkdtemp(dir="."), []
    command = [tapes, sys.executable, "-ISc", HELPER, str(fd), str(int(cue)), f"{tapes}/tally"]
    for mode in ["record", "replay"]:
        ours, theirs = CHANNELS[channel]()
        streams = {"stdin": theirs if channel == "terminal" else subprocess.DEVNULL,
                   "stdout": subprocess.DEVNULL, "stdout" if fd == 1 else "stderr": theirs}
        process = subprocess.Popen([PROGRAM, mode, *command], **streams)
        os.close(theirs)
        try:
            os.read(ours, 1)
            if cue:
                process.send_signal(cue)
            if waits_for_exit:
                process.wait(PATIENCE)
            else:
                time.sleep(4.5)
            output = read_to_end(ours)
            if channel == "terminal":
                # It adds a CR to each LF, and a second if the exit came between the two.
                output = output.replace(b"\r\n", b"\n").replace(b"\r\n", b"\n", 1)
            with open(command[-1], "rb") as tally:
                seen.append((process.wait(PATIENCE), output == tally.read()))
        except subprocess.TimeoutExpired:
            return f"stuck in {mode}"
        finally:
            process.kill()
            process.wait()
            os.close(ours)
    return seen


class Unread(Case):
    def test_the_exit_comes_and_no_byte_is_lost(self):
        cues = [0, signal.SIGUSR1, signal.SIGTERM, signal.SIGINT, signal.SIGHUP, signal.SIGQUIT]
        cases = [(*output, cue, waits_for_exit)
                 for output, cue, waits_for_exit in itertools.product(OUTPUTS, cues, [False, True])]
        # They mostly sleep, so they all go at once.
        with multiprocessing.get_context("fork").Pool(len(cases)) as pool:
            for case, seen in zip(cases, pool.starmap(converse, cases, chunksize=1)):
                with self.subTest(case=case):
                    self.assertEqual(seen, [(0, True), (0, True)])


unittest.main()
