#!/usr/bin/env python3
"""Draws callers and helpers, and holds each conversation directly, recorded and replayed.

Both sides have to finish, and see the same each time. To try other draws, set SEEDS=1000..5000.
"""
import json
import multiprocessing
import os
import random
import signal
import subprocess
import sys
import threading
import unittest

import actor
from actor import CUES, STDERR, STDIN, STDOUT
from harness import PATIENCE, PROGRAM, Case

SEEDS = range(*map(int, os.environ.get("SEEDS", "0..200").split("..")))
HELPER = [sys.executable, "-I", "-S", os.path.abspath(actor.__file__)]

# What a pipe holds.
PAGE, PAGES = 4096, 16


class Play:
    """A script for each side, drawn a scene at a time.

    A scene can finish if those before it have, given the pipes' room. Neither side's steps depend
    on timing, so without the recorder the play always finishes, and in the same way.
    """

    def __init__(self, seed, is_merged):
        self.random = random.Random(seed)
        self.caller, self.helper = [], []
        self.open = [STDIN, STDOUT] if is_merged else [STDIN, STDOUT, STDERR]
        self.unread, self.pages = [0, 0, 0], [0, 0, 0]
        self.can_replay = True

        # This tells the caller that the helper is ready for signals.
        self.answer()
        scenes = [self.transfer] * 4 + [self.queue] * 4 + [self.flood] * 2 + [
            self.pause, self.signal, self.close, self.hang_up, self.refuse_input]
        for _ in range(self.random.randrange(10)):
            self.random.choice(scenes)()
        self.end()
        if is_merged:
            self.helper = [line for step in self.helper
                           for line in (["write_to", self.random.choice([STDOUT, STDERR])], step)]

    def size(self):
        edge = self.random.choice([1, PAGE, PAGES * PAGE, 2 * PAGES * PAGE, 3 * PAGES * PAGE])
        near_edge = max(1, edge + self.random.randint(-1, 1))
        return self.random.choice([near_edge, self.random.randint(1, 2 * edge)])

    def outputs(self):
        return [stream for stream in self.open if stream != STDIN]

    def writer(self, stream):
        return self.caller if stream == STDIN else self.helper

    def reader(self, stream):
        return self.helper if stream == STDIN else self.caller

    def drain(self, stream, more=0):
        if self.unread[stream] + more:
            self.reader(stream).append(["read", stream, self.unread[stream] + more])
        self.unread[stream] = self.pages[stream] = 0

    def send(self, stream, size):
        self.writer(stream).append(["write", stream, size])
        self.drain(stream, size)

    def answer(self):
        """The caller waits for the helper to get here."""
        self.send(self.random.choice(self.outputs()), self.random.randint(1, PAGE))

    def prompt(self):
        """The helper waits for the caller to get here. An answer has to come before the next."""
        if STDIN in self.open and self.random.random() < 0.7:
            self.send(STDIN, self.random.randint(1, 100))
        else:
            self.caller.append(["signal", self.random.choice(CUES)])
            self.helper.append(["await_signal"])

    def transfer(self):
        self.send(self.random.choice(self.open), self.size())

    def queue(self):
        """One side writes what fits in the pipe, and the other leaves it there for now."""
        stream = self.random.choice(self.open)
        size = min(self.size(), (PAGES - self.pages[stream]) * PAGE)
        if size:
            self.writer(stream).append(["write", stream, size])
            self.unread[stream] += size
            self.pages[stream] += -(-size // PAGE)

    def flood(self):
        """Every stream at once. The helper takes them in any order, and blocks on each."""
        sizes, steps = [0, 0, 0], []
        for stream in self.open:
            self.drain(stream)
            for _ in range(self.random.randint(1, 4)):
                steps.append(["read" if stream == STDIN else "write", stream, self.size()])
                sizes[stream] += steps[-1][2]
        self.random.shuffle(steps)
        self.helper += steps
        self.caller.append(["exchange", sizes])

    def pause(self):
        # The longer one outlasts the recorder's delay in passing on a closing.
        side = self.random.choice([self.caller, self.helper])
        side.append(["pause", self.random.choice([0.005, 0.08])])

    def signal(self):
        """The caller sends a signal, often with input right behind it. Either may arrive first."""
        self.caller.append(["signal", self.random.choice(CUES)])
        if STDIN in self.open and self.random.random() < 0.7:
            self.send(STDIN, self.random.randint(1, 100))
        self.helper.append(["await_signal"])
        self.answer()

    def closable(self):
        """One output always stays open, for the helper to answer on."""
        return [one for one in self.open if one == STDIN or len(self.outputs()) == 2]

    def close(self):
        """A writer closes its stream, and the reader waits for the end."""
        if self.closable():
            stream = self.random.choice(self.closable())
            self.writer(stream).append(["close", stream])
            self.drain(stream, 1)
            self.open.remove(stream)

    def hang_up(self):
        """The caller closes an output, and the helper waits for that and then writes to it."""
        if len(self.outputs()) == 2:
            stream = self.random.choice(self.outputs())
            self.answer()
            self.drain(stream)
            self.caller.append(["close", stream])
            self.open.remove(stream)
            self.helper += [["await_hang_up", stream], ["write", stream, 1]]
            self.answer()

    def refuse_input(self):
        """The helper closes its input, on a caller that has more than any buffers could take."""
        if STDIN in self.open:
            self.caller.append(["write", STDIN, PAGES * PAGE, 100])
            self.drain(STDIN, self.size())
            self.helper.append(["close", STDIN])
            self.open.remove(STDIN)
            # Whether the recorder sees that input was left over is a matter of timing.
            self.can_replay = False

    def fill(self):
        """Packs an empty pipe to the brim with small writes, which the recorder gets in bursts."""
        stream = self.random.choice(self.outputs())
        self.send(stream, self.random.randint(1, PAGE))
        self.prompt()
        size = self.random.choice([64, 100, 512, 1000])
        left = PAGES * (PAGE // size)
        self.unread[stream] = left * size
        while left:
            times = min(left, self.random.randint(1, 6000 // size))
            self.helper += [["write", stream, size, times], ["pause", 0.001]]
            left -= times

    def end(self):
        self.drain(STDIN)
        ending = self.random.choice(["exit", "full", "stopped"])
        if ending == "full":
            self.fill()
        self.helper.append(["save"])
        if ending == "stopped":
            self.answer()
            self.helper.append(["pause", 2 * PATIENCE])
            self.caller.append(["signal", signal.SIGTERM])
        else:
            statuses = [0, 3, 255, -signal.SIGKILL, -signal.SIGHUP]
            self.helper.append(["exit", self.random.choice(statuses)])

        if ending == "full" or self.random.random() < 0.5:
            self.caller.append(["await_exit"])
        for stream in self.outputs():
            self.drain(stream, 1)
        self.caller.append(["await_exit"])


class Caller(actor.Actor):
    def __init__(self, command, is_merged):
        (theirs, ours), output, errors = os.pipe(), os.pipe(), os.pipe()
        self.process = subprocess.Popen(
            command, stdin=theirs, stdout=output[1], stderr=output[1] if is_merged else errors[1],
            start_new_session=True)
        for fd in theirs, output[1], errors[1]:
            os.close(fd)
        super().__init__({STDIN: ours, STDOUT: output[0], STDERR: errors[0]})

    def signal(self, number):
        self.process.send_signal(number)

    def await_exit(self):
        self.seen.append(["exit", self.process.wait()])

    def give_up(self):
        self.seen.append(["stuck"])
        os.killpg(self.process.pid, signal.SIGKILL)

    def run(self, script):
        timer = threading.Timer(PATIENCE, self.give_up)
        timer.start()
        try:
            self.act(script)
        except (BrokenPipeError, EOFError) as error:
            self.seen.append(["cut off", repr(error)])
        finally:
            if self.process.poll() is None:
                self.give_up()
                self.process.wait()
            timer.cancel()
            for fd in self.fds.values():
                os.close(fd)
        return self.seen


def take_notes(path):
    if os.path.exists(path):
        with open(path) as file:
            notes = json.load(file)
        os.remove(path)
        return notes


def perform(draw):
    """Returns what the caller and the helper saw, each way that the play was held."""
    seed, is_merged = draw
    play = Play(seed, is_merged)
    script, notes, tapes = [f"{seed}-{is_merged}.{kind}" for kind in ["json", "seen", "tapes"]]
    with open(script, "w") as file:
        json.dump(play.helper, file)
    ways = {"direct": [], "recorded": [PROGRAM, "record", tapes]}
    if play.can_replay:
        # On a busy machine, the caller can seem to go quiet at any point.
        ways["replayed"] = [PROGRAM, "replay", "--settle", "1m", tapes]
    return {
        way: (Caller([*prefix, *HELPER, script, notes], is_merged).run(play.caller), take_notes(notes))
        for way, prefix in ways.items()}


class Drawn(Case):
    maxDiff = None

    def test_the_recorder_changes_nothing_that_either_side_sees(self):
        draws = [(seed, False) for seed in SEEDS] + [(seed, True) for seed in SEEDS[::4]]
        # With threads, one play's child would hold another's pipes open until its exec.
        with multiprocessing.get_context("fork").Pool(4) as pool:
            for (seed, is_merged), seen in zip(draws, pool.imap(perform, draws)):
                with self.subTest(seed=seed, is_merged=is_merged):
                    self.assertNotIn(["stuck"], seen["direct"][0])
                    self.assertIsNotNone(seen["direct"][1])
                    self.assertEqual(seen["recorded"], seen["direct"])
                    if "replayed" in seen:
                        self.assertEqual(seen["replayed"], (seen["direct"][0], None))


unittest.main()
