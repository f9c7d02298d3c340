#!/usr/bin/env python3
"""Calls that are recorded with --no-input, which leave the caller's input for whoever reads next."""
import glob
import os
import signal
import socket
import subprocess
import termios
import unittest

from harness import DIVERGED, PATIENCE, PIPE, PROGRAM, Case, both_modes

MODES = ["record --no-input", "replay"]


class Examples(Case):
    def shell(self, script):
        done = subprocess.run(["sh", "-c", script, PROGRAM], capture_output=True, timeout=PATIENCE)
        return done.returncode, done.stdout

    def test_a_loop_gets_each_of_its_lines(self):
        for mode in MODES:
            loop = rf"""printf 'a\nb\nc\n' | while read x; do "$0" {mode} tapes echo got $x; done"""
            self.assertEqual(self.shell(loop), (0, b"got a\ngot b\ngot c\n"))

    def test_a_loop_through_an_installed_script(self):
        self.assertEqual(self.call("install", "say", "tapes", "/bin/echo"), (0, b"", b""))
        for variables in ["STANDIN_MODE=record STANDIN_OPTIONS=--no-input", ""]:
            loop = rf"printf 'a\nb\nc\n' | while read x; do {variables} ./say got $x; done"
            self.assertEqual(self.shell(loop), (0, b"got a\ngot b\ngot c\n"))

    def test_the_next_reader_of_an_open_pipe_gets_its_line(self):
        for mode in MODES:
            script = f'"$0" {mode} tapes echo version; read x; echo $x'
            process = self.start(wrapper=["sh", "-c", script])
            process.stdin.write(b"line\n")
            self.expect(process.stdout, b"version\nline\n")
            self.expect_exit(process, 0)

    def test_the_helper_gets_an_empty_input(self):
        record, replay = both_modes("cat; echo done", "--no-input")
        self.assertEqual(self.call(*record, input=b"not for the helper\n"), (0, b"done\n", b""))
        self.assertEqual(self.call(*replay, input=b"something else\n"), (0, b"done\n", b""))
        [path] = glob.glob("tapes/*.rec")
        with open(path) as file:
            self.assertEqual(file.read().splitlines()[3:], [
                'arg    "cat; echo done"', "no input", "", r'stdout "done\n"', "exit 0"])

    def test_a_caller_with_a_terminal_gets_pipes_and_is_not_waited_for(self):
        for args in both_modes("cat; test -p /dev/stdout -a -p /dev/stderr && echo piped", "--no-input"):
            master, slave = os.openpty()
            with open(master, "rb", buffering=0) as terminal, open(slave, "rb"):
                self.expect_exit(self.start(*args, stdin=slave, stdout=slave, stderr=PIPE), 0)
                self.expect(terminal, b"piped\r\n")

    def test_it_does_not_go_with_pty(self):
        status, _, errors = self.call("record", "--no-input", "--pty", "tapes", "true")
        self.assertEqual((status, os.listdir()), (2, []))
        self.assertIn(b"--no-input or --pty", errors)

    def test_recordings_with_and_without_input_are_not_guessed_between(self):
        self.write_recording("deaf", "no input", r'stdout "one\n"', "exit 0")
        self.write_recording("reads", r'stdin "a\n"', r'stdout "two\n"', "exit 0")
        self.assertEqual(self.call("replay", "tapes", "h", input=b"a\n"), (DIVERGED, b"", (
            b"standin: the recordings of this call disagree about whether it has input\n"
            b"  with `no input`: deaf.rec\n"
            b"  without it:      reads.rec\n")))


class EveryInput(Case):
    """Tries each way that a call can go on each kind of input, and then reads what's left."""

    WAITING = b"mine\n"
    FLOOD = 300_000

    def opened(self, descriptor, mode):
        return self.enterContext(open(descriptor, mode, buffering=0))

    def inputs(self):
        """Yields each kind of input, with what's waiting in it. Most of them never end."""
        for name, waiting in [("pipe", self.WAITING), ("silent pipe", b""), ("ended pipe", self.WAITING)]:
            reader, writer = map(self.opened, os.pipe(), ["rb", "wb"])
            writer.write(waiting)
            if name == "ended pipe":
                writer.close()
            yield name, reader, waiting

        ours, theirs = map(self.enterContext, socket.socketpair())
        ours.sendall(self.WAITING)
        yield "socket", theirs, self.WAITING

        with open("input", "wb") as file:
            file.write(b"<" + self.WAITING)
        file = self.opened("input", "rb")
        file.read(1)
        yield "file", file, self.WAITING

        master, slave = map(self.opened, os.openpty(), ["r+b", "r+b"])
        master.write(self.WAITING)
        self.expect(master, b"mine\r\n")  # The echo shows that it has arrived.
        modes = termios.tcgetattr(slave)
        yield "terminal", slave, self.WAITING
        self.assertEqual(termios.tcgetattr(slave), modes)

    def check(self, args, status, talk=None):
        for name, source, waiting in self.inputs():
            with self.subTest(args=args, input=name):
                # The stand-in only counts a terminal as the caller's if it has the output too.
                output = source if name == "terminal" and not talk else PIPE
                process = self.start(*args, stdin=source, stdout=output)
                if talk:
                    talk(process)
                self.expect_exit(process, status)
                self.assertTrue(os.get_blocking(source.fileno()))
                self.expect(source, waiting)

    def test_a_helper_that_reads_or_closes_its_input(self):
        for script in ["exit 3", "cat; exit 3", "exec <&-; sleep 0.1; exit 3"]:
            for args in both_modes(script, "--no-input"):
                self.check(args, 3)

    def test_more_output_than_a_pipe_holds(self):
        for args in both_modes(f"head -c {self.FLOOD} /dev/zero", "--no-input"):
            self.check(args, 0, lambda process: self.expect(process.stdout, bytes(self.FLOOD)))

    def test_a_signal_that_is_awaited_or_not(self):
        def send(number):
            return lambda process: (self.expect(process.stdout, b"up\n"), process.send_signal(number))

        record, replay = both_modes("echo up; exec sleep 100", "--no-input")
        self.check(record, -signal.SIGTERM, send(signal.SIGTERM))
        self.check(replay, -signal.SIGTERM, send(signal.SIGTERM))
        self.check(replay, DIVERGED, send(signal.SIGINT))
        self.check(["replay", "--timeout", "50ms", *replay[1:]], DIVERGED)

    def test_each_failure(self):
        replay = ["replay", "--settle", "50ms", "tapes", "h"]
        self.check(["record", "--no-input", "tapes", "./missing"], 127)
        self.write_recording("a", "no input", "exit 0")
        self.check(replay, 0)
        self.check([*replay, "unknown"], DIVERGED)
        ambiguous, mixed, damaged = ["no input", "exit 1"], ["exit 0"], ["no input", "via pty", "exit 0"]
        for lines in [ambiguous, mixed, damaged]:
            self.write_recording("b", *lines)
            self.check(replay, DIVERGED)


unittest.main()
