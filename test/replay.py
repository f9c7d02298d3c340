#!/usr/bin/env python3
"""Replays hand-written recordings over real pipes."""
import contextlib
import os
import signal
import subprocess
import time
import unittest

from harness import DIVERGED, Case

REPLAY = ("replay", "tapes", "h")


class Replay(Case):
    def test_each_reply_waits_for_the_last_byte_of_its_input(self):
        self.write_recording(
            "a", 'stdout "> "', r'stdin "on " <date> "\n"', 'stdout "ok"',
            "caller closes stdin", 'stderr "bye"', "exit 3")
        process = self.start(*REPLAY)
        self.expect(process.stdout, b"> ")
        for byte in b"on 2031-12-25\n":
            self.expect_quiet(process.stdout, 0.02)
            process.stdin.write(bytes([byte]))
        self.expect(process.stdout, b"ok")
        self.expect_quiet(process.stderr)
        process.stdin.close()
        self.expect(process.stderr, b"bye")
        self.expect_exit(process, 3)

    def test_a_divergence_fails_and_is_shown(self):
        self.write_recording("a", r'stdin "a\n"', 'stdout "A"', r'stdin "bcd\n"', "exit 0")
        self.assertEqual(self.call(*REPLAY, input=b"a\nbx\n"), (DIVERGED, b"A", (
            b"standin: the conversation diverged at line 2, column 2 of the input\n"
            b'  matched:  "a\\nb"\n'
            b'  received: "x\\n"\n'
            b'  expected: "cd\\n" (a.rec)\n')))
        self.assertEqual(self.call(*REPLAY, input=b"a\n")[:2], (DIVERGED, b"A"))
        self.assertEqual(self.call(*REPLAY, "-v")[:2], (DIVERGED, b""))
        self.assertEqual(self.call("replay", "tapes", "other"),
                         (DIVERGED, b"", b"standin: tapes has no recording of other\n"))

    def test_the_log_has_each_failure_even_if_stderr_is_closed(self):
        self.write_recording("a", "close stderr", 'stdin "a"', "exit 0")
        processes = [self.start(*REPLAY, env={**os.environ, "STANDIN_LOG": "log"}) for _ in range(4)]
        for process in processes:
            self.expect_end(process.stderr)
            process.stdin.write(b"b")
        for process in processes:
            self.expect_exit(process, DIVERGED)
        with open("log") as file:
            self.assertEqual(file.read(), 4 * (
                "standin: the conversation diverged before any input\n"
                '  received: "b"\n'
                '  expected: "a" (a.rec)\n'))

    def test_it_dies_by_the_recorded_signal(self):
        for name in ["SIGSEGV", "SIGKILL", "SIGPIPE", "SIGTERM", "SIGINT", "SIGABRT"]:
            self.write_recording("a", 'stdout "last words"', f"killed {name}")
            self.assertEqual(self.call(*REPLAY), (-signal.Signals[name], b"last words", b""))

    def test_a_closing_is_seen_before_the_exit(self):
        self.write_recording("a", 'stdout "x"', "close stdout", 'stdin "go"', "exit 0")
        process = self.start(*REPLAY)
        self.expect(process.stdout, b"x")
        self.expect_end(process.stdout)
        process.stdin.write(b"go")
        self.expect_exit(process, 0)

    def test_signals_are_awaited_and_checked(self):
        self.write_recording("a", 'stdout "up"', "caller sends SIGTERM", 'stdout "down"', "exit 0")
        for sent, status in [(signal.SIGTERM, 0), (signal.SIGINT, DIVERGED)]:
            process = self.start(*REPLAY)
            self.expect(process.stdout, b"up")
            self.expect_quiet(process.stdout)
            process.send_signal(sent)
            self.expect_exit(process, status)
            self.assertEqual(process.stdout.read(), b"down" if status == 0 else b"")

    def test_a_signal_just_before_the_last_input_is_not_overlooked(self):
        self.write_recording("a", 'stdout "up"', 'stdin "a"', 'stdout "done"', "exit 0")
        for _ in range(50):
            process = self.start(*REPLAY)
            self.expect(process.stdout, b"up")
            process.terminate()
            with contextlib.suppress(BrokenPipeError):
                process.stdin.write(b"a")
            self.expect_end(process.stdout)
            self.expect_exit(process, DIVERGED)

    def test_a_shorter_recording_answers_only_after_a_pause(self):
        self.write_recording("short", 'stdin "a"', 'stdout "short"', "exit 0")
        self.write_recording("long", 'stdin "ab"', 'stdout "long"', "exit 0")
        process = self.start("replay", "--settle", "1m", "tapes", "h")
        process.stdin.write(b"a")
        self.expect_quiet(process.stdout, 0.7)
        process.stdin.write(b"b")
        self.expect(process.stdout, b"long")

        process = self.start(*REPLAY)
        process.stdin.write(b"a")
        self.expect(process.stdout, b"short")

    def test_a_timeout_shows_what_it_was_waiting_for(self):
        self.write_recording("a", 'stdin "a"', "exit 0")
        process = self.start("replay", "--timeout", "100ms", "tapes", "h")
        self.expect_exit(process, DIVERGED)
        self.assertIn(b'nothing for 100ms\n  expected: "a" (a.rec)', process.stderr.read())

    def test_a_full_stdout_does_not_hold_up_stderr(self):
        self.write_recording("a", f'stdout "{"x" * 300_000}"', 'stderr "done"', "exit 0")
        process = self.start(*REPLAY)
        self.expect(process.stderr, b"done")
        self.expect(process.stdout, b"x" * 300_000)
        self.expect_exit(process, 0)

    def test_a_caller_that_would_hang_the_helper_by_not_reading_is_not_let_off(self):
        self.write_recording("a", f'stdout "{"x" * 300_000}"', "exit 0")
        self.assertRaises(subprocess.TimeoutExpired, self.start(*REPLAY).wait, 6)

    def test_merged_outputs_keep_their_order(self):
        self.write_recording("a", *[f'stdout "{"o" * 9000}"', 'stderr "e"'] * 50, "exit 0")
        process = self.start(*REPLAY, stderr=subprocess.STDOUT)
        time.sleep(0.2)
        self.expect(process.stdout, (b"o" * 9000 + b"e") * 50)

    def test_files_work_as_streams(self):
        self.write_recording("a", 'stdin "a"', 'stdout "1"', 'stderr "2"', 'stdout "3"', "exit 0")
        with open("in", "w") as file:
            file.write("a")
        with open("in") as source, open("out", "wb", buffering=0) as sink:
            sink.write(b"<")
            self.expect_exit(self.start(*REPLAY, stdin=source, stdout=sink, stderr=sink), 0)
            sink.write(b">")
        with open("out") as file:
            self.assertEqual(file.read(), "<123>")


unittest.main()
