#!/usr/bin/env python3
"""Conversations that fill every pipe, and would deadlock a relay that ever waited on one."""
import fcntl
import os
import random
import signal
import subprocess
import threading
import time
import unittest

from harness import PATIENCE, Case, both_modes

MEGABYTE = 1 << 20


def lines(size):
    return b"".join(b"%015d\n" % number for number in range(size // 16))


class Pressure(Case):
    def test_both_sides_flood_all_three_streams(self):
        data = random.Random(1).randbytes(8 * MEGABYTE) + lines(24 * MEGABYTE)
        for args in both_modes("tee /dev/stderr"):
            self.assertTrue(self.call(*args, input=data) == (0, data, data))

    def test_the_helper_floods_before_it_reads(self):
        data = lines(2 * MEGABYTE)
        for args in both_modes(f"head -c {len(data)} /dev/zero; wc -c"):
            expected = bytes(len(data)) + b"%d\n" % len(data)
            self.assertTrue(self.call(*args, input=data) == (0, expected, b""))

    def test_the_caller_writes_everything_before_it_reads(self):
        data = lines(2 * MEGABYTE)
        for args in both_modes("head -c 60000 /dev/zero; wc -c"):
            process = self.start(*args)
            writer = threading.Thread(target=write_all, args=(process.stdin, data), daemon=True)
            writer.start()
            writer.join(PATIENCE)
            self.assertFalse(writer.is_alive())
            self.expect(process.stdout, bytes(60000) + b"%d\n" % len(data))
            self.expect_exit(process, 0)

    def test_the_caller_reads_only_errors_while_output_is_full(self):
        for args in both_modes("head -c 900000 /dev/zero & sleep 0.3; echo ready >&2; wait"):
            process = self.start(*args)
            self.expect(process.stderr, b"ready\n")
            self.expect(process.stdout, bytes(900000))
            self.expect_exit(process, 0)

    def test_the_caller_waits_for_the_exit_before_it_reads(self):
        for args in both_modes("head -c 60000 /dev/zero; head -c 60000 /dev/zero >&2"):
            self.expect_exit(self.start(*args), 0)

    def test_output_that_fits_a_pipe_still_fits_when_relayed_in_bursts(self):
        burst = 'for j in $(seq 21); do printf "%0100d" 0; done; printf . >&2; sleep 0.02'
        for args in both_modes(f"for i in $(seq 30); do {burst}; done"):
            process = self.start(*args)
            self.expect_exit(process, 0)
            self.expect(process.stdout, b"0" * 63000)

    def test_output_that_fits_a_used_pipe_still_fits(self):
        # Each write has pages of its own, so taking the first makes room for all the rest.
        for room in [65536, 131072]:
            data = lines(2 * room)[:3000 + room]
            for name, part in [("first", data[:3000]), ("rest", data[3000:])]:
                with open(name, "wb") as file:
                    file.write(part)
            for args in both_modes("read go; cat first rest", "--name", "full"):
                process = self.start(*args)
                fcntl.fcntl(process.stdout, fcntl.F_SETPIPE_SZ, room)
                process.stdin.write(b"\n")
                time.sleep(0.7)
                self.expect(process.stdout, data[:3000])
                self.expect_exit(process, 0)
                self.assertTrue(process.stdout.read() == data[3000:])

    def test_the_caller_waits_for_the_end_of_one_output_while_the_other_is_full(self):
        for script, closed, full in [("exec head -c 100000 /dev/zero 2>&-", "stderr", "stdout"),
                                     ("exec head -c 100000 /dev/zero >&2", "stdout", "stderr")]:
            for args in both_modes(script):
                process = self.start(*args)
                self.expect_end(getattr(process, closed))
                self.expect(getattr(process, full), bytes(100000))
                self.expect_exit(process, 0)

    def test_a_slow_reader_gets_the_last_output(self):
        for args in both_modes("head -c 150000 /dev/zero"):
            process = self.start(*args)
            time.sleep(2.5)
            self.expect(process.stdout, bytes(150000))
            self.expect_exit(process, 0)

    def test_a_slow_reader_gets_the_last_output_after_asking_for_a_reload(self):
        script = "trap 'echo reloaded; go=1' HUP; echo up; until [ $go ]; do sleep 0.05; done"
        for args in both_modes(script + "; read a; head -c 100000 /dev/zero"):
            process = self.start(*args)
            self.expect(process.stdout, b"up\n")
            process.send_signal(signal.SIGHUP)
            self.expect(process.stdout, b"reloaded\n")
            process.stdin.write(b"dump\n")
            time.sleep(3.5)
            self.assertEqual(len(process.stdout.read()), 100000)
            self.expect_exit(process, 0)

    def test_a_caller_that_never_reads_can_stop_the_helper(self):
        for args in both_modes("exec yes"):
            process = self.start(*args)
            self.expect(process.stdout, b"y\n")
            time.sleep(0.2)
            process.terminate()
            self.expect_exit(process, -signal.SIGTERM)

    def test_a_caller_stops_a_helper_that_never_reads(self):
        with open("in", "wb") as file:
            file.write(lines(MEGABYTE))
        for args in both_modes("echo up; exec sleep 100"):
            with open("in") as source:
                process = self.start(*args, stdin=source)
            self.expect(process.stdout, b"up\n")
            self.expect_quiet(process.stderr, 1)
            process.terminate()
            self.expect_exit(process, -signal.SIGTERM)

    def test_a_signal_gets_through_a_flood(self):
        # Slow enough to keep the recording small, but never waiting for a reader.
        for args in both_modes("echo up >&2; while :; do echo y; done"):
            process = self.start(*args, stdout=subprocess.DEVNULL)
            self.expect(process.stderr, b"up\n")
            process.terminate()
            self.expect_exit(process, -signal.SIGTERM)

    def test_endless_input(self):
        for args in both_modes("sleep 0.2; head -n 1"):
            with subprocess.Popen(["yes"], stdout=subprocess.PIPE) as source:
                process = self.start(*args, stdin=source.stdout)
                source.stdout.close()
                self.expect(process.stdout, b"y\n")
                self.expect_exit(process, 0)

    def test_endless_output(self):
        for args in both_modes("exec yes"):
            process = self.start(*args)
            self.expect(process.stdout, b"y\n")
            process.stdout.close()
            self.expect_exit(process, -signal.SIGPIPE)

    def test_a_daemon_that_keeps_the_output_open(self):
        record, replay = both_modes("(sleep 0.2; echo late; exec sleep 100) & echo $! > pid")
        process = self.start(*record)
        self.expect(process.stdout, b"late\n")
        with open("pid") as file:
            self.addCleanup(os.kill, int(file.read()), signal.SIGKILL)
        self.expect_exit(process, 0)
        self.assertEqual(self.call(*replay), (0, b"late\n", b""))

    def test_the_caller_waits_for_the_exit_while_a_leftover_process_writes(self):
        for args in both_modes("head -c 100000 /dev/zero & exit 3"):
            process = self.start(*args)
            self.expect_exit(process, 3)
            self.expect(process.stdout, bytes(100000))

    def test_many_signals(self):
        self.write_recording("a", *['stdout "."', "caller sends SIGUSR1"] * 6000, "exit 0")
        process, deadline = self.start("replay", "tapes", "h"), time.monotonic() + PATIENCE
        for _ in range(6000):
            self.expect(process.stdout, b".")
            process.send_signal(signal.SIGUSR1)
            self.assertLess(time.monotonic(), deadline)
        self.expect_exit(process, 0)

    def test_many_short_turns(self):
        for args in both_modes("exec cat"):
            process = self.start(*args)
            for number in range(5000):
                process.stdin.write(b"%d\n" % number)
                self.expect(process.stdout, b"%d\n" % number)
            process.stdin.close()
            self.expect_exit(process, 0)


def write_all(stream, data):
    while data:
        data = data[stream.write(data):]
    stream.close()


unittest.main()
