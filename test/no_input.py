#!/usr/bin/env python3
"""Calls that are recorded with --no-input, which leave the caller's input for whoever reads next."""
import glob
import os
import subprocess
import unittest

from harness import DIVERGED, PATIENCE, PIPE, PROGRAM, Case, both_modes

MODES = ["record --no-input", "replay"]


class Examples(Case):
    def shell(self, script):
        done = subprocess.run(["sh", "-c", script, PROGRAM], capture_output=True, timeout=PATIENCE)
        return done.returncode, done.stdout

    def test_a_loop_gets_each_of_its_lines(self):
        for mode in MODES:
            loop = rf"""printf 'a\nb\nc\n' | while read x; do "$0" {mode} tapes echo got $x; done"""
            self.assertEqual(self.shell(loop), (0, b"got a\ngot b\ngot c\n"))

    def test_a_loop_through_an_installed_script(self):
        self.assertEqual(self.call("install", "say", "tapes", "/bin/echo"), (0, b"", b""))
        for variables in ["STANDIN_MODE=record STANDIN_OPTIONS=--no-input", ""]:
            loop = rf"printf 'a\nb\nc\n' | while read x; do {variables} ./say got $x; done"
            self.assertEqual(self.shell(loop), (0, b"got a\ngot b\ngot c\n"))

    def test_the_next_reader_of_an_open_pipe_gets_its_line(self):
        for mode in MODES:
            script = f'"$0" {mode} tapes echo version; read x; echo $x'
            process = self.start(wrapper=["sh", "-c", script])
            process.stdin.write(b"line\n")
            self.expect(process.stdout, b"version\nline\n")
            self.expect_exit(process, 0)

    def test_the_helper_gets_an_empty_input(self):
        record, replay = both_modes("cat; echo done", "--no-input")
        self.assertEqual(self.call(*record, input=b"not for the helper\n"), (0, b"done\n", b""))
        self.assertEqual(self.call(*replay, input=b"something else\n"), (0, b"done\n", b""))
        [path] = glob.glob("tapes/*.rec")
        with open(path) as file:
            self.assertEqual(file.read().splitlines()[3:], [
                'arg    "cat; echo done"', "no input", "", r'stdout "done\n"', "exit 0"])

    def test_a_caller_with_a_terminal_gets_pipes_and_is_not_waited_for(self):
        for args in both_modes("cat; test -p /dev/stdout -a -p /dev/stderr && echo piped", "--no-input"):
            master, slave = os.openpty()
            with open(master, "rb", buffering=0) as terminal, open(slave, "rb"):
                self.expect_exit(self.start(*args, stdin=slave, stdout=slave, stderr=PIPE), 0)
                self.expect(terminal, b"piped\r\n")

    def test_it_does_not_go_with_pty(self):
        status, _, errors = self.call("record", "--no-input", "--pty", "tapes", "true")
        self.assertEqual((status, os.listdir()), (2, []))
        self.assertIn(b"--no-input or --pty", errors)

    def test_recordings_with_and_without_input_are_not_guessed_between(self):
        self.write_recording("deaf", "no input", r'stdout "one\n"', "exit 0")
        self.write_recording("reads", r'stdin "a\n"', r'stdout "two\n"', "exit 0")
        self.assertEqual(self.call("replay", "tapes", "h", input=b"a\n"), (DIVERGED, b"", (
            b"standin: the recordings of this call disagree about whether it has input\n"
            b"  with `no input`: deaf.rec\n"
            b"  without it:      reads.rec\n")))


unittest.main()
