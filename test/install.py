#!/usr/bin/env python3
"""Puts the stand-in in a helper's place, as README.md describes."""
import os
import subprocess
import unittest

from harness import DIVERGED, PATIENCE, Case


class Install(Case):
    def setUp(self):
        super().setUp()
        os.mkdir("bin")
        self.real = os.path.abspath("it's real")
        with open(self.real, "w") as file:
            file.write('#!/bin/sh\necho "$1 $(cat)"; exit 9\n')
        os.chmod(self.real, 0o755)

    def greet(self, *args, **variables):
        path = os.path.abspath("bin") + ":" + os.environ["PATH"]
        done = subprocess.run(["greet", *args], input=b"ann", capture_output=True, cwd="/",
                              env={"PATH": path, **variables}, timeout=PATIENCE)
        return done.returncode, done.stdout

    def test_record_once_and_then_do_without_the_helper(self):
        self.assertEqual(self.call("install", "bin/greet", "my tapes", self.real), (0, b"", b""))
        self.assertEqual(self.greet("on 2027-01-06"), (DIVERGED, b""))
        self.assertEqual(
            self.greet("on 2027-01-06", STANDIN_MODE="record", STANDIN_OPTIONS="--vary date"),
            (9, b"on 2027-01-06 ann\n"))
        os.remove(self.real)
        self.assertEqual(self.greet("on 2028-02-29"), (9, b"on 2028-02-29 ann\n"))

    def test_it_neither_replaces_a_file_nor_runs_itself(self):
        self.assertEqual(self.call("install", self.real, "tapes", "/bin/cat")[0], DIVERGED)
        with open(self.real) as file:
            self.assertIn("exit 9", file.read())
        self.assertEqual(self.call("install", "bin/a", "tapes", os.path.abspath("bin/a"))[0], DIVERGED)
        self.assertEqual(self.call("install", "bin/a", "tapes", "a")[0], 2)
        self.assertEqual(os.listdir("bin"), [])


unittest.main()
