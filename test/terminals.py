#!/usr/bin/env python3
"""Records and replays helpers that run on a pseudo-terminal."""
import signal
import unittest

from harness import Case, both_modes


class PipedCaller(Case):
    def test_the_helper_gets_a_terminal(self):
        script = 'test -t 0 -a -t 1 -a -t 2 && printf "name? "; read a; echo "hi $a" >&2; exit 5'
        for args in both_modes(script, "--pty"):
            process = self.start(*args)
            self.expect(process.stdout, b"name? ")
            process.stdin.write(b"ann\n")
            self.expect(process.stdout, b"ann\r\nhi ann\r\n")
            self.expect_exit(process, 5)

    def test_the_end_of_input_lasts(self):
        for args in both_modes("wc -c; wc -c", "--pty"):
            self.assertEqual(self.call(*args, input=b"a\nb"), (0, b"a\r\nb3\r\n0\r\n", b""))

    def test_both_sides_flood(self):
        data = b"".join(b"%063d\n" % number for number in range(30000))
        for args in both_modes("stty -echo -opost; echo up; cat", "--pty"):
            process = self.start(*args)
            self.expect(process.stdout, b"up\n")
            self.assertTrue(process.communicate(data, timeout=60) == (data, b""))
            self.expect_exit(process, 0)

    def test_closing_the_output_hangs_up(self):
        for args in both_modes("echo up; exec sleep 100", "--pty"):
            process = self.start(*args)
            self.expect(process.stdout, b"up\r\n")
            process.stdout.close()
            self.expect_exit(process, -signal.SIGHUP)

    def test_a_helper_outlives_its_closed_terminal(self):
        for args in both_modes("exec <&- >&- 2>&-; sleep 0.3; exit 6", "--pty"):
            self.assertEqual(self.call(*args), (6, b"", b""))


unittest.main()
