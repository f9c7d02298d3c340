#!/usr/bin/env python3
"""Records and replays helpers that run on a pseudo-terminal."""
import fcntl
import os
import signal
import struct
import sys
import termios
import unittest

from harness import DIVERGED, PIPE, Case, both_modes

IN_BACKGROUND = [sys.executable, "-c",
                 "import subprocess, sys; sys.exit(subprocess.call(sys.argv[1:], process_group=0))"]


class PipedCaller(Case):
    def test_the_helper_gets_a_terminal(self):
        script = 'test -t 0 -a -t 1 -a -t 2 && printf "name? "; read a; echo "hi $a" >&2; exit 5'
        for args in both_modes(script, "--pty"):
            process = self.start(*args)
            self.expect(process.stdout, b"name? ")
            process.stdin.write(b"ann\n")
            self.expect(process.stdout, b"ann\r\nhi ann\r\n")
            self.expect_exit(process, 5)

    def test_the_end_of_input_lasts(self):
        for args in both_modes("wc -c; wc -c", "--pty"):
            self.assertEqual(self.call(*args, input=b"a\nb"), (0, b"a\r\nb3\r\n0\r\n", b""))

    def test_both_sides_flood(self):
        data = b"".join(b"%063d\n" % number for number in range(30000))
        for args in both_modes("stty -echo -opost; echo up; cat", "--pty"):
            process = self.start(*args)
            self.expect(process.stdout, b"up\n")
            self.assertTrue(process.communicate(data, timeout=60) == (data, b""))
            self.expect_exit(process, 0)

    def test_closing_the_output_hangs_up(self):
        for args in both_modes("echo up; exec sleep 100", "--pty"):
            process = self.start(*args)
            self.expect(process.stdout, b"up\r\n")
            process.stdout.close()
            self.expect_exit(process, -signal.SIGHUP)

    def test_a_helper_outlives_its_closed_terminal(self):
        for args in both_modes("exec <&- >&- 2>&-; sleep 0.3; exit 6", "--pty"):
            self.assertEqual(self.call(*args), (6, b"", b""))


class CallerWithTerminal(Case):
    def start_on_terminal(self, args, typed_ahead=b"", **options):
        """Returns the process, and the master side of its controlling terminal."""
        master, slave = os.openpty()
        terminal = self.enterContext(open(master, "r+b", buffering=0))
        resize(terminal, 30, 100)
        if typed_ahead:
            terminal.write(typed_ahead)
            self.assertTrue(terminal.read(100))  # The echo shows that it has arrived.
        self.modes = termios.tcgetattr(terminal)
        process = self.start(
            *args, **{"stdin": slave, "stdout": slave, "stderr": slave, **options},
            start_new_session=True, preexec_fn=lambda: fcntl.ioctl(0, termios.TIOCSCTTY, 0))
        os.close(slave)
        return process, terminal

    def test_echo_and_editing_are_the_helpers_and_the_modes_are_restored(self):
        script = 'stty size; read a; stty -echo; echo "pin?"; read b; echo "$a $b"; kill -KILL $$'
        for args in both_modes(script):
            process, terminal = self.start_on_terminal(args)
            self.expect(terminal, b"30 100\r\n")
            terminal.write(b"ax\x7fb\r")
            self.expect(terminal, b"ax\b \bb\r\npin?\r\n")
            terminal.write(b"12")
            self.expect_quiet(terminal)
            terminal.write(b"\r")
            self.expect(terminal, b"ab 12\r\n")
            self.expect_exit(process, -signal.SIGKILL)
            self.assertEqual(termios.tcgetattr(terminal), self.modes)

    def test_control_c(self):
        for args in both_modes("echo up; exec cat"):
            process, terminal = self.start_on_terminal(args)
            self.expect(terminal, b"up\r\n")
            terminal.write(b"\x03")
            self.expect_exit(process, -signal.SIGINT)

    def test_a_resize_reaches_the_helper(self):
        record, _ = both_modes('trap "stty size; exit" WINCH; echo up; while :; do sleep 0.05; done')
        _, terminal = self.start_on_terminal(record)
        self.expect(terminal, b"up\r\n")
        resize(terminal, 11, 22)
        self.expect(terminal, b"11 22\r\n")

    def test_a_redraw_at_the_same_size_reaches_the_helper(self):
        record, _ = both_modes('trap "stty size; exit" WINCH; echo up; while :; do sleep 0.05; done')
        process, terminal = self.start_on_terminal(record)
        self.expect(terminal, b"up\r\n")
        process.send_signal(signal.SIGWINCH)
        self.expect(terminal, b"30 100\r\n")

    def test_keys_typed_ahead_match_keys_typed_later(self):
        record, replay = both_modes("cat > /dev/null; exit 7")
        process, _ = self.start_on_terminal(record, typed_ahead=b"a\r\x04")
        self.expect_exit(process, 7)
        process, terminal = self.start_on_terminal(replay)
        self.expect_soon(lambda: termios.tcgetattr(terminal) != self.modes)
        terminal.write(b"a\r\x04")
        self.expect_exit(process, 7)

    def test_redirected_errors_stay_apart(self):
        for args in both_modes("echo out; echo err >&2"):
            process, terminal = self.start_on_terminal(args, stderr=PIPE)
            self.expect(terminal, b"out\r\n")
            self.expect(process.stderr, b"err\n")
            self.expect_exit(process, 0)

    def test_a_hangup(self):
        for args in both_modes("echo up; exec sleep 100"):
            process, terminal = self.start_on_terminal(args)
            self.expect(terminal, b"up\r\n")
            terminal.close()
            self.expect_exit(process, -signal.SIGHUP)

    def test_a_divergence_is_readable_and_restores_the_modes(self):
        self.write_recording("a", "via terminal", 'stdout ">"', 'stdin "y"', "exit 0")
        process, terminal = self.start_on_terminal(["replay", "tapes", "h"])
        self.expect(terminal, b">")
        terminal.write(b"n")
        self.expect(terminal, b"standin: the conversation diverged before any input\r\n")
        self.expect_exit(process, DIVERGED)
        self.assertEqual(termios.tcgetattr(terminal), self.modes)

    def test_a_background_job_leaves_the_terminal_alone(self):
        # As under `timeout` or `&`, where reading the terminal would stop the program.
        for args in both_modes("sleep 0.1; echo done"):
            process, terminal = self.start_on_terminal(args, b"for the shell\n", wrapper=IN_BACKGROUND)
            self.expect(terminal, b"done\r\n")
            self.expect_exit(process, 0)

    def test_pipes_on_request(self):
        for args in both_modes("test -t 1 || echo piped", "--pipes"):
            process, terminal = self.start_on_terminal(args)
            self.expect(terminal, b"piped\r\n")
            self.expect_exit(process, 0)


def resize(terminal, rows, columns):
    fcntl.ioctl(terminal, termios.TIOCSWINSZ, struct.pack("4H", rows, columns, 0, 0))


unittest.main()
