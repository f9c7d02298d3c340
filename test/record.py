#!/usr/bin/env python3
"""Records real helpers over pipes. Most tests hold the same conversation again with the replay."""
import contextlib
import glob
import os
import signal
import socket
import subprocess
import sys
import time
import unittest

from harness import DIVERGED, Case, both_modes


class Record(Case):
    def test_a_dialogue(self):
        script = 'printf "> "; read a; echo "got $a"; read b; echo oops >&2; exit 3'
        for args in both_modes(script):
            process = self.start(*args)
            self.expect(process.stdout, b"> ")
            process.stdin.write(b"one\n")
            self.expect(process.stdout, b"got one\n")
            self.expect_quiet(process.stderr)
            process.stdin.close()
            self.expect(process.stderr, b"oops\n")
            self.expect_exit(process, 3)
        self.assertEqual(self.recorded_steps(), [
            'stdout "> "', r'stdin  "one\n"', r'stdout "got one\n"', "caller closes stdin",
            r'stderr "oops\n"', "exit 3"])

    def test_replay_skips_idle_time_and_does_not_run_the_helper(self):
        record, replay = both_modes("touch ran; sleep 3; echo done")
        self.assertEqual(self.call(*record), (0, b"done\n", b""))
        os.remove("ran")
        started = time.monotonic()
        self.assertEqual(self.call(*replay), (0, b"done\n", b""))
        self.assertLess(time.monotonic() - started, 2.5)
        self.assertFalse(os.path.exists("ran"))

    def test_any_bytes_in_arguments_and_streams(self):
        words, data = [b"", b"--help", b"--", b'\xff "\n'], bytes(range(256))
        for args in both_modes('printf "%s|" "$0" "$@"; cat'):
            self.assertEqual(self.call(*args, *words, input=data),
                             (0, b"|".join(words) + b"|" + data, b""))

    def test_details_that_vary(self):
        record, replay = both_modes('read id; echo "$id done on $0"', "--vary=date", "--vary=uuid")
        self.call(*record, "2027-01-06", input=b"123e4567-e89b-12d3-a456-426614174000\n")
        new_id = b"00000000-1111-2222-3333-abcdefabcdef"
        self.assertEqual(self.call(*replay, "2031-12-25", input=new_id + b"\n"),
                         (0, new_id + b" done on 2031-12-25\n", b""))
        self.assertEqual(self.call(*replay, "today", input=new_id + b"\n")[0], DIVERGED)

    def test_a_uuid_from_the_helper_has_to_come_back(self):
        token, other = b"123e4567-e89b-12d3-a456-426614174000\n", b"00000000-1111-2222-3333-abcdefabcdef\n"
        record, replay = both_modes('cat token; read id; grep -q $id token && echo ok', "--vary=uuid")
        with open("token", "wb") as file:
            file.write(token)
        for args, sent, status, reply in [
                (record, token, 0, b"ok\n"), (replay, token, 0, b"ok\n"), (replay, other, DIVERGED, b"")]:
            process = self.start(*args)
            self.expect(process.stdout, token)
            process.stdin.write(sent)
            self.expect_exit(process, status)
            self.assertEqual(process.stdout.read(), reply)

    def test_a_fatal_signal(self):
        for name in ["SEGV", "KILL", "PIPE"]:
            for args in both_modes(f"ulimit -c 0; echo x; kill -{name} $$"):
                self.assertEqual(self.call(*args), (-signal.Signals["SIG" + name], b"x\n", b""))

    def test_a_signal_from_the_caller(self):
        for args in both_modes('trap "echo bye; exit 4" TERM; echo up; while :; do sleep 0.05; done'):
            process = self.start(*args)
            self.expect(process.stdout, b"up\n")
            self.expect_quiet(process.stdout)
            process.terminate()
            self.expect(process.stdout, b"bye\n")
            self.expect_exit(process, 4)

    def test_nothing_that_follows_a_fatal_signal_is_answered(self):
        script = "echo up; read a; echo answered"
        for name, say in [("input", lambda pipe: pipe.write(b"\n")), ("end", lambda pipe: pipe.close())]:
            process = self.start("record", name, "sh", "-c", script)
            self.expect(process.stdout, b"up\n")
            say(process.stdin)
            self.expect_exit(process, 0)
            for mode, status in [(["record", "other"], -signal.SIGTERM), (["replay", name], DIVERGED)]:
                with self.subTest(name, mode=mode[0]):
                    for _ in range(100):
                        with self.start(*mode, "sh", "-c", script) as process:
                            self.expect(process.stdout, b"up\n")
                            process.terminate()
                            with contextlib.suppress(BrokenPipeError):
                                say(process.stdin)
                            self.expect_end(process.stdout)
                            self.expect_exit(process, status)

    def test_a_piped_helper_is_told_to_redraw(self):
        record, _ = both_modes('trap "exit 4" WINCH; echo up; while :; do sleep 0.05; done')
        process = self.start(*record)
        self.expect(process.stdout, b"up\n")
        process.send_signal(signal.SIGWINCH)
        self.expect_exit(process, 4)

    def test_every_signal_that_can_be_passed_on_is(self):
        # NOTES.md says why these aren't.
        left_out = "KILL STOP TSTP TTIN TTOU CHLD PIPE URG XFSZ ABRT TRAP ILL BUS FPE SEGV SYS STKFLT"
        numbers = sorted(signal.valid_signals() - {signal.Signals["SIG" + n] for n in left_out.split()})
        script = ("import os, signal\nall = signal.valid_signals()\n"
                  "signal.pthread_sigmask(signal.SIG_BLOCK, all); os.write(1, b'>')\n"
                  f"for _ in range({len(numbers)}): os.write(1, b'%d,' % signal.sigwait(all))")
        for mode in [["record"], ["replay"], ["record", "--pty"]]:
            process = self.start(*mode, "tapes", sys.executable, "-c", script)
            self.expect(process.stdout, b">")
            for number in numbers:
                process.send_signal(number)
                self.expect(process.stdout, b"%d," % number)
            self.expect_exit(process, 0)

    def test_the_helper_closes_its_streams(self):
        script = 'trap "exit 0" USR1; exec >&-; read a; exec <&- 2>&-; while :; do sleep 0.05; done'
        for args in both_modes(script):
            process = self.start(*args)
            self.expect_end(process.stdout)
            process.stdin.write(b"a\n")
            self.expect_end(process.stderr)
            time.sleep(0.5)
            self.assertRaises(BrokenPipeError, process.stdin.write, b"b\n")
            process.send_signal(signal.SIGUSR1)
            self.expect_exit(process, 0)

    def test_the_helper_closes_a_descriptor_to_say_that_it_is_ready(self):
        ours, theirs = os.pipe()
        script = f"exec {theirs}>&-; read a"
        self.start("record", "tapes", "bash", "-c", script, pass_fds=[theirs])
        os.close(theirs)
        with open(ours, "rb") as ready:
            self.expect_end(ready)

    def test_each_extra_descriptor_is_the_helpers_alone(self):
        script = ("import os, sys\nfor fd in map(int, sys.argv[1:]):\n"
                  "  input(); os.write(fd, b'%d' % os.get_blocking(fd)); os.close(fd)\ninput()")
        for option in ["--pipes", "--pty"]:
            with self.subTest(option):
                pairs = [os.pipe() for _ in range(40)]
                pairs += [[end.detach() for end in socket.socketpair()] for _ in range(40)]
                ours = [self.enterContext(open(fd, "rb")) for fd, _ in pairs]
                theirs = [fd for _, fd in pairs]
                process = self.start("record", option, "tapes", sys.executable, "-c", script,
                                     *map(str, theirs), pass_fds=theirs)
                for fd in theirs:
                    os.close(fd)
                for stream in ours:
                    process.stdin.write(b"\n")
                    self.expect(stream, b"1")
                    self.expect_end(stream)

    def test_the_caller_closes_the_output(self):
        for args in both_modes("echo a; sleep 1; echo b"):
            process = self.start(*args)
            self.expect(process.stdout, b"a\n")
            process.stdout.close()
            self.expect_exit(process, -signal.SIGPIPE)

    def test_a_socket_as_both_input_and_output(self):
        for args in both_modes("cat; sleep 0.1; echo end"):
            ours, theirs = socket.socketpair()
            with ours, theirs:
                process = self.start(*args, stdin=theirs, stdout=theirs)
                ours.sendall(b"a")
                ours.shutdown(socket.SHUT_WR)
                self.expect(ours, b"aend\n")
                self.expect_exit(process, 0)

    def test_merged_outputs_keep_the_helpers_order(self):
        for args in both_modes('echo one; echo oops >&2; printf "> "; read a'):
            process = self.start(*args, stderr=subprocess.STDOUT)
            self.expect(process.stdout, b"one\noops\n> ")
            process.stdin.write(b"\n")
            self.expect_exit(process, 0)

    def test_a_merged_recording_is_not_split_by_guessing(self):
        script = "echo out; echo err >&2"
        record, replay = both_modes(script)
        self.call(*record, stderr=subprocess.STDOUT)
        self.assertEqual(self.call(*replay)[:2], (DIVERGED, b""))
        self.call(*both_modes(script, "--pipes")[0], stderr=subprocess.STDOUT)
        self.assertEqual(self.call(*replay), (0, b"out\n", b"err\n"))

    def test_a_killed_recorder_leaves_the_old_recording(self):
        record, _ = both_modes("cat", "--name", "cat")
        self.call(*record, input=b"old")
        before = self.recorded_steps()
        process = self.start(*record)
        process.stdin.write(b"new")
        self.expect(process.stdout, b"new")
        process.kill()
        self.expect_exit(process, -signal.SIGKILL)
        self.assertEqual((os.listdir("tapes"), self.recorded_steps()), (["cat.rec"], before))

    def test_a_full_disk_is_not_taken_for_the_callers_doing(self):
        record, _ = both_modes("echo hi", "--name", "hi")
        self.call(*record)
        before = self.recorded_steps()
        with open("/dev/full", "wb") as full:
            self.call(*record, stdout=full)
        self.assertEqual(self.recorded_steps(), before)

    def test_nothing_is_saved_if_any_output_could_not_be_written(self):
        open("read_only", "w").close()
        for path, mode in [("/dev/full", "wb"), ("read_only", "rb")]:
            for streams in [["stdout"], ["stderr"], ["stdout", "stderr"]]:
                for script in ["echo a; echo b >&2; exit 3", "seq 99999 >&2; seq 99999"]:
                    with self.subTest(path, streams=streams, script=script), open(path, mode) as file:
                        status = self.call(*both_modes(script)[0], **dict.fromkeys(streams, file))[0]
                        self.assertEqual((status, os.listdir("tapes")), (DIVERGED, []))

    def test_many_at_once_share_a_folder(self):
        for args in both_modes('read a; echo "<$a>"'):
            processes = [self.start(*args) for _ in range(16)]
            for number, process in enumerate(processes):
                process.stdin.write(b"%d\n" % (number % 8))
            for number, process in enumerate(processes):
                self.expect(process.stdout, b"<%d>\n" % (number % 8))
                self.expect_exit(process, 0)
        self.assertEqual(len(glob.glob("tapes/*")), 8)

    def test_failures_of_its_own(self):
        self.assertEqual(self.call("record", "tapes", "./missing")[0], 127)
        self.assertEqual(self.call("record", "tapes", "/dev/null")[0], 126)
        self.assertEqual(self.call("record", "tapes")[0], 2)
        self.assertEqual(os.listdir("tapes"), [])
        status, _, errors = self.call("record", "tapes", "rmdir", "tapes")
        self.assertEqual(status, DIVERGED)
        self.assertIn(b"no such file or folder", errors)


unittest.main()
