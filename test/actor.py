"""One side of a drawn conversation. drawn.py acts the caller, and runs this file as the helper."""
import json
import os
import select
import signal
import sys
import time
import zlib

STDIN, STDOUT, STDERR = 0, 1, 2
CUES = [signal.SIGUSR1, signal.SIGUSR2]


def content(stream, start, size):
    """Each stream is a count, so a byte that's lost, repeated or misplaced shows."""
    numbers = range(start // 16, (start + size) // 16 + 1)
    return b"".join(b"%d %013d\n" % (stream, number) for number in numbers)[start % 16:][:size]


class Actor:
    """Has a method for each thing that a side can do, and notes all that it sees."""

    def __init__(self, fds):
        self.fds, self.sent, self.seen = fds, [0, 0, 0], []

    def act(self, script):
        for name, *args in script:
            getattr(self, name)(*args)

    def next_bytes(self, stream, size):
        self.sent[stream] += size
        return content(stream, self.sent[stream] - size, size)

    def write(self, stream, size, times=1):
        try:
            for _ in range(times):
                data = self.next_bytes(stream, size)
                while data:
                    data = data[os.write(self.fds[stream], data):]
        except BrokenPipeError:
            self.seen.append(["broken", stream])

    def read(self, stream, size):
        """Stops short at the stream's end."""
        data = bytearray()
        while len(data) < size and (more := os.read(self.fds[stream], size - len(data))):
            data += more
        self.seen.append(["read", stream, len(data), zlib.crc32(data)])

    def exchange(self, sizes):
        """Writes the input and reads both outputs at once, as a careful caller does."""
        unsent, data = self.next_bytes(STDIN, sizes[STDIN]), {STDOUT: b"", STDERR: b""}
        while (wanted := [one for one in data if len(data[one]) < sizes[one]]) or unsent:
            readable, writable, _ = select.select(
                [self.fds[one] for one in wanted], [self.fds[STDIN]] if unsent else [], [])
            if writable:
                unsent = unsent[os.write(self.fds[STDIN], unsent[:select.PIPE_BUF]):]
            for one in wanted:
                if self.fds[one] in readable:
                    more = os.read(self.fds[one], sizes[one] - len(data[one]))
                    if not more:
                        raise EOFError(one)
                    data[one] += more
        self.seen.append(["exchanged", *map(zlib.crc32, data.values())])

    def close(self, stream):
        os.close(self.fds.pop(stream))

    def pause(self, seconds):
        time.sleep(seconds)


class Helper(Actor):
    def await_signal(self):
        self.seen.append(["signal", int(signal.sigwait(CUES))])

    def await_hang_up(self, stream):
        poll = select.poll()
        poll.register(self.fds[stream], select.POLLERR)
        poll.poll()

    def write_to(self, fd):
        """With 2>&1, either descriptor will do for the output."""
        self.fds[STDOUT] = fd

    def save(self):
        with open(sys.argv[2], "w") as file:
            json.dump(self.seen, file)

    def exit(self, status):
        if status >= 0:
            os._exit(status)
        os.kill(os.getpid(), -status)


if __name__ == "__main__":
    signal.pthread_sigmask(signal.SIG_BLOCK, CUES)
    with open(sys.argv[1]) as source:
        lines = json.load(source)
    Helper({STDIN: 0, STDOUT: 1, STDERR: 2}).act(lines)
