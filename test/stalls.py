#!/usr/bin/env python3
"""Leaves the built program's output unread, in a real pipe, socket and terminal."""
import concurrent.futures
import contextlib
import os
import signal
import socket
import time

from program import probe_command, reflector, running


def journal_after_stall(port, options, channel, seconds):
    """Returns each line's words, and the time when reading began, in microseconds."""
    reader, writer = channel()
    with running(probe_command(port, *options), writer) as run:
        os.close(writer)
        time.sleep(seconds)
        resumed, output = time.time() * 1e6, bytearray()
        with contextlib.suppress(OSError):  # A terminal ends with an error.
            while chunk := os.read(reader, 65536):
                output += chunk
        assert run.wait(10) == 0
    return [line.split() for line in output.decode().splitlines()], resumed


def socket_pair():
    return [end.detach() for end in socket.socketpair()]


def numbers_sent(lines):
    return [int(words[2]) for words in lines if words[0] == "probe"]


def check_unread_output(port, channel):
    """The whole run happens before any of it is read."""
    lines, resumed = journal_after_stall(port, ["--count=1000", "--interval=3ms", "--wait=0s"], channel, 10)
    assert numbers_sent(lines) == list(range(1, 1001)), channel
    assert {int(words[4][8:16], 16) for words in lines if words[0] == "reply"} == {*range(1001), 1064}, channel
    assert all(int(words[1]) < resumed for words in lines), channel


def check_limit(port):
    """The probes pause beyond 100,000 lines, besides those that the pipe holds, and none is lost."""
    lines, resumed = journal_after_stall(port, ["--count=120000", "--interval=0s", "--wait=0s"], os.pipe, 10)
    assert numbers_sent(lines) == list(range(1, 120_001))
    assert 100_000 < sum(int(words[1]) < resumed for words in lines) < 110_000


def check_closed_pipe(port):
    with running(probe_command(port, "--count=1000000", "--interval=1ms")) as run:
        time.sleep(2)  # The pipe fills.
        run.stdout.close()
        assert run.wait(10) == -signal.SIGPIPE


with reflector() as (_, port):
    with concurrent.futures.ThreadPoolExecutor() as pool:
        list(pool.map(lambda channel: check_unread_output(port, channel), [os.pipe, socket_pair, os.openpty]))
    check_limit(port)
    check_closed_pipe(port)
