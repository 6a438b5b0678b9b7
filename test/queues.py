#!/usr/bin/env python3
"""Gives the built program a send queue that has no room for large packets, which loopback's always has."""
import ctypes
import errno
import os
import platform
import struct
import subprocess

from program import output_of, probe_command, reflector

SENDTO = {("Linux", "x86_64"): 44, ("Linux", "aarch64"): 206}.get((platform.system(), platform.machine()))


def fail_large_sends(error):
    """Has a seccomp filter give `error` for each of this process's sends of 1,400 bytes."""
    load, skip_unless_equal, answer = 0x20, 0x15, 0x06
    steps = [
        (load, 0, 0, 0),  # the call's number
        (skip_unless_equal, 0, 3, SENDTO),
        (load, 0, 0, 32),  # its third argument
        (skip_unless_equal, 0, 1, 1400),
        (answer, 0, 0, 0x0005_0000 | error),
        (answer, 0, 0, 0x7FFF_0000),  # allowed
    ]
    code = ctypes.create_string_buffer(b"".join(struct.pack("HBBI", *step) for step in steps))
    prctl, no_new_privileges, set_seccomp, by_filter = ctypes.CDLL(None).prctl, 38, 22, 2
    assert prctl(no_new_privileges, 1, 0, 0, 0) == 0
    assert prctl(set_seccomp, by_filter, struct.pack("HP", len(steps), ctypes.addressof(code))) == 0


def report_on(port, options, prepare=None):
    command = probe_command(port, "--wait=0s", *options)
    return output_of(["report"], subprocess.check_output(command, text=True, timeout=60, preexec_fn=prepare))


def check_reflector(error):
    """The probes come faster than a reflector could read them if each reply waited a millisecond."""
    with reflector(lambda: fail_large_sends(error)) as (_, port):
        report = report_on(port, ["--count=6000", "--interval=500us", "--size=1400"])
    assert report[3] == "lost on the way back 6000 100.00%", report


def check_caller(error):
    with reflector() as (_, port):
        report = report_on(port, ["--count=100", "--size=96", "--size=1400"], lambda: fail_large_sends(error))
    assert report[1] == "answered 50 100.00%" and report[5] == "Refused by this machine 50", report


if SENDTO is None:
    with open(os.environ["SKIP_FILE"], "w") as reason:
        reason.write("it needs Linux's seccomp")
else:
    for each in (errno.ENOBUFS, errno.EAGAIN):
        check_reflector(each)
        check_caller(each)
