#!/usr/bin/env python3
"""Runs the built program on real sockets, through a faulty relay and at its largest sizes."""
import random
import select
import signal
import socket
import struct
import subprocess
import threading
import time

from program import PROGRAM, output_of, probe_command, reflector

LARGEST = 65507  # the most that UDP carries over IPv4


def connect(port):
    caller = socket.socket(socket.AF_INET, socket.SOCK_DGRAM)
    caller.settimeout(10)
    caller.connect(("127.0.0.1", port))
    return caller


def padding(number, start, size):
    return bytes((number + offset) % 251 for offset in range(start, size))


def probe(number, session, size=96, reply_size=0):
    return struct.pack(">4sIQH", b"NPQ1", number, session, reply_size) + padding(number, 18, size)


def received_count(reply):
    return struct.unpack_from(">I", reply, 56)[0]


def report_through_relay(port, options, outbound, back):
    """Probes through a relay. Each function takes a number and a datagram, and lists what to pass on."""
    front = socket.socket(socket.AF_INET, socket.SOCK_DGRAM)
    front.bind(("127.0.0.1", 0))
    far_end = connect(port)
    done = threading.Event()

    def relay():
        caller = None
        while not done.is_set():
            for source in select.select([front, far_end], [], [], 0.05)[0]:
                datagram, sender = source.recvfrom(65535)
                number = struct.unpack_from(">I", datagram, 4)[0]
                if source is front:
                    caller = sender
                    for each in outbound(number, datagram):
                        far_end.send(each)
                else:
                    for each in back(number, datagram):
                        front.sendto(each, caller)

    thread = threading.Thread(target=relay, daemon=True)
    thread.start()
    command = probe_command(front.getsockname()[1], "--interval", "5ms", *options)
    journal = subprocess.check_output(command, text=True, timeout=60)
    done.set()
    thread.join()
    return "".join(line + "\n" for line in output_of(["report"], journal))


def expect_lines(report, *lines):
    for line in lines:
        assert line in report.splitlines(), f"no {line!r} in\n{report}"


def faults(lost, duplicated, overtaken, damaged):
    held = []

    def carry(number, datagram):
        if number in lost:
            return []
        if number in overtaken:
            held.append(datagram)
            return []
        if number in damaged:
            datagram = datagram[:-1] + bytes([datagram[-1] ^ 1])
        copies = [datagram] * (2 if number in duplicated else 1) + held
        held.clear()
        return copies

    return carry


def check_faults_across_the_wrap(port):
    # The run's numbers are 2^32 - 19 to 30, and it loses its first and last packets.
    top = 1 << 32
    report = report_through_relay(
        port,
        ["--count", "50", "--first", str(top - 20), "--size", "200"],
        faults(lost={top - 19, 0, 30}, duplicated={top - 1}, overtaken={5, 8}, damaged={10, 11, 12}),
        faults(lost={top - 18, 1, 2, 29}, duplicated={14, 15}, overtaken={20}, damaged={22, 23}),
    )
    expect_lines(
        report,
        "answered 43 86.00%",
        "lost on the way out 3 6.00%",
        "lost on the way back 4 8.00%",
        "lost, direction unproved 0 0.00%",
        "on the way out 2 1 3",
        "on the way back 1 2 2",
    )


def check_size_limits(port):
    report = report_through_relay(
        port,
        ["--count", "40", *[f"--size={size}" for size in (1200, 1201, 1472, 1473)]],
        lambda _, datagram: [datagram] if len(datagram) <= 1472 else [],
        lambda _, datagram: [datagram] if len(datagram) <= 1200 else [],
    )
    expect_lines(
        report,
        "The largest to arrive had 1472 bytes, and none of 1473 did.",
        "The largest to arrive had 1200 bytes, and none of 1201 did.",
    )


def check_cut_packets(port):
    options = ["--count", "30", "--size=96", "--size=1200", "--size=1400"]
    cut, whole = (lambda _, datagram: [datagram[:1200]]), (lambda _, datagram: [datagram])
    limit = "1400 0 0 0 10 cut short\nThe largest to arrive had 1200 bytes, and none of 1400 did.\n"
    report = report_through_relay(port, options, cut, whole)
    assert limit + "\nBytes on the way back" in report and report.endswith("1400 0 0 0\n"), report
    report = report_through_relay(port, options, whole, cut)
    assert "1400 10 0 0\n\nBytes on the way back" in report and report.endswith(limit), report


def check_largest_datagram(port):
    caller = connect(port)
    caller.send(probe(9, 1, LARGEST, 65535))
    reply = caller.recv(65535)
    assert struct.unpack_from(">HH", reply, 32) == (LARGEST, 0)
    assert reply[96:] == padding(9, 96, LARGEST)


def check_ipv4_in_ipv6_form(port):
    for option in (["serve", "--listen"], ["probe", "--to"]):
        command = [PROGRAM, *option, f"[::ffff:127.0.0.1]:{port}"]
        run = subprocess.run(command, capture_output=True, timeout=10)
        assert run.returncode == 2 and not run.stdout and b"plain IPv4 address" in run.stderr, run


def check_address_in_use(port):
    run = subprocess.run([PROGRAM, "serve", "--listen", f"127.0.0.1:{port}"], capture_output=True, timeout=10)
    assert run.returncode == 1 and b"the address is already in use" in run.stderr, run


def check_full_disk(port):
    """Every command fails if its output can't be saved, and a run of half an hour does so at once."""
    journal = subprocess.check_output(probe_command(port, "--count=3", "--wait=0s"), timeout=60)
    for command, message in [
        (probe_command(port, "--count", "100000"), b"the journal can't be written"),
        ([PROGRAM, "report"], b"the disk is full"),
        ([PROGRAM, "outages"], b"the disk is full"),
    ]:
        with open("/dev/full", "wb") as full:
            run = subprocess.run(command, input=journal, stdout=full, stderr=subprocess.PIPE, timeout=10)
        assert run.returncode == 1 and message in run.stderr, run


def check_flood(port):
    """More sessions than the reflector keeps, and some junk, don't disturb a caller that's active."""
    regular, flood, rng = connect(port), connect(port), random.Random(1)
    template = probe(0, 0)
    for batch in range(3000):
        for session in range(50 * batch, 50 * batch + 50):
            flood.send(template[:8] + struct.pack(">Q", session) + template[16:])
        flood.send(b"NPQ1"[: batch % 5] + rng.randbytes(batch % 92))
        for _ in range(50):
            assert received_count(flood.recv(65535)) == 1
        regular.send(probe(batch, 0))
        assert received_count(regular.recv(65535)) == batch + 1


def check_pauses(server, port):
    """A busy machine can pause the reflector anywhere, even just before it sends a reply."""
    caller = connect(port)
    burst = [probe(0, session) for session in range(1, 51)]
    for _ in range(1000):
        server.send_signal(signal.SIGSTOP)
        for datagram in burst:
            caller.send(datagram)
        for signal_number, seconds in [(signal.SIGCONT, 0.00005), (signal.SIGSTOP, 0.002), (signal.SIGCONT, 0)]:
            server.send_signal(signal_number)
            time.sleep(seconds)
        for datagram in burst:
            assert caller.recv(65535)[4:16] == datagram[4:16]


with reflector() as (server, port):
    check_faults_across_the_wrap(port)
    check_size_limits(port)
    check_cut_packets(port)
    check_largest_datagram(port)
    check_ipv4_in_ipv6_form(port)
    check_address_in_use(port)
    check_full_disk(port)
    check_flood(port)
    check_pauses(server, port)
