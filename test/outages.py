#!/usr/bin/env python3
"""Compares the built program's totals and outages with a slow model, and tries a million probes."""
import datetime
import itertools
import os
import random
import struct
import subprocess

PROGRAM = os.environ["PROGRAM"]
START = datetime.datetime(2027, 1, 6, 9, tzinfo=datetime.timezone.utc)
START_MICROS = int(START.timestamp()) * 1_000_000


def run(command, lines):
    output = subprocess.check_output([PROGRAM, *command], input="".join(lines), text=True, timeout=120)
    return [" ".join(line.split()) for line in output.splitlines()]


def totals_of(lines, options=()):
    return [int(line.split()[-2]) for line in run(["report", *options], lines)[2:5]]


def when(ms):
    return f"{START + datetime.timedelta(milliseconds=ms):%Y-%m-%d %H:%M:%S.%f}"[:-3]


def probe_line(kind, place, first=0, shift_micros=0, size=96):
    at = START_MICROS + 20_000 * (place - 1) + shift_micros
    return f"{kind} {at} {(first + place) % 2**32} {size} {size}\n"


def reply_line(place, epoch, serial, received, newest, bits, first=0):
    number, newest = (first + place) % 2**32, (first + newest) % 2**32
    fields = (b"NPA1", number, 7, 0, 0, 96, 0, 0, 0, epoch, serial, received, newest)
    return f"reply 0 96 0 {struct.pack('>4sIQqqHHHHQQII', *fields).hex()}{bits:064x}\n"


class Reply:
    """Probes go by their places in the run, so the model has no wrap to get wrong."""

    def __init__(self, place, epoch, serial, counted):
        self.place, self.epoch, self.serial = place, epoch, serial
        self.received, self.newest = len(counted), max(counted)
        self.marks = {each for each in counted if each > self.newest - 256}

    def line(self, first):
        bits = sum(1 << (self.newest - each) for each in self.marks)
        return reply_line(self.place, self.epoch, self.serial, self.received, self.newest, bits, first)


def random_events(rng):
    """Returns a journal, as a Reply or a (kind, place) for each line."""
    counted, epoch, serial = set(), 0, 0

    def arrive(place):
        nonlocal serial
        if counted and max(counted) - place >= 64:
            return []
        counted.add(place)
        serial += 1
        return [Reply(place, epoch, serial, counted)]

    events, sent, replies, place = arrive(0), [], [], 0
    for _ in range(rng.randint(1, 8)):
        out, back, refused = (rng.choice(odds) for odds in ([0, 0.1, 1], [0, 0.1, 1], [0] * 4 + [0.1, 1]))
        for _ in range(rng.choice([1, 5, 63, 192, 256, 400])):
            place += 1
            # src/counts.tests has the exception for a new epoch among the first 64 probes.
            if place > 64 and rng.random() < 0.0005:
                counted, epoch, serial = set(), rng.getrandbits(64), 0
            kind = "unsent" if rng.random() < refused else "probe"
            events += [(kind, place)] * (place == 1 or rng.random() > 0.0003)
            sent += [place] * (kind == "probe")
            copies = sent[-1:] * (kind == "probe") + rng.choices(sent[-80:] or [0], k=rng.random() < 0.1)
            for reply in [each for copy in copies if rng.random() >= out for each in arrive(copy)]:
                replies.append(reply)
                if rng.random() >= back:
                    events.append(rng.choice([reply] * 9 + [rng.choice(replies[-300:])]))
    return events + arrive(place + 64) * rng.randint(0, 2)


def verdicts_by_maps(events):
    """Returns each probe's verdict, and the epoch that was last heard before it left."""
    replies = [each for each in events if isinstance(each, Reply)]
    verdicts, epochs, heard = {}, {}, 0
    for event in events:
        if isinstance(event, Reply):
            heard += 1
            continue
        kind, place = event
        epochs[place], later = replies[heard - 1].epoch, replies[heard:]
        if kind == "unsent":
            verdicts[place] = "refused"
        elif any(each.place == place for each in replies):
            verdicts[place] = "answered"
        elif any(place in each.marks for each in later):
            verdicts[place] = "back"
        elif any(64 <= each.newest - place < 256 and each.epoch == epochs[place] for each in later):
            verdicts[place] = "out"
        else:
            verdicts[place] = "unproved"
    return verdicts, epochs


def settled_by_counts(events, verdicts, epochs):
    """Yields each settled set of hidden probes, and how many of them arrived."""
    replies = [each for each in events if isinstance(each, Reply)]
    for epoch in {each.epoch for each in replies}:
        ordered = sorted((each for each in replies if each.epoch == epoch), key=lambda each: each.serial)
        for a, b in zip(ordered, ordered[1:]):
            numbers = range(a.newest - 63, b.newest - 255)
            hidden = {n for n in numbers if verdicts.get(n, "refused") != "refused" and n not in a.marks}
            arrived = b.received - a.received - len(b.marks - a.marks)
            if (
                0 <= arrived <= len(hidden)
                and all(n in verdicts for n in numbers if n > a.newest)
                and all(verdicts[n] == "unproved" and epochs[n] == epoch for n in hidden)
                and hidden
            ):
                yield hidden, arrived


def losses_among(places, verdicts, gaps):
    out, back, unproved = (sum(verdicts[n] == each for n in places) for each in ("out", "back", "unproved"))
    for hidden, arrived in gaps:
        held = len(hidden.intersection(places))
        more_out, more_back = max(held - arrived, 0), max(held - (len(hidden) - arrived), 0)
        out, back, unproved = out + more_out, back + more_back, unproved - more_out - more_back
    return [out, back, unproved]


def expected_outages(verdicts, gaps):
    places, rows, down = list(verdicts), [], 0
    for is_answered, group in itertools.groupby(places, key=lambda n: verdicts[n] == "answered"):
        if is_answered:
            continue
        group = list(group)
        following = [n for n in places if n > group[-1]]
        ms = 20 * ((following or group[-1:])[0] - group[0])
        losses = losses_among(group, verdicts, gaps)
        cells = [when(20 * (group[0] - 1)), f"{ms / 1000:.3f}", sum(losses), *losses]
        if sum(losses) < len(group):
            cells.append(f"{len(group) - sum(losses)} refused by this machine")
        rows.append(" ".join(map(str, cells + ["unfinished"] * (not following))))
        down += ms
    summary = f"Outages: {len(rows)}, for {down / 1000:.3f} of {(places[-1] - 1) / 50:.3f} seconds."
    return ["Began (UTC) seconds lost way out way back unproved"] * bool(rows) + rows + [summary]


def check_against_the_model():
    mixed_gaps = 0
    for seed in range(200):
        rng = random.Random(seed)
        events, first = random_events(rng), rng.choice([0, 2**31 - 300, 2**32 - 300])
        lines = [each.line(first) if isinstance(each, Reply) else probe_line(*each, first) for each in events]
        verdicts, epochs = verdicts_by_maps(events)
        gaps = list(settled_by_counts(events, verdicts, epochs))
        mixed_gaps += sum(0 < arrived < len(hidden) for hidden, arrived in gaps)
        if set(verdicts.values()) != {"refused"}:
            assert totals_of(lines) == losses_among(verdicts, verdicts, gaps), seed
        assert run(["outages", "--min", "0s"], lines) == expected_outages(verdicts, gaps), seed
    assert mixed_gaps >= 20, mixed_gaps


def million_probes():
    """Of each 1,000 probes, 101 to 600 are lost on the way out."""
    yield reply_line(0, 1, 0, 1, 0, 1)
    serial, bits = 0, 1
    for place in range(1, 1_000_001):
        yield probe_line("probe", place)
        bits = (bits << 1) % 2**256
        if not 101 <= place % 1000 <= 600:
            serial, bits = serial + 1, bits | 1
            yield reply_line(place, 1, serial, serial + 1, place, bits)


def check_a_million_probes():
    lines = list(million_probes())
    assert totals_of(lines) == [500_000, 0, 0]
    assert totals_of(lines, ["--from", when(4_000), "--until", when(19_984_000)]) == [499_500, 0, 0]
    listed = run(["outages"], lines)
    assert all(row.endswith(" 10.000 500 500 0 0") for row in listed[1:-1])
    assert listed[-1] == "Outages: 1000, for 10000.000 of 19999.980 seconds."


def check_forged_maps():
    """Maps that swing across the whole run don't make every pair of replies walk it."""
    lines = [reply_line(0, 1, 0, 1, 0, 1)] + [probe_line("probe", n) for n in range(1, 200_001)]
    lines += [reply_line(0, 1, n, 1 + n % 2, 200_256 * (n % 2), 1) for n in range(1, 200_001)]
    assert totals_of(lines) == [200_000, 0, 0]


if __name__ == "__main__":
    check_against_the_model()
    check_a_million_probes()
    check_forged_maps()
