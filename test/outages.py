#!/usr/bin/env python3
"""Compares the built program's totals and outages with a slow model, and tries a million probes."""
import random

from journals import Reply, probe_line, random_events, reply_line, when
from model import expected_outages, losses_among, settled_by_counts, verdicts_by_maps
from program import output_of


def reported_losses(journal, options=()):
    return [int(line.split()[-2]) for line in output_of(["report", *options], journal)[2:5]]


def check_against_the_model():
    mixed_gaps = 0
    for seed in range(200):
        rng = random.Random(seed)
        events, first = random_events(rng), rng.choice([0, 2**31 - 300, 2**32 - 300])
        journal = "".join(each.line(first) if isinstance(each, Reply) else probe_line(*each, first) for each in events)
        verdicts, epochs = verdicts_by_maps(events)
        gaps = list(settled_by_counts(events, verdicts, epochs))
        mixed_gaps += sum(0 < arrived < len(hidden) for hidden, arrived in gaps)
        if set(verdicts.values()) != {"refused"}:
            assert reported_losses(journal) == losses_among(verdicts, verdicts, gaps), seed
        assert output_of(["outages", "--min", "0s"], journal) == expected_outages(verdicts, gaps), seed
    assert mixed_gaps >= 20, mixed_gaps


def million_probes():
    """Of each 1,000 probes, 101 to 600 are lost on the way out."""
    yield reply_line(0, 1, 0, 1, 0, 1)
    serial, bits = 0, 1
    for place in range(1, 1_000_001):
        yield probe_line("probe", place)
        bits = (bits << 1) % 2**256
        if not 101 <= place % 1000 <= 600:
            serial, bits = serial + 1, bits | 1
            yield reply_line(place, 1, serial, serial + 1, place, bits)


def check_a_million_probes():
    journal = "".join(million_probes())
    assert reported_losses(journal) == [500_000, 0, 0]
    assert reported_losses(journal, ["--from", when(4_000), "--until", when(19_984_000)]) == [499_500, 0, 0]
    listed = output_of(["outages"], journal)
    assert all(row.endswith(" 10.000 500 500 0 0") for row in listed[1:-1])
    assert listed[-1] == "Outages: 1000, for 10000.000 of 19999.980 seconds."


def check_forged_maps():
    """Maps that swing across the whole run don't make every pair of replies walk it."""
    lines = [reply_line(0, 1, 0, 1, 0, 1)] + [probe_line("probe", n) for n in range(1, 200_001)]
    lines += [reply_line(0, 1, n, 1 + n % 2, 200_256 * (n % 2), 1) for n in range(1, 200_001)]
    assert reported_losses("".join(lines)) == [200_000, 0, 0]


check_against_the_model()
check_a_million_probes()
check_forged_maps()
