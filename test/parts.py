#!/usr/bin/env python3
"""Compares the built program's reports on parts of a run with the slow model, and adds them up."""
import collections
import random
import re

from journals import Reply, probe_line, random_events, when
from model import losses_among, settled_by_counts, verdicts_by_maps
from program import output_of


def counts_in(report):
    """Returns the counts of a report's mishaps and sizes, by table, row and column."""
    counts = collections.Counter()
    for table in "\n".join(report).split("\n\n"):
        title, *rows = table.splitlines()
        for row in rows:
            if found := re.match(r"(on the way \w+|\d+) (\d+) (\d+) (\d+)(.*)", row):
                label, *cells, rest = found.groups()
                for count, column in [*zip(cells, range(3)), *re.findall(r"(\d+) (\w+)", rest)]:
                    counts[title, label, column] = int(count)
    return +counts


def check_parts():
    """Splits each run in three. In half of the runs, the probes' times are far out of order."""
    split_gaps = with_sizes = 0
    for seed in range(200):
        rng = random.Random(seed)
        events, spread = random_events(rng), rng.choice([1, 5_000_000])
        verdicts, epochs = verdicts_by_maps(events)
        gaps = list(settled_by_counts(events, verdicts, epochs))
        shifts = {n: rng.randint(-spread, spread) for n in verdicts}
        # Every reply shows 96 bytes, so the larger probes are damaged and cut short.
        journal = "".join(
            each.line(0) if isinstance(each, Reply) else probe_line(*each, 0, shifts[each[1]], 96 + each[1] % 2)
            for each in events
        )
        cuts = [-10**6, *sorted(rng.sample(range(0, 20 * max(verdicts) + 1, 20), 2)), 10**6]
        reports = []
        for start, end in zip(cuts, cuts[1:]):
            places = [n for n in verdicts if 1000 * start <= 20_000 * (n - 1) + shifts[n] < 1000 * end]
            if not places:
                continue
            report = output_of(["report", "--from", when(start), "--until", when(end)], journal)
            answered, refused = (sum(verdicts[n] == each for n in places) for each in ("answered", "refused"))
            totals = [int(line.split()[-2]) for line in report[1:5]]
            assert report[0] == f"Probes sent {len(places) - refused}", seed
            assert totals == [answered, *losses_among(places, verdicts, gaps)], seed
            assert report[5] == (f"Refused by this machine {refused}" if refused else ""), seed
            split_gaps += any(0 < k < len(hidden) and set() < hidden & set(places) < hidden for hidden, k in gaps)
            reports.append(report)

        # A part that has only one size has no table to add.
        whole = output_of(["report"], journal)
        titles = set(whole).intersection(*reports)
        added, expected = sum(map(counts_in, reports), collections.Counter()), counts_in(whole)
        assert all(added[key] == expected[key] for key in added | expected if key[0] in titles), seed
        with_sizes += any(key[0].startswith("Bytes") and key[0] in titles for key in added)
        assert output_of(["report", "--from", when(cuts[0]), "--until", when(cuts[-1])], journal) == whole, seed
    assert split_gaps >= 20 and with_sizes >= 100, (split_gaps, with_sizes)


check_parts()
