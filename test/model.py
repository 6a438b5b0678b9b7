"""A slow model of README.md's rules for losses and outages, which shares nothing with the program."""
import itertools

from journals import Reply, when


def verdicts_by_maps(events):
    """Returns each probe's verdict, and the epoch that was last heard before it left."""
    replies = [each for each in events if isinstance(each, Reply)]
    verdicts, epochs, heard = {}, {}, 0
    for event in events:
        if isinstance(event, Reply):
            heard += 1
            continue
        kind, place = event
        epochs[place], later = replies[heard - 1].epoch, replies[heard:]
        if kind == "unsent":
            verdicts[place] = "refused"
        elif any(each.place == place for each in replies):
            verdicts[place] = "answered"
        elif any(place in each.marks for each in later):
            verdicts[place] = "back"
        elif any(64 <= each.newest - place < 256 and each.epoch == epochs[place] for each in later):
            verdicts[place] = "out"
        else:
            verdicts[place] = "unproved"
    return verdicts, epochs


def settled_by_counts(events, verdicts, epochs):
    """Yields each settled set of hidden probes, and how many of them arrived."""
    replies = [each for each in events if isinstance(each, Reply)]
    for epoch in {each.epoch for each in replies}:
        ordered = sorted((each for each in replies if each.epoch == epoch), key=lambda each: each.serial)
        for a, b in zip(ordered, ordered[1:]):
            numbers = range(a.newest - 63, b.newest - 255)
            hidden = {n for n in numbers if verdicts.get(n, "refused") != "refused" and n not in a.marks}
            arrived = b.received - a.received - len(b.marks - a.marks)
            if (
                0 <= arrived <= len(hidden)
                and all(n in verdicts for n in numbers if n > a.newest)
                and all(verdicts[n] == "unproved" and epochs[n] == epoch for n in hidden)
                and hidden
            ):
                yield hidden, arrived


def losses_among(places, verdicts, gaps):
    out, back, unproved = (sum(verdicts[n] == each for n in places) for each in ("out", "back", "unproved"))
    for hidden, arrived in gaps:
        held = len(hidden.intersection(places))
        more_out, more_back = max(held - arrived, 0), max(held - (len(hidden) - arrived), 0)
        out, back, unproved = out + more_out, back + more_back, unproved - more_out - more_back
    return [out, back, unproved]


def expected_outages(verdicts, gaps):
    places, rows, down = list(verdicts), [], 0
    for is_answered, group in itertools.groupby(places, key=lambda n: verdicts[n] == "answered"):
        if is_answered:
            continue
        group = list(group)
        following = [n for n in places if n > group[-1]]
        ms = 20 * ((following or group[-1:])[0] - group[0])
        losses = losses_among(group, verdicts, gaps)
        cells = [when(20 * (group[0] - 1)), f"{ms / 1000:.3f}", sum(losses), *losses]
        if sum(losses) < len(group):
            cells.append(f"{len(group) - sum(losses)} refused by this machine")
        rows.append(" ".join(map(str, cells + ["unfinished"] * (not following))))
        down += ms
    summary = f"Outages: {len(rows)}, for {down / 1000:.3f} of {(places[-1] - 1) / 50:.3f} seconds."
    return ["Began (UTC) seconds lost way out way back unproved"] * bool(rows) + rows + [summary]
