"""Makes up journals, for the scripts beside this file. The probes leave 20 ms apart."""
import datetime
import struct

START = datetime.datetime(2027, 1, 6, 9, tzinfo=datetime.timezone.utc)
START_MICROS = int(START.timestamp()) * 1_000_000


def when(ms):
    return f"{START + datetime.timedelta(milliseconds=ms):%Y-%m-%d %H:%M:%S.%f}"[:-3]


def probe_line(kind, place, first=0, shift_micros=0, size=96):
    at = START_MICROS + 20_000 * (place - 1) + shift_micros
    return f"{kind} {at} {(first + place) % 2**32} {size} {size}\n"


def reply_line(place, epoch, serial, received, newest, bits, first=0):
    number, newest = (first + place) % 2**32, (first + newest) % 2**32
    fields = (b"NPA1", number, 7, 0, 0, 96, 0, 0, 0, epoch, serial, received, newest)
    return f"reply 0 96 0 {struct.pack('>4sIQqqHHHHQQII', *fields).hex()}{bits:064x}\n"


class Reply:
    """Probes go by their places in the run, so the model has no wrap to get wrong."""

    def __init__(self, place, epoch, serial, counted):
        self.place, self.epoch, self.serial = place, epoch, serial
        self.received, self.newest = len(counted), max(counted)
        self.marks = {each for each in counted if each > self.newest - 256}

    def line(self, first):
        bits = sum(1 << (self.newest - each) for each in self.marks)
        return reply_line(self.place, self.epoch, self.serial, self.received, self.newest, bits, first)


def random_events(rng):
    """Returns a journal, as a Reply or a (kind, place) for each line."""
    counted, epoch, serial = set(), 0, 0

    def arrive(place):
        nonlocal serial
        if counted and max(counted) - place >= 64:
            return []
        counted.add(place)
        serial += 1
        return [Reply(place, epoch, serial, counted)]

    events, sent, replies, place = arrive(0), [], [], 0
    for _ in range(rng.randint(1, 8)):
        out, back, refused = (rng.choice(odds) for odds in ([0, 0.1, 1], [0, 0.1, 1], [0] * 4 + [0.1, 1]))
        for _ in range(rng.choice([1, 5, 63, 192, 256, 400])):
            place += 1
            # src/counts.tests has the exception for a new epoch among the first 64 probes.
            if place > 64 and rng.random() < 0.0005:
                counted, epoch, serial = set(), rng.getrandbits(64), 0
            kind = "unsent" if rng.random() < refused else "probe"
            events += [(kind, place)] * (place == 1 or rng.random() > 0.0003)
            sent += [place] * (kind == "probe")
            copies = sent[-1:] * (kind == "probe") + rng.choices(sent[-80:] or [0], k=rng.random() < 0.1)
            for reply in [each for copy in copies if rng.random() >= out for each in arrive(copy)]:
                replies.append(reply)
                if rng.random() >= back:
                    events.append(rng.choice([reply] * 9 + [rng.choice(replies[-300:])]))
    return events + arrive(place + 64) * rng.randint(0, 2)
