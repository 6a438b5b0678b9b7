# Network Path Reflector

Is a bad connection dropping packets on the way out or on the way back? Run this UDP reflector at
the far end, send it numbered probes, and get loss, reordering, delay and size limits for each
direction.

## Running it
`stet build` writes the program to tmp/main. Start the reflector, with `--listen :8620` to serve
other machines. It keeps nothing on disk, and stops on SIGTERM or Ctrl-C.

    tmp/main serve --listen 127.0.0.1:8620

Save a run of probes, and report on it:

    tmp/main probe --to 127.0.0.1:8620 --count 200 --interval 10ms > run.txt
    tmp/main report run.txt

The report counts the probes that were answered, lost on the way out, lost on the way back, and
lost in a direction that no reply proves. It goes on to reordering, duplicates, damage and delay.

To find a size limit, give several sizes, which are used in turn. `--size OUT:BACK` is the UDP
payload of a probe and of its reply, and `--size N` is both. Include a small one, so that some
replies get through to say what became of the rest.

    tmp/main probe --to 127.0.0.1:8620 --size 96 --size 1400 --size 1472:96 --size 1473:96 | tmp/main report

On Linux, packets are sent with "don't fragment". The exception is a reply to an IPv4 caller from a
reflector that listens on `[::]`, so run a reflector for each family. `tmp/main probe --help` has
the other options. The exit code is 2 for a bad option, and 1 for any other failure. Loss isn't one.

## The protocol
Numbers are big-endian. A datagram has 96 bytes or more, and anything but a probe is ignored. In
the padding, the byte at offset i of the datagram is (the probe's number + i) mod 251.

| Offset | Bytes | In a probe |
|-|-|-|
| 0 | 4 | `NPQ1` |
| 4 | 4 | its number, which wraps around |
| 8 | 8 | a session id, chosen at random for each run |
| 16 | 2 | the size of reply wanted, which is raised to 96 or cut to the probe's size |
| 18 | | padding |

| Offset | Bytes | In a reply |
|-|-|-|
| 0 | 4 | `NPA1` |
| 4 | 12 | the probe's number and session id |
| 16 | 8 | when the probe arrived, in microseconds since 1970 |
| 24 | 8 | when the reply left |
| 32 | 2 | the probe's size |
| 34 | 2 | how many bytes of the probe's padding were wrong |
| 36 | 2 | the offset of the first of those, or 0 |
| 38 | 2 | flags: 1 if the probe was a duplicate |
| 40 | 8 | the epoch, which changes if the reflector forgets the session and counts afresh |
| 48 | 8 | how many replies came before this one in the epoch |
| 56 | 4 | the received count: how many different probes were counted in the epoch |
| 60 | 4 | the newest number seen |
| 64 | 32 | the map, as one 256-bit number, whose bit k is set if (newest - k) was counted |
| 96 | | padding |

A probe that's 64 or more behind the newest is neither counted nor answered, so bits 64 to 255 are
final. An unanswered probe was lost:
- **on the way back** if a later reply has its bit set.
- **on the way out** if a later reply has its bit clear and final, in the same epoch as the last
  reply that was heard before the probe left. That includes a probe that came too late.

So `probe` opens a run with an unmeasured probe, to learn the epoch. It closes with one that's 64
ahead of the last, which makes the rest of the map final.

A journal has one session's events in order, with times in microseconds since 1970. DAMAGED counts
the wrong bytes in the reply's padding, and HEADER is its first 96 bytes in hex.

    probe TIME NUMBER SIZE REPLY_SIZE
    unsent TIME NUMBER SIZE REPLY_SIZE
    reply TIME SIZE DAMAGED HEADER

## What's proved, and what's tested
Proved:
- A reply is never larger than the datagram that was just received, and goes to its sender. There
  are never more replies than datagrams.
- Within an epoch, no number is counted twice, whatever the order of the probes and wherever their
  numbers wrap. A new number is counted unless it's too late.
- The map marks the recent numbers that were counted, and no others. A number whose bit is clear
  and final will never be counted in that epoch.
- A probe never changes another session's count, though it may push one out of a full table.
- A reply's header reads back as it was written, and working out a reply never panics.
- A probe is called lost only if the journal has no reply to it, and a direction is assigned only
  if a later reply in the journal shows it, by the two rules above. That the reflector is honest is
  assumed, since nothing is signed.

Only tested: that probes are answered at all and late ones aren't, that each reply carries its own
session's count, and that every loss that could be assigned is. So are the time stamps, the padding
check, the `probe` command, reading a journal, and the report's counts and other figures.
test/run.py runs the built program through a faulty relay and under a flood.
