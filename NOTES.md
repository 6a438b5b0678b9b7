# Notes

## Rules that must always hold
1. A reply is never larger than its request, and goes only to the sender, once.
2. Duplicate probes never inflate the received count, even when the numbers wrap around.
3. The map tells the truth: it marks the recent probes that were counted, and no others. A probe that
   it has given up on is too late for the rest of the session.
4. Wherever the system lets packets be sent whole, a reflector answers no caller whose replies it may
   split. It answers every other probe, unless that's too late or its reply can't leave.
5. No datagram can crash the reflector, and no caller can change another's count, short of filling the
   table of sessions.
6. A loss is assigned to one direction only when a later reply proves it. So no run, part of a run or
   outage gives a direction more losses than that, whichever hidden probes really arrived.
7. Counts never change a verdict that a map gave.
8. Every unanswered probe belongs to exactly one outage, and no answered probe does.
9. Split a run at any moment, and each probe is counted in exactly one of the two parts. A part that
   covers every probe, as it does with neither `--from` nor `--until`, gets exactly the whole run's report.
10. A size is never said to have got through on the strength of a packet that's known to have been cut short.
11. A slow reader of the journal never causes a loss or adds to a delay.
12. A full send queue never ends a run that has opened, or stops the reflector from counting probes,
    up to the rate in README.md's Limits.
13. The counts of damage don't depend on the order in which a reply's copies come.

## Other rules
### The reflector
- Anyone may probe. A session doesn't follow its caller to a new address, because of rule 5. Around each
  move, losses on the way out go unproved and reordering isn't seen. Two callers that use one id at once
  look like one that keeps moving.
- Sessions don't expire, and there's no quota, so one sender's new ids can make the reflector forget any
  caller that was quiet meanwhile. That caller's losses around then go unproved.
- A reply that the reflector's machine refuses is a loss on the way back.

### `probe`
- It repeats its opening and closing probes for 10 seconds, whether they're unanswered or can't leave.
  It fails if the opening one isn't answered, and only warns if the closing one isn't.
- A reply that comes after the run has ended is a loss on the way back, even if lines are still being written.
- It fails before its next probe if a write of its journal fails. A closed pipe ends it by SIGPIPE, as it
  does any filter. If its socket fails, it first writes the lines that are waiting.
- Times are taken by the program, at both ends, so time in a socket's queue counts as delay on the path.

### `report` and `outages`
- They hold the whole journal in memory, at about 300 MB for a million probes.
- They refuse a journal that has a line that they can't read. One with no probes at all gets "the journal
  has no probes", whatever times are given.
- A probe that came too late stays lost on the way out, even if the reflector takes it for a new one,
  after a restart or at another address, unless a reply shows that it did.
- A refused probe never has a reply, even if the journal has one with its number.
- If damage makes an epoch's maps run backward, two pairs of replies can hide the same probe. At most
  one of them settles it.
- Reordering, duplicates, damage and delay are counted only from replies that came back. A packet
  is reordered if one that was sent after it arrived first. Jitter is the mean change in delay from
  one answered probe to the next.
- Each copy that's damaged or cut counts once as damaged, in either direction. A reply's further
  copies add nothing to the way out's counts, since their headers are taken to be the same.
- A packet's row in the tables by size is that of the size that was sent or ordered. A limit names
  "the largest known to arrive" just if a larger size has unproved packets.
- `--min` and the outages' total go by exact times, which are only rounded to be shown. If a journal's
  times run backward, an outage can last less than no time, and then it's never listed.
- `--from` and `--until` go by each probe's exact time, wherever its line is, even if a journal's times
  run backward. Their year has four digits, and there are no leap seconds.
