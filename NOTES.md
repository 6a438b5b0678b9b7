# Notes

## Open questions about the spec
None.

## Rules that must always hold
1. A reply is never larger than its request, and goes only to the sender, once.
2. Duplicate probes never inflate the received count, even when the numbers wrap around.
3. The map tells the truth: it marks the recent probes that were counted, and no others.
4. A loss is assigned to one direction only when a later reply proves it.
5. A probe is answered unless it's too late, rule 8 forbids it or its reply can't leave, and one that
   a map has given up on is too late for the rest of the session.
6. No datagram can crash the server, and no caller can change another's count, short of filling the
   table.
7. A size is never said to have got through on the strength of a packet that's known to have been
   cut short.
8. Wherever the system lets packets be sent whole, a reflector answers no caller whose replies it may
   split.
9. No total or outage gives a direction more losses than later replies prove, whichever hidden probes
   really arrived. That includes the totals of part of a run.
10. Every unanswered probe belongs to exactly one outage, and no answered probe does.
11. Counts never change a verdict that a map gave.
12. Split a run at any moment, and each probe is counted in exactly one of the two parts.
13. With neither `--from` nor `--until`, or with times that cover every probe, the report is exactly
    the whole run's.
14. A slow reader of the journal never causes a loss or adds to a delay.
15. A full send queue never ends a run that has opened, or stops the reflector from counting probes,
    up to the rate in README.md's Limits.
16. The counts of damage don't depend on the order in which a reply's copies come.

## Other rules
- Anyone may probe. A session doesn't follow its caller to a new address, so that no caller can
  change another's count. Around each move, losses on the way out go unproved and reordering isn't
  seen. Two callers that use one id at once look like one that keeps moving.
- The reflector remembers 100,000 sessions, with no expiry. Beyond that it forgets the quietest.
  There's no quota, so one sender's new ids can make it forget any caller that was quiet meanwhile.
  That caller's count starts again, and its losses around then go unproved.
- A probe that came too late stays lost on the way out, even if the reflector takes it for a new one,
  after a restart or at another address, unless a reply shows that it did.
- Times are taken by the program, so time in a socket's queue counts as delay on the path, and a
  packet that a full queue drops counts as lost on it.
- `probe` repeats its opening and closing probes for 10 seconds, whether they're unanswered or can't
  leave. It fails if the opening one isn't answered, and only warns if the closing one isn't. A reply
  that comes after the run has ended is a loss on the way back, even if lines are still being written.
- `probe` fails before its next probe if a write of its journal fails. A closed pipe ends it by
  SIGPIPE, as it does any filter. If its socket fails, it first writes the lines that are waiting.
- A probe that the caller's own machine refuses, as when it's too large for the interface, is listed
  apart and isn't a loss. A reply that the reflector's machine refuses is a loss on the way back.
- Reordering, duplicates, damage and delay are counted only from replies that came back. A packet
  is reordered if one that was sent after it arrived first. Jitter is the mean change in delay from
  one answered probe to the next.
- Each copy that's damaged or cut counts once as damaged, in either direction. A reply's further
  copies add nothing to the way out's counts, since their headers are taken to be the same.
- A packet's row in the tables by size is that of the size that was sent or ordered. A limit names
  "the largest known to arrive" just if a larger size has unproved packets.
- If damage makes an epoch's maps run backward, two pairs of replies can hide the same probe. At most
  one of them settles it.
- A refused probe never has a reply, even if the journal has one with its number.
- `--min` and the outages' total go by exact times, which are only rounded to be shown. If a journal's
  times run backward, an outage can last less than no time, and then it's never listed.
- `--from` and `--until` go by each probe's exact time, wherever its line is, even if a journal's times
  run backward. Their year has four digits, and there are no leap seconds.
- A journal with no probes at all gets "the journal has no probes", whatever times are given.
- `report` and `outages` hold the whole journal in memory, at about 300 MB for a million probes. They
  refuse one that has a bad line, a number that's sent twice, replies from two sessions, or no probes.
