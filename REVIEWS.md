# Reviews
Since mended: gaps 1, 3 and 4 at a380b2f, and gaps 1 and 2 at aae29fc. Gap 6 at aae29fc is settled as built.

## 2027-01-06, at a380b2f
**No bug found.** This review looked where the one below didn't. Its seven gaps are still open.

### What was tried
All on the built program, on loopback:
- 600 runs of the real prober and reflector, through a random relay that recorded what it lost, repeated,
  delayed, damaged and cut. The totals, percentages, reordering, duplicates, damage, delays, jitter, rows
  by size and size limits agreed with that record, leaving aside gap 4 here and the earlier gap 3.
- IPv6, a host name, both families on one port, and a second reflector on a port that's taken. Over IPv6,
  65,488 bytes crossed, and neither end split a packet of 65,489 to fit the interface.
- 19 kinds of ICMP error, including "fragmentation needed" and "packet too big", sent to `probe` in
  place of its large probes' replies. Each run finished, with the right losses and size limit.
- 11 kinds of system error in `probe`'s sends and receives, and three in the reflector's sends, injected
  with strace.
- Runs of up to 300,000 probes, at intervals from 0 to 1 ms. Their losses equaled the kernel's count of
  dropped datagrams. Also a 6 s round trip, a 12 s pause by SIGSTOP, and a pipe that was unread for 40 s
  as the run ended, which lost no line.
- A journal given as a folder, a pipe or a name that isn't UTF-8, a full or closed output, and another time zone.

Not tried: wildcard listening addresses, a real link, and a caller's machine that sleeps during a run.

### Known gaps, for the owner to decide
Worst first. The full send queues in 1 and 3 were injected, since loopback's never fills.

1. **A blocked way back at the reflector gets the way out blamed, for every caller.** Two callers each ran
   `--count 1000 --size 1400`, and the reflector's sends got ENOBUFS for 5.7 s. Nothing was wrong with the
   way out. Each report had 238 (23.80%) lost on the way out, none on the way back, and a 99% delay of
   5.5 s on the way out. `outages` agreed. When the sends got EPERM, the losses were all on the way back.

   README.md counts a full socket queue against the path, but NOTES.md says that a reply which the
   reflector's machine refuses is a loss on the way back. Should a reply that can't leave at once be dropped?
2. **The same reordering is loss on the way out, but not on the way back.** With `--count 1000 --interval 1ms`,
   every tenth packet took 100 ms, and all were delivered. On the way back, that's 100 reordered and no
   loss. On the way out, it's 94 (9.40%) lost and 6 reordered. With `--count 20 --wait 0s`, a last probe that
   takes 100 ms is lost too. That's the protocol's rule on probes that are 64 behind, but neither the
   report nor README.md's Limits says that a short interval or wait can turn delay into loss.
3. **A send queue that's stuck for 10 s ends the run, and the outage isn't listed.** From the 49th of 1,000
   probes on, `probe`'s sends got EAGAIN, or ENOBUFS. It exited with 1 and "the socket failed". The journal
   then gives 48 sent, 100% answered and "Outages: 0". With ENETDOWN or ENETUNREACH, the probes are put down
   as refused, and the run goes on. Should these be too?
4. **Damage to a reply's second copy isn't counted.** With `--count 10 --size 200`, each reply came whole,
   and then again with a bit of its padding flipped. The way back has 10 duplicated and 0 damaged. With the
   damaged copy first, or with the same faults on the way out, 10 are damaged. No document says which is meant.
5. **A step in the reflector's clock shows as one-way jitter.** In a run of 100 probes, a relay moved the
   reflector's stamps 1 s ahead from the 51st on. Each direction's jitter was 10.2 ms, against 0.1 ms for
   the round trip. The report still says that their jitter doesn't include the difference between the
   clocks, which only holds while that difference is steady.

## 2027-01-06, at aae29fc
**No bug found.** Each misleading answer below is one that README.md, NOTES.md or the ticket allows.

### What was tried
All on the built program:
- 2,000 journals from a separate simulator that knows each packet's real fate, with long outages,
  copies, delays of up to 8 s, refused probes, wrapping numbers, restarts and changes of address. Each
  was reported whole and split in two. No total overblamed a direction. The parts' reordering,
  duplicates and damage added up, and so did the outages' losses.
- The reflector, with datagrams of 0, 95, 96 and 65,507 bytes, a reply's tag, damaged padding, a repeat
  across the wrap, probes 63 and 64 behind, a session's last number, one id at two addresses, 100,000
  new ids, and a restart under two callers.
- `probe` with odd options, no interval, a full disk, a stalled reader, SIGINT, SIGTERM and SIGKILL.
- Journals that were empty, doubled, cut short, in CRLF or behind a link, and a report piped into `report`.
- `--from` in the years 0000, 1969 and 9999, on leap days, and in near misses of its form.
- A million probes, with 64,905 sizes and 500,000 outages. `report` and `outages` took about 3 s each.

### Known gaps, for the owner to decide
Worst first. Cases 2 to 6 are simulated journals, set up like the ticket's: 1,000 probes, 20 ms apart
from 2027-01-06 09:00:00, named by their place.

1. **A stalled reader of `probe`'s output gets the way back blamed, with no warning.** A pager or a
   paused terminal could be such a reader. The path was a relay that held each reply for 200 ms, and
   passed on every packet.
   - With `--count 500` and the pipe unread for 20 s, the way back's 99% delay was 14,617 ms.
   - With `--count 2000 --interval 1ms --size 1400` and the pipe unread for 6 s, 110 probes (5.50%) were
     "lost on the way back". With the pipe read at once, none was.

   NOTES.md counts a socket's queue as part of the path, but README.md only warns of a short
   `--interval`. Should `probe` keep reading replies while its output waits, or say that it stalled?
2. **A report on the bad minutes can name a size limit that isn't there.** Sizes 96 and 1400 go in turn,
   and probes 102 to 600 are lost on the way out. From 09:00:02 until 09:00:12, it says "The largest to
   arrive had 96 bytes, and none of 1400 did", though 249 of the 250 small probes were lost too, and
   every 1400 outside the outage arrived. Should the sentence need more evidence than one arrival?
3. **A size limit can be put in the wrong direction.** With the same sizes, the way out cuts each large
   probe to 1,000 bytes, and those probes' replies are lost. All 500 are shown as arrived at 1400 on the
   way out, and as lost at 1400 on the way back, which never carried a packet of that size.
4. **One flipped bit in a header makes an outage.** Nothing is lost, but probe 100 arrives with the number
   612. `outages` lists 8.980 s and 449 lost, with 192 of them on the way out. With bit 20 flipped instead,
   the rest of the run is lost, in no proved direction. The damage has to get past UDP's checksum.
5. **A missing line can put a loss in the wrong direction.** Probe 99 arrives after 100, its reply is lost,
   and 101 to 600 are lost on the way out. With 99's line deleted, the report has 499 on the way out and 1
   on the way back, though all 500 remaining losses were on the way out.
6. **The parts' directions don't always add up,** which is NOTES.md's open question. Probes 101 to 600 have
   no reply, and only 150, 250 and 300 arrived. The whole run has 497 out and 3 back. Split at 09:00:04,
   the parts have 97 and 397 out, none back, and 3 unproved each. That's safe, but the ticket asks for
   counts that add up.
7. **A stranger can wipe a quiet caller's count.** One socket sent 100,000 new ids in 3.3 s, and a session
   that was quiet meanwhile started again at 1, in a new epoch. Counts settle nothing across that.
