# Reviews

## 2027-01-06, at aae29fc
**No bug found.** Each misleading answer below is one that README.md, NOTES.md or the ticket allows.

### What was tried
All on the built program:
- 2,000 journals from a separate simulator that knows each packet's real fate, with long outages,
  copies, delays of up to 8 s, refused probes, wrapping numbers, restarts and changes of address. Each
  was reported whole and split in two. No total overblamed a direction. The parts' reordering,
  duplicates and damage added up, and so did the outages' losses.
- The reflector, with datagrams of 0, 95, 96 and 65,507 bytes, a reply's tag, damaged padding, a repeat
  across the wrap, probes 63 and 64 behind, a session's last number, one id at two addresses, 100,000
  new ids, and a restart under two callers.
- `probe` with odd options, no interval, a full disk, a stalled reader, SIGINT, SIGTERM and SIGKILL.
- Journals that were empty, doubled, cut short, in CRLF or behind a link, and a report piped into `report`.
- `--from` in the years 0000, 1969 and 9999, on leap days, and in near misses of its form.
- A million probes, with 64,905 sizes and 500,000 outages. `report` and `outages` took about 3 s each.

### Known gaps, for the owner to decide
Worst first. Cases 2 to 6 are simulated journals, set up like the ticket's: 1,000 probes, 20 ms apart
from 2027-01-06 09:00:00, named by their place.

1. **A stalled reader of `probe`'s output gets the way back blamed, with no warning.** A pager or a
   paused terminal could be such a reader. The path was a relay that held each reply for 200 ms, and
   passed on every packet.
   - With `--count 500` and the pipe unread for 20 s, the way back's 99% delay was 14,617 ms.
   - With `--count 2000 --interval 1ms --size 1400` and the pipe unread for 6 s, 110 probes (5.50%) were
     "lost on the way back". With the pipe read at once, none was.

   NOTES.md counts a socket's queue as part of the path, but README.md only warns of a short
   `--interval`. Should `probe` keep reading replies while its output waits, or say that it stalled?
2. **A report on the bad minutes can name a size limit that isn't there.** Sizes 96 and 1400 go in turn,
   and probes 102 to 600 are lost on the way out. From 09:00:02 until 09:00:12, it says "The largest to
   arrive had 96 bytes, and none of 1400 did", though 249 of the 250 small probes were lost too, and
   every 1400 outside the outage arrived. Should the sentence need more evidence than one arrival?
3. **A size limit can be put in the wrong direction.** With the same sizes, the way out cuts each large
   probe to 1,000 bytes, and those probes' replies are lost. All 500 are shown as arrived at 1400 on the
   way out, and as lost at 1400 on the way back, which never carried a packet of that size.
4. **One flipped bit in a header makes an outage.** Nothing is lost, but probe 100 arrives with the number
   612. `outages` lists 8.980 s and 449 lost, with 192 of them on the way out. With bit 20 flipped instead,
   the rest of the run is lost, in no proved direction. The damage has to get past UDP's checksum.
5. **A missing line can put a loss in the wrong direction.** Probe 99 arrives after 100, its reply is lost,
   and 101 to 600 are lost on the way out. With 99's line deleted, the report has 499 on the way out and 1
   on the way back, though all 500 remaining losses were on the way out.
6. **The parts' directions don't always add up,** which is NOTES.md's open question. Probes 101 to 600 have
   no reply, and only 150, 250 and 300 arrived. The whole run has 497 out and 3 back. Split at 09:00:04,
   the parts have 97 and 397 out, none back, and 3 unproved each. That's safe, but the ticket asks for
   counts that add up.
7. **A stranger can wipe a quiet caller's count.** One socket sent 100,000 new ids in 3.3 s, and a session
   that was quiet meanwhile started again at 1, in a new epoch. Counts settle nothing across that.
