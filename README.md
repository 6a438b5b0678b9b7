# Network Path Reflector

Is a bad connection dropping packets on the way out or on the way back? This program tells you. You
run a *reflector* at the far end, and send it numbered UDP probes. Each reply says which recent probes
have arrived, so the saved replies show the loss, reordering, delay and size limit of each direction.

## Measuring a path
`stet build` writes the program to tmp/main. These examples use one machine for both ends.

First start the reflector, and leave it running. It keeps nothing on disk, and stops on Ctrl-C or
SIGTERM. To serve other machines, give it `--listen :8620` instead.

    $ tmp/main serve --listen 127.0.0.1:8620

In another terminal, send a run of probes. `probe` prints a *journal*, which has a line for each probe
and each reply. Save that, and then report on it:

    $ tmp/main probe --to 127.0.0.1:8620 --count 200 --interval 10ms > run.txt
    $ tmp/main report run.txt

That run will probably lose nothing, so the project has the journal of one that did:

    $ tmp/main report examples/bad-line.txt
    Probes sent                 20
      answered                  13  65.00%
      lost on the way out        5  25.00%
      lost on the way back       2  10.00%
      lost, direction unproved   0   0.00%

    Packets            reordered  duplicated  damaged
      on the way out           0           0        0
      on the way back          0           0        0

    Delay in ms          min  median    99%    max  jitter
      round trip       0.105   0.533  0.594  0.596   0.092
      on the way out   0.060   0.335  0.393  0.395   0.059
      on the way back  0.045   0.191  0.247  0.248   0.050
    One-way delays include the difference between the two clocks. Their jitter doesn't.

A loss is only given a direction if a later reply proves it. Otherwise it's "unproved", as when the
reflector restarts during an outage.

`tmp/main probe --help` lists the other options. Every command exits with 2 for a bad option, and with
1 for any other failure. Loss isn't a failure.

### Finding when the line failed
`outages` lists each stretch of a second or more in which no probe was answered. Give it
`--min 100ms` to see shorter ones too.

    $ tmp/main outages examples/bad-line.txt
    Began (UTC)              seconds  lost  way out  way back  unproved
    2027-01-07 04:58:10.838    4.999     5        5         0         0
    2027-01-07 04:58:20.838    1.999     2        0         2         0
    Outages: 2, for 6.999 of 19.002 seconds.

To report on just the bad minutes, or on each hour in turn, give `--from`, `--until` or both. This
reports on the first of those outages, with a few seconds on either side:

    $ tmp/main report examples/bad-line.txt --from "2027-01-07 04:58:08" --until "2027-01-07 04:58:18.500"

### Finding a size limit
Give `probe` several sizes, which it uses in turn. `--size OUT:BACK` is the UDP payload of a probe and
of its reply, and `--size N` is both. Include a small one, so that some replies get through to say what
became of the rest.

    $ tmp/main probe --to 127.0.0.1:8620 --size 96 --size 1400 --size 1472:96 --size 1473:96 | tmp/main report

The report then ends with a table by size for each direction. If the path has a limit, a sentence below
the table names the largest size that arrived. Loopback carries all of these sizes, so here it has none.

## How far you can trust it
Stet's compiler proves these things for every input:
- The reflector's reply is never larger than the probe, and no datagram can crash it.
- A duplicate probe never inflates the received count, even when the numbers wrap around.
- `report` and `outages` give a loss a direction only when a later reply shows it, and they count no
  probe twice.
- A run of `probe` that succeeds has printed each line that it queued once, unchanged and in order.

The two ends are proved apart, so it's only tested that they blame the right direction together. The
figures for delay, reordering, duplicates and damage are only tested too, as are all timing and the
reading of options and of a journal's text. [The last section](#whats-proved-and-whats-tested) has the
details.

## The rules in detail
### Journals
If whatever reads `probe`'s output is slow, as a pager is, the lines wait in memory. The run keeps its
pace, times replies as they come, and writes every line, in order, before it exits with 0.

A probe that this machine refuses to send, as when it's too large for the interface, isn't a loss. It's
counted apart, as "refused by this machine".

`report` and `outages` read standard input if they're given no file.

### Outages
An outage is a whole unbroken run of probes, sent or refused, that have no reply. It lasts from its
first probe until the next probe after it. If there's none, it lasts until its own last probe, and is
"unfinished". Those that last at least `--min` are listed, which is `1s` unless you say otherwise.
Times are rounded down to milliseconds. Refused probes are counted at the end of their row. The last
line adds up the listed rows, against the time from the journal's first probe to its last.

### Parts of a run
`--from` and `--until` take times in UTC, as `outages` writes them, with or without the point and its
three digits. The report covers the probes, sent or refused, whose own times are at or after `--from`
and before `--until`. A reply goes with its probe. The whole journal is still checked and used as
evidence, so the counts of consecutive parts add up to the whole run's, with one exception under Limits.
Percentages, delay, jitter, the rows by size and the size limit come from the covered probes alone. If
there are none, the report fails with "no probes in that time".

### Sizes
A table by size names a limit if some size arrived, and a larger one is known not to have. It only does so
if at least half of all the packets arrived, in the rows up to and including the largest size that did.
Lost, unproved, refused and cut packets haven't arrived.

A packet that was cut short isn't counted as arrived, lost or unproved in the tables by size. Its row
ends with "N cut short", and it counts towards a size limit as a lost one does.
- An answered probe was cut short if every reply to it shows fewer bytes than were sent.
- A reply that the reflector had to shorten, because its probe was cut, is left out of the way back's
  table. Of the rest, a probe's reply was cut short if every copy had fewer bytes than were ordered.

### IPv4 and IPv6
On Linux, packets are sent with "don't fragment". That covers one family for each socket, so a
reflector on `[::]` answers IPv6 callers only, and says so as it starts. It still takes the port for
IPv4. To serve both families on one port, run one reflector on `:8620`, and another on the machine's
own IPv6 address. For the same reason, `--listen` and `--to` refuse an IPv4 address in IPv6 form, such
as `[::ffff:127.0.0.1]:8620`. Give the plain IPv4 address.

## Limits
- A reply is cut to its probe's size, so a size limit on the way back can only be found if it's below
  the limit on the way out.
- A short outage can still look like a size limit, and heavy loss can hide one.
- Only a probe's own reply can show that it was cut short. So a probe whose reply was lost counts as
  arrived on the way out, and its reply as lost at the size that was ordered, unless another probe of
  its size was cut short. Then it's unproved in both tables.
- A packet that's cut to less than 96 bytes is ignored, and so counts as lost.
- A probe that's 64 or more behind the newest is lost on the way out, so a short `--interval` or
  `--wait` can turn delay into loss.
- A step in the reflector's clock shows as one-way jitter.
- A line that flaps may have no outage as long as `--min`.
- A packet that a full socket queue drops, at either end, counts against the path. **A very short
  `--interval` can cause such loss,** even on loopback.
- If the reflector's send queue is full, a reply that can't leave within about a millisecond is dropped,
  and is a loss on the way back. No probe is read during that wait, so for 10 ms after each drop, a reply
  leaves at once or not at all. Probes are still lost if a millisecond's worth overflows the receive
  queue. On one machine's loopback, with 1,400 bytes, that began between 50,000 and 100,000 a second.
- If the caller's send queue is full, a probe that can't leave within 10 ms is put down as refused by this
  machine, and is never sent later. The run goes on, but the next probe and any replies wait too. So a
  shorter `--interval` is stretched to 10 ms meanwhile, and a delay may include that wait.
- While more than 100,000 lines wait for their reader, `probe` pauses its probes, but still hears replies.
  At the default pace, that many gather in about 17 minutes. If an outage is under way, its length includes
  the pause. Lines that are waiting are lost if a signal, such as Ctrl-C, ends the run.
- A map covers 256 numbers, which is 5 seconds at the default pace. The earlier losses of a longer
  outage are settled by the received counts, which say how many arrived, but not which. So in the
  tables by size, those losses only take a direction if all of them had the same one.
- For the same reason, if only some of those probes arrived, and `--from` or `--until` falls among them,
  each part only gets the directions that it must have had. The parts' totals then leave more unproved
  than the whole run's do.
- Counts assume a whole journal. Most missing lines keep them from settling anything, but one just
  before an outage can go unnoticed, and put a loss in the wrong direction.
- Counts settle nothing across a change of epoch, as when the reflector restarts, or the caller's
  address changes, during an outage.
- Headers have no checksum, so damage to one that gets past UDP's checksum is believed. One flipped
  bit in a probe's number can make the next ones too late, and they're called lost on the way out.
- A forged journal can make `report` slow. One with 20,000 epochs that each spanned the same 200,000
  refused probes took 30 seconds.

## The protocol
Numbers are big-endian. A datagram has 96 bytes or more, and anything but a probe is ignored. In
the padding, the byte at offset i of the datagram is (the probe's number + i) mod 251.

| Offset | Bytes | In a probe |
|-|-|-|
| 0 | 4 | `NPQ1` |
| 4 | 4 | its number, which wraps around |
| 8 | 8 | a session id, chosen at random for each run |
| 16 | 2 | the size of reply wanted, which is raised to 96 or cut to the probe's size |
| 18 | | padding |

| Offset | Bytes | In a reply |
|-|-|-|
| 0 | 4 | `NPA1` |
| 4 | 12 | the probe's number and session id |
| 16 | 8 | when the probe arrived, in microseconds since 1970 |
| 24 | 8 | when the reply left |
| 32 | 2 | the probe's size |
| 34 | 2 | how many bytes of the probe's padding were wrong |
| 36 | 2 | the offset of the first of those, or 0 |
| 38 | 2 | flags: 1 if the probe was a duplicate |
| 40 | 8 | the epoch |
| 48 | 8 | how many replies came before this one in the session |
| 56 | 4 | the received count: how many different probes were counted in the session |
| 60 | 4 | the newest number seen |
| 64 | 32 | the map, as one 256-bit number, whose bit k is set if (newest - k) was counted |
| 96 | | padding |

A session is one id at one address and port. Its epoch changes whenever its map may have a gap for a
probe that was answered: when the reflector has forgotten it and counts afresh, and when its id has
been answered at another address since its last reply.

A session may start at any number and wrap through zero, but it covers 2^31 numbers from its first
(24 days at 1,000 probes a second). Later ones get no reply, so the caller has to start a new session.

A probe that's 64 or more behind the newest is neither counted nor answered, so bits 64 to 255 are
final. An unanswered probe was lost:
- **on the way back** if a later reply has its bit set.
- **on the way out** if a later reply has its bit clear and final, in the same epoch as the last
  reply that was heard before the probe left. That includes a probe that came too late.

So `probe` opens a run with an unmeasured probe, to learn the epoch. It closes with one that's 64
ahead of the last, which makes the rest of the map final.

Counts settle what's too old for any map. Take two replies, A and then B, that are neighbors by serial
among one epoch's heard replies. A sent probe is *hidden* between them if it's newer than A's newest
minus 64, unmarked in A's map, and too old for B's map. Say N are hidden, and K is the rise in the
received count, less the numbers that B marks and A doesn't. Then K were lost on the way back, and
N - K on the way out, as long as:
- K is from 0 to N.
- Every number after A's newest that's too old for B's map has a `probe` or `unsent` line.
- Every hidden probe is unproved by the maps. It left when the last reply heard was of that epoch, and
  before B was heard.
- K is 0, or the opening probe isn't where a hidden one would be. A late copy of it would add to K.

An outage that holds M of those N has at least M - K lost on the way out, and at least M - (N - K) on
the way back. Its row adds those to the maps' verdicts, and leaves the rest unproved. So the rows may
prove less than the report's totals do. The totals of a part that holds M of them follow the same rule.

A journal has one session's events in order, with times in microseconds since 1970. DAMAGED counts
the wrong bytes in the reply's padding, and HEADER is its first 96 bytes in hex.

    probe TIME NUMBER SIZE REPLY_SIZE
    unsent TIME NUMBER SIZE REPLY_SIZE
    reply TIME SIZE DAMAGED HEADER

## What's proved, and what's tested
### Proved of the reflector
The proofs reach from the datagram that it receives to the bytes that it sends.
- A reply is never larger than the datagram that was just received, and goes to its sender. There
  are never more replies than datagrams, and the server sends nothing else.
- If the reflector's address is an IPv6 one, an IPv4 caller gets no reply and starts no session.
- Apart from that, each probe that isn't too late is answered before the next is read. The reply names
  the probe, and has the size that was ordered, as far as that's allowed. Anything else is ignored.
  In this list, a probe is "answered" once its reply is offered to the system, even if it can't leave.
  A reply is only offered a second time if the first try ran out of time.
- A reply's count is the number of different probes that its own session has had answered,
  whatever their order and wherever their numbers wrap. Its map marks the recent ones among those,
  and no others. Its serial and duplicate flag are right.
- A session's epoch changes if its id has been answered at another address since its last reply.
  Otherwise it stays the same, as long as the reflector remembers where that id was last answered.
- A probe that's too late gets no reply. That includes each one that an earlier reply of the session
  showed as lost on the way out, unless the reflector has since forgotten the session.
- A probe never changes another session's count or map. A session is only forgotten when a new one
  finds the table full, at 100,000.
- A reply's header reads back as it was written. Its tag, number, session id, epoch, count and map
  are at the offsets above.
- No datagram can stop the server, or make it panic.

### Proved of `report`
The proofs reach from the lines that it has parsed to the counts in its totals and tables by size.
- Every line is kept, in order, and a "later" reply is one on a later line. A parsed line is refused
  just if it sends a number again, or is another session's reply.
- A sent probe is called lost just if the journal has no reply to it. The maps give a loss a direction
  just if a later reply shows it, by the two rules above. If both apply, it's on the way back.
- The received counts settle only the losses that are hidden from the maps, and only on the conditions
  above. They always do then, unless two pairs of replies hide the same probe. They never change a
  direction that a map gave, or settle a probe twice.
- The totals are what the maps and the received counts prove by those rules, and the other losses are
  unproved. No total of a run or a part gives a direction more losses than it had.
- The totals and the rows by size count just the probes that `--from` and `--until` cover, which is all
  of them if neither is given. There's a report just if some probe is covered.
- Split a run, or a part of one, at any moment, and each probe is counted in exactly one of the two.
  Each loss keeps the direction that it has in the whole run, unless the run has a long outage in which
  only some of the hidden probes arrived.
- The rows by size give an outage's hidden probes a direction just if the counts show that all of them
  had it. They follow the rules above for packets that were cut short, going by the whole journal.
- Each count stands by its own label, under its own direction.
- A size only counts as arrived on the way back if a reply came with that many bytes. On the way
  out, a reply has to show that many, unless no probe of that size was answered.
- A size limit is only found between a size that arrived and a larger one of which none did, among the
  covered probes, and only if at least half of all the packets up to the first size arrived. It's marked
  as in doubt just if a larger size than the one that arrived has unproved packets. That size was the
  cause isn't proved: a short outage can look the same.
- No journal of fewer than 2^63 lines makes it panic.

### Proved of `outages`
The proofs reach from the lines that it has parsed to the figures in its table.
- Every unanswered probe, sent or refused, belongs to exactly one outage, and no answered probe does.
  Outages are in order, with an answered probe between any two.
- Each one's start, length and counts follow the rules above, as does whether it's unfinished. No row
  gives a direction more losses than it had.
- The table has just the outages that last at least `--min`, with each figure in its own column.
- No journal of fewer than 2^63 lines makes it panic.

### Proved of `probe`
The proofs reach from sending a probe to handing its line to standard output.
- It measures nothing until it has queued the line for a reply to its opening probe.
- A probe is put down as sent just if the system took it, and no reply is read between sending a measured
  probe and queuing its line. Sending fails only if the socket itself is broken.
- The lines that it queues are printed once each, unchanged and in order, and it prints nothing else. It
  only exits with 0 once all of them have been written.
- The task that sends probes and times replies never writes to standard output, and `probe` writes there
  only by the call that lets other tasks run meanwhile.

### Where the proofs stop
- The reflector is proved apart from `report` and `outages`. So "no more losses than it had" assumes
  that the maps give each loss its true direction, and that the received counts give the true number of
  hidden probes that arrived. That they do is only tested.
- Nothing is signed, so a direction assumes one honest reflector, and headers that arrive as they were
  sent. It also assumes a whole journal.
- A direction includes the machines at its ends.
- A send that runs out of time is taken not to have left.
- Running out of memory isn't covered.
- That the system gives the reflector a datagram's true size is checked at run time, on every one.

### Only tested
These are tested in src/, on a simulated network and clock:
- The two ends together blame the right direction, on generated paths that lose, repeat and reorder
  packets, change the caller's address, and restart the reflector, including in long outages.
- The session that's forgotten is the quietest, and its next epoch differs, which rests on a random
  64-bit number. An id's last address is remembered for as long as any of its sessions.
- The time stamps, the padding and its check, and the other fields' offsets are right, and packets are
  sent with "don't fragment".
- A reflector whose send queue is full stamps probes on time, and sends no reply late. One that its
  machine holds up still answers.
- `probe` saves every reply, and goes on past a probe that can't leave, after waiting 10 ms for it. A
  slow reader changes no pace or delay, and the lines that are waiting are written if the socket fails.
  The rest of `probe` is only tested too.
- A journal's lines read back as they were written.
- The command line is read as described, including the times in `--from` and `--until`, and an IPv4
  address in IPv6 form is refused.
- The report's percentages, reordering, duplicates, damage and delay are right, as are the layout of its
  tables and its sentence on a size limit.
- The parts' reordering, duplicates and damage add up, and times that cover every probe give the whole
  run's report to the letter.
- `outages` writes each start and length, and its last line, as described.

The scripts in test/ run the built program:
- run.py sends probes through a faulty relay, and floods and pauses the reflector.
- outages.py compares its totals and outages with the slow model in model.py, and gives it a million probes.
- parts.py splits runs in three, compares each part's totals with that model's, and adds up their other counts.
- stalls.py leaves `probe`'s output unread in a pipe, a socket and a terminal, and goes past its limit.
- queues.py has the system say that a send queue is full.
- readme.py runs the examples on this page.

To check it all, run `stet prove --thorough`, and then `stet test --thorough --scripts`.
