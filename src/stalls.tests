// These tests run the real prober and reflector on a lossless path, while something stalls on the
// machine at one end of it.
import fake_net { Faults, Network, no_faults }
import net
import settings
import sim
import system { FakeEnv, FakeLog, FakeStdout }
import tasks
import ./delays
import ./journal { Journal }
import ./outages
import ./prober { Options, Sizes, options_for }
import ./runs { totals_in }
import ./server
import ./wire

with fake_net
with Stdout = Pipe {}, Console = FakeStdout.new(), Log = FakeLog.new()
with Env = FakeEnv { vars: Map.of_pairs([("LISTEN", "127.0.0.1:8620")]) }

data Stall { from: Moment, until: Moment }

// Both times count from now.
fn stall(from: Duration, until: Duration) -> Stall {
  Stall { from: Clock.now() + from, until: Clock.now() + until }
}

// Returns the first moment from `at` on that's in none of the stalls.
fn end_of(stalls: [Stall], at: Moment) -> Moment {
  current = stalls.first_where(each => each.from <= at < each.until) else return at
  end_of(stalls, current.until)
}

fn time_left(stalls: [Stall]) -> Duration { end_of(stalls, Clock.now()) - Clock.now() }

// A probe takes 1 ms to cross it. The caller's socket fails at the number `breaks_at`.
type Link {
  reply_ms: Int = 1,
  breaks_at: u32? = none,
  caller_stalls: List<Stall> = [],  // when its send queue is full
  reflector_stalls: List<Stall> = [],
  reflector_pause: Duration = 0s,  // how long its machine holds it up, just before each send
}

fn set_transit_time(ms: Int) {
  Network.set_faults(Faults { ..no_faults, min_datagram_delay_ms: ms, max_datagram_delay_ms: ms })
}

// Returns false if the sender gives up first.
fn wait_for_room(stalls: [Stall]) -> Bool {
  time_left(stalls) == 0s or tasks.sleep(time_left(stalls)) is :woke
}

Link is Udp {
  forward listen, connect, connect_public, write_all, send, send_public
  forward receive, receive_now, reply_all, close

  fn write(self, socket: net.Socket, bytes: [u8]) -> Udp.write {
    if wire.decode_probe(bytes)?.number == @breaks_at { return :closed }
    if not wait_for_room(@caller_stalls) { return :timed_out }
    set_transit_time(1)
    Udp.write(socket, bytes)
  }

  fn reply(self, socket: net.Socket, to: net.Peer, bytes: [u8]) -> Udp.reply {
    if @reflector_pause > 0s { Timer.block_core(@reflector_pause) }
    if not wait_for_room(@reflector_stalls) { return :timed_out }
    set_transit_time(@reply_ms)
    Udp.reply(socket, to, bytes)
  }
}

// Standard output, as a pipe that has no room whenever its reader stalls.
shared type Pipe { stalls: List<Stall> = [], text: Text = "" }

Pipe is Stdout {
  fn write(self, _data: [u8]) { panic("a journal isn't buffered") }

  fn write_unbuffered(edit self, data: [u8], _more_ms: Int) -> Stdout.write_unbuffered {
    wait = time_left(@stalls)
    if wait > 0s { Sim.delay(wait.ms()) }
    expect data.ends_with("\n")  // A run that's killed mustn't leave part of a line.
    @text.add(data.utf8_lossy())
    :done
  }

  fn flush(self) -> Stdout.flush { :done }
}

fn reflect() {
  address = settings.address("LISTEN") catch _ { none }
  _ = server.run(address else panic("it's an address")) catch _ { panic("the port is free") }
}

// Every probe and reply has 1,400 bytes. Returns the exit code.
fn run_caller(options: Options, line_limit: Size = 100_000) -> u8 {
  prober.run(Options { ..options, size: [Sizes { outbound: 1400, back: 1400 }] }, line_limit)
}

// Returns the exit code of a single caller, whose journal goes to the test's own pipe.
fn probe(options: Options, link: Link, line_limit: Size = 100_000) -> u8 {
  sim.set_max_delay(0ms)
  with Udp = link {
    tasks.cancel_when(() => run_caller(options, line_limit), reflect)
  }
}

// Returns the journals of callers that all start at once.
fn probe_together(callers: [Options], link: Link) -> List<Journal> {
  sim.set_max_delay(0ms)
  with Udp = link {
    tasks.cancel_when(() => tasks.map(callers, run_caller_with_own_pipe), reflect)
  }
}

fn run_caller_with_own_pipe(options: Options) -> Journal {
  with Stdout = Pipe {} {
    expect run_caller(options) == 0
    journal.of_text(Stdout.text)
  }
}

test "a run keeps its pace, and times its replies as they come, while its output is unread" {
  (count, interval, unread) = each((2000, 1ms, 6s), (500, 20ms, 20s))
  Stdout.stalls = [stall(500ms, unread)]  // The pipe takes a while to fill.
  expect probe(options_for(count, interval), Link { reply_ms: 200 }) == 0

  run = journal.of_text(Stdout.text)
  expect totals_in(run) == [count, count, 0, 0, 0] and outages.of(run).all.is_empty()
  expect outages.of(run).run_time == interval * (count - 1)
  expect delays.of(run).all(delay => delay.outbound == 1ms and delay.back == 200ms)
}

type Millis = Int where 0 <= it <= 400
type Transit = Int where 1 <= it <= 200
type Spans = List<(Millis, Millis)> where it.size <= 4

// Each span is a start and a length.
fn stalls_in(spans: Spans) -> List<Stall> {
  spans.map(((start, length)) => stall(start * 1ms, (start + length) * 1ms))
}

test "however its reader stalls, a journal has every line in order, and just the path's delays" (
  spans: Spans,
  reply_ms: Transit,
  has_pauses: Bool,
) {
  interval = if has_pauses { 10ms } else { 0s }
  Stdout.stalls = stalls_in(spans)
  expect probe(Options { ..options_for(30, interval), wait: 0s }, Link { reply_ms }) == 0

  run = journal.of_text(Stdout.text)
  expect totals_in(run) == [30, 30, 0, 0, 0] and run.replies.size == 32
  expect Stdout.text.lines().filter_map(line => line.words().get(1)?.to_int()).is_sorted()
  expect outages.of(run).run_time == interval * 29
  expect delays.of(run).all(delay => delay.outbound == 1ms and delay.back == reply_ms * 1ms)
}

test "beyond its limit of waiting lines, a run pauses its probes, and still hears replies" {
  Stdout.stalls = [stall(0s, 5s)]
  expect probe(options_for(30, 10ms), Link { reply_ms: 200 }, line_limit: 10) == 0

  run = journal.of_text(Stdout.text)
  times = run.departures.map(departure => departure.probe.at)
  expect times[10] - times[0] == 100ms and times[11] - times[10] > 4s
  expect times[12] - times[11] >= 8ms and times[29] - times[12] == 170ms
  expect totals_in(run) == [30, 30, 0, 0, 0] and delays.of(run).all(delay => delay.back == 200ms)
}

test "the lines that are waiting when a run's socket fails are still written" {
  Stdout.stalls = [stall(0s, 5s)]
  expect (probe(options_for(30), Link { breaks_at: 21 }) catch _ { 1 }) == 1
  expect totals_in(journal.of_text(Stdout.text)) == [20, 20, 0, 0, 0]
}

test "replies that the reflector can't send are lost on the way back, for every caller" {
  // Probe 101 arrives after 2,003 ms.
  link = Link { reflector_stalls: [stall(2002ms, 8002ms)] }
  for run in probe_together([options_for(1000), options_for(1000)], link) {
    expect totals_in(run) == [1000, 700, 0, 300, 0]
    expect outages.of(run).all.map(outage => (outage.duration, outage.losses.back)) == [(6s, 300)]
    expect delays.of(run).all(delay => delay.outbound == 1ms and delay.back == 1ms)
  }
}

test "a reflector whose machine holds it up still answers, since its send queue has room" {
  expect probe(options_for(30), Link { reflector_pause: 5ms }) == 0

  run = journal.of_text(Stdout.text)
  expect totals_in(run) == [30, 30, 0, 0, 0] and run.replies.size == 32
}

type Pace = Int where 1 <= it <= 20
type Paces = List<Pace> where 1 <= it.size <= 4

test "whenever its send queue is full, a reflector counts and stamps every probe as it comes" (
  spans: Spans,
  paces: Paces,
) {
  stalls = stalls_in(spans)
  callers = paces.map(pace => options_for(60, pace * 1ms))
  for run in probe_together(callers, Link { reflector_stalls: stalls }) {
    expect totals_in(run) is [60, _, 0, _, 0]
    expect run.replies.last()?.reply.receipt.received == 62
    expect delays.of(run).all(delay => delay.outbound <= 2ms and delay.back <= 2ms)

    // A reply is only lost if the queue was full.
    for departure in run.departures {
      sent = departure.probe
      expect run.replies.any(heard => heard.reply.number == sent.number)
        or stalls.any(each => each.from <= sent.at + 2ms and sent.at + 1ms < each.until)
    }
  }
}

// Returns each outage's length, how many it lost and refused, and whether it's unfinished.
fn outages_of(run: Journal) -> List<(Duration, Int, Int, Bool)> {
  outages.of(run).all.map(each => (each.duration, each.lost, each.refused, each.is_unfinished))
}

test "a send queue that stays full is an unfinished outage of refused probes" {
  // Probe 49 is due after 962 ms.
  expect probe(options_for(1000), Link { caller_stalls: [stall(961ms, 1h)] }) == 0
  expect Log.lines == ["the reflector has stopped answering, so the last losses can't be assigned"]

  run = journal.of_text(Stdout.text)
  expect totals_in(run) == [48, 48, 0, 0, 0] and outages_of(run) == [(19_020ms, 0, 952, true)]
}

test "probes that were refused for a full send queue aren't sent once it has room" {
  expect probe(options_for(1000), Link { caller_stalls: [stall(2001ms, 14_001ms)] }) == 0
  expect Log.lines.is_empty()

  run = journal.of_text(Stdout.text)
  expect totals_in(run) == [400, 400, 0, 0, 0] and outages_of(run) == [(12s, 0, 600, false)]
  expect run.replies.last()?.reply.receipt.received == 402
}

test "an opening probe that can't leave is repeated for 10 seconds" {
  began = Clock.now()
  expect probe(options_for(1000), Link { caller_stalls: [stall(0s, 1h)] }) == 1
  expect Log.lines == ["the reflector didn't answer"] and Clock.now() - began == 10s
}

test "whenever its send queue is full, a run goes on, and sends just the probes that can leave" (
  spans: Spans,
) {
  stalls = stalls_in(spans)
  expect probe(Options { ..options_for(15), wait: 0s }, Link { caller_stalls: stalls }) == 0
  expect Log.lines.is_empty()

  run = journal.of_text(Stdout.text)
  sent = 15 - run.unsent.size
  expect totals_in(run) == [sent, sent, 0, 0, 0] and outages.of(run).run_time == 280ms
  expect run.replies.last()?.reply.receipt.received == u32(sent + 2)
  expect run.departures.all(each => end_of(stalls, each.probe.at) - each.probe.at <= 10ms)
  expect run.unsent.all(each => end_of(stalls, each.at) - each.at >= 10ms)
}
