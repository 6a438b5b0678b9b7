// The caller's side: it sends a run of probes, and prints a journal of what happened.
import cli
import io
import net
import settings
import tasks
import ./fragments
import ./journal { Entry, Heard, Sent }
import ./pattern
import ./seen { reorder_limit }
import ./spool { Spool }
import ./wire { DatagramSize, Probe }

// The probes that open and close a run are repeated until they're answered.
const retry_interval = 250ms
const max_attempts = 40

// A probe that finds no room in the send queue for this long is put down as refused.
const max_send_wait = 10ms

// A run makes up for a timer that fires late, but not for a stall, since a long burst of probes
// would cause losses of its own.
const max_catch_up = 2ms

// How many waiting replies are read between two probes that are already due.
const max_backlog = 64

// With more lines than this waiting for the journal's reader, the probes pause.
const max_waiting_lines = 100_000

// How often a run that has paused looks whether the reader has caught up.
const resume_check_interval = 10ms

// The sizes of a probe and of its reply, written as OUT or OUT:BACK.
pub data Sizes { outbound: DatagramSize, back: DatagramSize } where back <= outbound

pub Sizes is Shown, FromText {
  misfit = "has to be OUT or OUT:BACK, where 96 <= BACK <= OUT <= 65535"

  fn text(self) -> Text { "{@outbound}:{@back}" }

  fn read(text: Str) -> Sizes? {
    (first, second) = text.cut(':')
    outbound = try wire.parse_size(first)
    back = try wire.parse_size(second else first)
    if back <= outbound { Sizes { outbound, back } } else { none }
  }
}

const smallest: Sizes = Sizes { outbound: wire.reply_header_size, back: wire.reply_header_size }

// A session has room for 2^31 numbers.
pub type Count = Int where 1 <= it <= 2_000_000_000
pub type Pause = Duration where it >= 0s, "can't be negative"

pub data Options {
  to: settings.Peer,       // the reflector
  count: Count = 100,      // how many probes to send
  interval: Pause = 20ms,  // the time between probes
  size: List<Sizes>,       // bytes in a probe and in its reply (96); several are used in turn
  wait: Pause = 2s,        // how long to wait for the last replies
  first: u32 = 0,          // the number that opens the run
}
  where not fragments.is_ipv4_mapped(to.host),
    "--to has an IPv4 address in IPv6 form, so give the plain IPv4 address"

pub Options is cli.Cli { size as "--size OUT[:BACK]" }

type SocketFailed {}

SocketFailed is Shown {
  fn text(self) -> LogLine { "the socket failed" }
}

type Prober { socket: net.Socket, session: u64, began: Moment, began_monotonic: MonotonicTime }

// Returns none if the reflector's address can't be found or reached.
fn Prober.connect(to: settings.Peer) -> Prober? {
  :ok(socket) = Udp.connect(to.host, to.port) else return none
  fragments.forbid(socket)
  Prober {
    socket,
    session: wire.random_id(),
    began: Clock.now(),
    began_monotonic: Clock.monotonic(),
  }
}

// The wall clock is read only once, so a jump in it can't distort a delay.
fn Prober.now(self) -> Moment { @began + (Clock.monotonic() - @began_monotonic) }

fn Prober.send(self, number: u32, sizes: Sizes) -> Entry {
  // A probe is put down as sent just if it was, and it's never sent twice.
  claim before Udp.write(_, _) { not (Udp.write returned :sent) }
  claim if succeeds { (result is :sent(_)) == (Udp.write returned :sent) }
  claim if succeeds {
    result is :sent(probe) | :unsent(probe)
      and probe.number == number
      and probe.size == sizes.outbound
      and probe.reply_size == sizes.back
  }

  // Only a broken socket ends the run.
  claim if fails { last Udp.write returned :closed | :malformed }

  datagram = Probe { number, session: @session, reply_size: u16(sizes.back) }.encode(sizes.outbound)
  probe = Sent { at: @now(), number, size: sizes.outbound, reply_size: sizes.back }

  tasks.limit_waits(max_send_wait, () => {
    // One refusal may only be the network's report about an earlier datagram.
    for _ in 0..2 {
      match Udp.write(@socket, datagram) {
        :sent => return Entry.sent(probe)
        :refused => {}
        :timed_out | :canceled => break
        :closed | :malformed => fail SocketFailed {}
      }
    }

    Entry.unsent(probe)
  })
}

fn Prober.send_and_save(self, number: u32, sizes: Sizes) {
  // No reply comes between the two, so one that's above a probe's line was heard before it left.
  claim never uses Udp.receive
  claim if succeeds { Spool.add.calls.size == 1 }
  claim before Spool.add(text) { last Prober.send returned entry and text == entry.line() }

  Spool.add(@send(number, sizes).line())
}

// Saves a datagram if it's a reply in this session, and returns the number that it answers.
fn Prober.save(self, datagram: [u8]) -> u32? {
  claim if result is some(number) {
    wire.decode_reply(datagram) is some(reply)
      and reply.session == @session
      and reply.number == number
      and Spool.add called
  }

  at = @now()
  size = try DatagramSize.of(datagram.size)
  reply = try wire.decode_reply(datagram)
  if reply.session != @session { return none }
  damage = pattern.find_damage(datagram, wire.reply_header_size, reply.number)
  Spool.add(Entry.heard(Heard { at, size, damaged_bytes: damage.count, reply }).line())
  reply.number
}

// Saves replies until the deadline. Returns true, early, if one of them answers `awaited`.
fn Prober.listen(self, deadline: MonotonicTime, awaited: u32?) -> Bool {
  claim if succeeds and result { last Prober.save returned some(number) and number == awaited }

  tasks.limit_waits(deadline - Clock.monotonic(), () => {
    loop {
      var datagram = List<u8>()
      match Udp.receive(@socket, edit datagram, wire.max_datagram_size) {
        :ok(_, _) => if @save(datagram) is some(number) and number == awaited { return true }
        :refused => {}
        :timed_out | :canceled => return false  // A wait is canceled if its deadline has passed.
        :closed | :malformed => fail SocketFailed {}
      }
    }
  })
}

// Listens, and then lets the journal's writer run, since a deadline that has already passed would
// give it no turn. Fails if the journal can't be written.
fn Prober.listen_and_yield(self, deadline: MonotonicTime, awaited: u32? = none) -> Bool {
  is_answered = @listen(deadline, awaited)
  spool.yield_to_writer()
  is_answered
}

// A run with no time to wait between probes still has to read its replies, or this machine would
// drop them and the return path would be blamed.
fn Prober.save_backlog(self) {
  for _ in 0..max_backlog {
    var datagram = List<u8>()
    :ok(_, _) = Udp.receive_now(@socket, edit datagram, wire.max_datagram_size) else return
    _ = @save(datagram)
  }
}

// Gets a reply to a probe that isn't part of the measurement, and returns false if none comes.
fn Prober.exchange(self, number: u32) -> Bool {
  claim if succeeds and result {
    last Prober.save returned some(answered) and answered == number
  }

  for _ in 0..max_attempts {
    deadline = Clock.monotonic() + retry_interval
    _ = @send(number, smallest)
    if @listen_and_yield(deadline, awaited: number) { return true }
  }

  false
}

// Holds back the next probe while too many lines are waiting, but still saves replies.
fn Prober.pause_for_reader(self) {
  while Spool.is_over_limit() {
    _ = @listen_and_yield(Clock.monotonic() + resume_check_interval)
  }
}

fn Prober.measure(self, options: Options) {
  // Every probe but the closing one is saved as it leaves.
  claim never uses Udp.write except [Prober.send_and_save, Prober.exchange]

  var number = options.first, due = Clock.monotonic()
  for index in 0..options.count {
    number +%= 1
    sizes = if options.size.is_empty() { smallest } else { options.size[index % options.size.size] }
    @send_and_save(number, sizes)
    @save_backlog()
    @pause_for_reader()

    due = max(due + options.interval, Clock.monotonic() - max_catch_up)
    _ = @listen_and_yield(due)
  }

  _ = @listen_and_yield(Clock.monotonic() + options.wait)

  // Skipping ahead makes the last part of the map final, so the last losses can be assigned too.
  if not @exchange(number +% reorder_limit) {
    Log.line("the reflector has stopped answering, so the last losses can't be assigned")
  }
}

// Returns false if the reflector doesn't answer the opening probe.
fn Prober.open_and_measure(self, options: Options) -> Bool {
  // The task that sends probes and times replies never waits for the journal's reader.
  claim never uses Stdout

  // The first reply shows that the reflector was keeping count before any measured probe left.
  if not @exchange(options.first) { return false }
  @measure(options)
  true
}

fn Prober.measure_and_print(self, options: Options) -> Bool {
  // No line comes too late to be written.
  claim before Spool.add(_) { Spool.close never called }

  spool.write_during(() => @open_and_measure(options))
}

// Returns the exit code.
pub fn run(options: Options, line_limit: Size = max_waiting_lines) -> u8 {
  claim before Udp.write(_, _) { fragments.forbid returned _ }

  // Any other way to print would hold up every task while it waited for a slow reader.
  claim never uses Stdout except [io.write_stdout]

  // Only the spool's writer prints, and a run that succeeds has let it finish.
  claim never uses io.write_stdout except [spool.write_out]
  claim if succeeds and result == 0 { spool.write_out returned _ }

  // No measured probe leaves until the opening one has been answered.
  claim before Prober.measure(_, _) { Prober.exchange(_, options.first) returned true }

  prober = Prober.connect(options.to)
    else return io.report(1, "the reflector's address can't be found or reached")
  was_answered = with Spool = spool.Lines(line_limit) { prober.measure_and_print(options) }

  if was_answered { 0 } else { io.report(1, "the reflector didn't answer") }
}
