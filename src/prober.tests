// These tests run the prober against a far end that's scripted, and so knows what it lost.
import fake_net
import sim
import system { FakeLog, FakeStdout }
import ./journal { Journal }
import ./losses { Fate }
import ./path { FakePath }
import ./runs { totals_in }
import ./wire { Reply }

with fake_net
with Stdout, Console = FakeStdout.new(), Log = FakeLog.new()

// What the path does with one datagram that the prober sends.
type Treatment = carry | lose_probe | lose_reply | answer_another_run | hold_up | damage_reply

// Treats the datagrams in turn by the script, and carries any that come after it.
fn far_end(socket: net.Socket, first: u32, script: [Treatment]) {
  var path = FakePath(first), index = 0
  loop {
    var datagram = List<u8>()
    :ok(_, sender) = Udp.receive(socket, edit datagram, wire.max_datagram_size) else return
    probe = wire.decode_probe(datagram) else panic("it only sends probes")
    treatment = script.get(index) else :carry
    index += 1
    if treatment is :lose_probe { continue }
    path.now = Clock.now()
    reply = path.arrive(probe.number) else panic("probes come in order")
    if treatment is :lose_reply { continue }
    session = if treatment is :answer_another_run { probe.session +% 1 } else { probe.session }
    var bytes = Reply { ..reply, session }.encode(100)
    if treatment is :damage_reply { bytes[99] ^= 1 }
    if treatment is :hold_up { _ = tasks.sleep(50ms) }
    _ = Udp.reply(socket, sender, bytes)
  }
}

pub fn options_for(count: Count, interval: Pause = 20ms) -> Options {
  to = settings.parse_peer("127.0.0.1:8620") else panic("it's an address")
  Options { to, count, interval, size: [] }
}

fn probe_far_end(options: Options, script: [Treatment]) -> Journal {
  socket = net.listen_udp("127.0.0.1", 8620)
  expect tasks.cancel_when(() => run(options), () => far_end(socket, options.first, script)) == 0
  journal.of_text(Stdout.out.utf8_lossy())
}

table fate_after(treatment: Treatment) -> Fate {
  :carry or :hold_up or :damage_reply => :answered
  :lose_probe                         => :lost_outbound
  :lose_reply or :answer_another_run  => :lost_back
}

type Script = List<Treatment> where 1 <= it.size <= 30
type Retries = Int where 0 <= it <= 3

test "a run assigns every loss rightly, though its opening and closing probes are lost too" (
  first: i8,
  measured: Script,
  opening: Retries,
  closing: Retries,
) {
  script = List.filled(opening, Treatment.lose_probe)
    + [:carry]
    + measured
    + List.filled(closing, Treatment.lose_reply)
  saved = probe_far_end(Options { ..options_for(measured.size), first: u32.wrap(first) }, script)
  expect losses.fates(saved) == measured.map(treatment => fate_after(treatment))
}

test "the maps leave just a long outage's oldest losses unproved, and the counts settle those" {
  (treatment, outbound, back) = each((Treatment.lose_probe, 300, 0), (Treatment.lose_reply, 0, 300))
  saved = probe_far_end(options_for(301), [Treatment.carry] + List.filled(300, treatment))

  by_maps = losses.fates(saved)
  expect by_maps[..45].all(fate => fate is :lost_unproved) and by_maps[300] == :answered
  expect by_maps[45..300].all(fate => fate == fate_after(treatment))
  expect totals_in(saved) == [301, 1, outbound, back, 0]
}

test "damage to a reply's padding is saved" {
  saved = probe_far_end(options_for(2), [:carry, :damage_reply])
  expect saved.replies.map(heard => heard.damaged_bytes) == [0, 1, 0, 0]
}

test "the closing probe waits, so that it doesn't make a slow probe too late" {
  saved = probe_far_end(Options { ..options_for(1), wait: 3s }, [])
  expect saved.replies[2].reply.arrived - saved.departures[0].probe.at >= 3s
}

test "a run with no pauses reads the replies that are waiting" {
  _ = probe_far_end(Options { ..options_for(3), interval: 0s }, [])
  expect Udp.receive_now.calls.size >= 3
}

test "a run doesn't make up for a stall with a burst" {
  saved = with Udp = Stalling { until: Clock.now() + 1s } { probe_far_end(options_for(5), []) }
  times = saved.departures.map(departure => departure.probe.at)
  expect times[1] - times[0] >= 1s and times[2] - times[1] >= 18ms and times[3] - times[2] == 20ms
}

// The network, on a machine that stalls for a second just after the first probe has left.
type Stalling { until: Moment }

Stalling is Udp {
  forward listen, connect, connect_public, write, write_all, send, send_public
  forward receive, reply, reply_all, close

  fn receive_now(self, socket: net.Socket, edit into: List<u8>, max_bytes: Int) -> Udp.receive_now {
    if Clock.now() < @until { Timer.block_core(1s) }
    Udp.receive_now(socket, edit into, max_bytes)
  }
}

// Standard output, on a disk that has room for so many lines.
shared type FillingOutput { room: Int, lost_lines: Int = 0 }

FillingOutput is Stdout {
  fn write(self, _data: [u8]) { panic("a journal isn't buffered") }

  fn write_unbuffered(edit self, data: [u8], _more_ms: Int) -> Stdout.write_unbuffered {
    for _ in data.utf8_lossy().lines() {
      if @room > 0 { @room -= 1 } else { @lost_lines += 1 }
    }

    if @lost_lines > 0 { :failed(:full) } else { :done }
  }

  fn flush(self) -> Stdout.flush { panic("a journal isn't buffered") }
}

// The whole journal has 12 lines.
test "a run fails soon after any line is lost, and succeeds if none is"
    with Stdout = FillingOutput { room: each(0..=12) } {
  sim.set_max_delay(0ms)
  room = Stdout.room
  socket = net.listen_udp("127.0.0.1", 8620)
  code = tasks.cancel_when(() => run(options_for(5)), () => far_end(socket, 0, [])) catch _ { 1 }
  expect code == if Stdout.lost_lines > 0 { 1 } else { 0 }
  expect Stdout.lost_lines <= 2

  // Nothing is sent after the probe that the first lost line belongs to.
  expect Udp.write.calls.count(call => call.result == :sent) == min((room + 1) / 2, 6) + 1
}

test "a probe that this machine refuses twice is listed apart, and isn't a loss" {
  socket = net.listen_udp("127.0.0.1", 8620)
  prober = Prober.connect(options_for(1).to) else panic("the network is up")

  for _ in 0..3 { Udp.write.answer_next(:refused) }
  expect prober.send(1, smallest) is :unsent(_)
  expect prober.send(2, smallest) is :sent(_)

  var datagram = List<u8>()
  _ = Udp.receive(socket, edit datagram, wire.max_datagram_size)
  expect wire.decode_probe(datagram)?.number == 2
}

test "a run fails if its socket does" {
  if each(true, false) { Udp.write.answer_next(:closed) } else { Udp.receive.answer_next(:closed) }
  expect run(options_for(1)) fails SocketFailed {}
}
