// The reflector: it answers each probe in turn, so replies leave in the order that probes arrive.
import io
import net
import serving
import sockets { Datagrams }
import tasks
import ./fragments
import ./pattern
import ./sessions { Sessions, max_sessions }
import ./wire { DatagramSize, Reply }

// Returns the size nearest to the order that holds a header and is no larger than the probe.
fn reply_size(ordered: u16, probe_size: DatagramSize) -> DatagramSize {
  Int(ordered).clamp(wire.reply_header_size, probe_size)
}

// Returns the reply to a datagram that has just arrived, or none if it shouldn't get one.
fn reflect(edit callers: Sessions<net.Peer>, sender: net.Peer, datagram: [u8]) -> List<u8>? {
  claim if result is some(reply) { reply.size <= datagram.size }
  claim never panics

  arrived = Clock.now()
  started = Clock.monotonic()
  probe_size = try DatagramSize.of(datagram.size)
  probe = try wire.decode_probe(datagram)
  receipt = try callers.record(sender, probe.session, probe.number)
  damage = pattern.find_damage(datagram, wire.probe_header_size, probe.number)
  reply = Reply {
    number: probe.number,
    session: probe.session,
    arrived,
    // The wall clock isn't read again, since it may have jumped.
    departed: arrived + (Clock.monotonic() - started),
    probe_size: u16(probe_size),
    damage,
    receipt,
  }

  reply.encode(reply_size(probe.reply_size, probe_size))
}

// Returns true if it was canceled, and false if the socket failed.
fn answer_probes(socket: net.Socket) -> Bool {
  // Each reply goes to the sender of the latest datagram, and is no larger than that was.
  claim before Udp.reply(_, to, reply) {
    last Udp.receive returned :ok(size, sender) and to == sender and reply.size <= size
  }

  claim before Udp.reply(_, _, _) { Udp.reply.calls.size < Udp.receive.calls.size }

  var callers = Sessions<net.Peer>(max_sessions)
  var buffer = List<u8>()
  buffer.reserve(wire.max_datagram_size + 1)  // Receiving is faster with room to spare.
  loop {
    buffer.clear()
    match Udp.receive(socket, edit buffer, wire.max_datagram_size) {
      :ok(size, sender) => {
        // A reply that can't be sent is a loss on the way back, which the next reply will show.
        if reflect(edit callers, sender, buffer[..size]) is some(reply) {
          _ = Udp.reply(socket, sender, reply)
        }
      }
      :refused | :timed_out => {}
      :closed | :canceled | :malformed => return tasks.is_canceled()
    }
  }
}

// Serves until the process is told to stop, and returns the exit code.
pub fn run(address: net.Address) -> u8 {
  _serving = serving.begin()
  socket = net.listen_udp(address.host, address.port)
  fragments.forbid(socket)
  bound = Datagrams.local_address(socket)?.endpoint() else return io.report(1, "the socket failed")
  Console.line("listening on {address.line_with_port(bound.port)}")
  was_told_to_stop =
    tasks.cancel_when(() => answer_probes(socket), () => { _ = Signal.wait_for_term() })
  if was_told_to_stop { 0 } else { io.report(1, "the socket failed") }
}
