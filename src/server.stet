// The reflector: it answers each probe in turn, so replies leave in the order that probes arrive.
import addr { Addr }
import io
import net
import serving
import sockets { Datagrams }
import tasks
import ./fragments
import ./history { History }
import ./pattern
import ./sessions { Sessions, max_sessions }
import ./wire { DatagramSize, Probe, Receipt, Reply }

// No probe is read while a reply waits for room in the send queue, so a long wait would be blamed
// on the way out. So would many short ones, so for a while after a reply is dropped, none waits.
const max_reply_wait = 1ms
const hurry_time = 10ms

// Returns the size nearest to the order that holds a header and is no larger than the probe.
fn reply_size(ordered: u16, probe_size: DatagramSize) -> DatagramSize {
  Int(ordered).clamp(wire.reply_header_size, probe_size)
}

// README.md's description of a probe, in its own figures.
spec fn probe_in(datagram: [u8]) -> Probe? {
  if not (96 <= datagram.size <= 65_535 and datagram.starts_with("NPQ1")) { return none }
  Probe {
    number: try datagram.be32(4),
    session: try datagram.be64(8),
    reply_size: try datagram.be16(16),
  }
}

spec fn receipt_in(answer: List<u8>?) -> Receipt? { (try wire.decode_reply(try answer)).receipt }

// Returns the reply to a datagram that has just arrived, or none if it shouldn't get one.
fn reflect(edit callers: Sessions<net.Peer>, sender: net.Peer, datagram: [u8]) -> List<u8>? {
  claim if result is some(reply) { reply.size <= datagram.size }
  claim never panics

  // Anything but a probe is ignored.
  claim if probe_in(datagram) is none { result is none and identical(callers, old callers) }

  // A probe is answered unless it's too late, and its reply has its own session's count and map.
  claim if probe_in(datagram) is some(probe) {
    earlier = (old callers).history(sender, probe.session)
    next = callers.history(sender, probe.session)
    has_moved = (old callers).senders.last(probe.session) != sender
    earlier.leads_to(next, probe.number, has_moved, receipt_in(result))
  }

  // No answer goes unnoted, so a caller that comes back to an address can't resume its old epoch.
  claim if probe_in(datagram) is some(probe) {
    noted = if result is none { (old callers).senders.last(probe.session) } else { sender }
    (old callers).senders.leads_to(callers.senders, probe.session, noted)
  }

  // A probe that its caller was told is lost is never answered.
  claim if probe_in(datagram) is some(probe) and result is not none {
    not (old callers).history(sender, probe.session).has_given_up_on(probe.number)
  }

  // A reply names its probe, and has the size that was ordered, as far as that's allowed.
  claim if result is some(bytes) {
    probe_in(datagram) is some(probe)
      and wire.decode_reply(bytes) is some(reply)
      and reply.number == probe.number
      and reply.session == probe.session
      and reply.probe_size == datagram.size
      and bytes.size == min(max(Int(probe.reply_size), 96), datagram.size)
  }

  // A probe never changes another session, though a new one may push it out of a full table.
  claim callers.limit() == (old callers).limit()
  claim if probe_in(datagram) is some(probe) {
    needs_room = (old callers).history(sender, probe.session) == History.empty()
      and (old callers).size() == callers.limit()
    every other: net.Peer {
      every id: u64 {
        (other == sender and id == probe.session)
          or callers.history(other, id) == (old callers).history(other, id)
          or (needs_room and callers.history(other, id) == History.empty())
      }
    }
  }

  arrived = Clock.now()
  started = Clock.monotonic()
  probe_size = try DatagramSize.of(datagram.size)
  probe = try wire.decode_probe(datagram)
  receipt = try callers.record(sender, probe.session, probe.number)
  damage = pattern.find_damage(datagram, wire.probe_header_size, probe.number)
  reply = Reply {
    number: probe.number,
    session: probe.session,
    arrived,
    // The wall clock isn't read again, since it may have jumped.
    departed: arrived + (Clock.monotonic() - started),
    probe_size: u16(probe_size),
    damage,
    receipt,
  }

  reply.encode(reply_size(probe.reply_size, probe_size))
}

fn host_miscounted() -> never { panic("a datagram's size is that of the bytes received") }

// An IPv6 socket serves only IPv6 callers, and an IPv4 one hears no others.
spec fn is_served(own: Addr, caller: net.Peer) -> Bool {
  own is :v4(_) or caller.endpoint()?.address is some(:v6(_, _))
}

fn send(socket: net.Socket, caller: net.Peer, reply: [u8], may_wait: Bool) -> Udp.reply {
  // A reply is always offered, and is only offered again if it didn't leave the first time.
  claim 1 <= Udp.reply.calls.size <= 2
  claim before Udp.reply(_, _, _) { Udp.reply never called or last Udp.reply returned :timed_out }

  if may_wait {
    outcome = tasks.limit_waits(max_reply_wait, () => Udp.reply(socket, caller, reply))

    // On a busy machine, the time can run out before the send is even tried.
    if outcome is not :timed_out { return outcome }
  }

  // A time limit won't do here. With 0s nothing is sent, and any other lasts a millisecond or more.
  tasks.cancel_when(() => Udp.reply(socket, caller, reply), () => { _ = tasks.sleep(0s) })
}

// Returns true if it was canceled, and false if the socket failed.
fn answer_probes(socket: net.Socket, own: Addr) -> Bool {
  // Each reply goes to the sender of the latest datagram, and is no larger than that was.
  claim before Udp.reply(_, to, reply) {
    last Udp.receive returned :ok(size, sender) and to == sender and reply.size <= size
  }

  // There are never more replies than datagrams, and only `send` offers one.
  claim before send(_, _, _, _) { send.calls.size < Udp.receive.calls.size }
  claim never uses Udp.reply except [send]

  // An IPv4 caller of an IPv6 socket gets no reply, and starts no session.
  claim before Udp.reply(_, caller, _) { is_served(own, caller) }
  claim before reflect(_, caller, _) { is_served(own, caller) }

  // Every other datagram is reflected whole, and what comes of it is sent, unchanged, before the
  // next.
  claim before reflect(_, caller, datagram) {
    last Udp.receive(_, received, _) returned :ok(size, sender)
      and caller == sender
      and datagram == received
      and datagram.size == size
  }

  claim before Udp.reply(_, _, reply) { last reflect returned some(bytes) and reply == bytes }
  claim before Udp.receive(_, _, _) {
    reflect.calls.size
        == Udp.receive.calls.count(call => call.result is :ok(_, sender) and is_served(own, sender))
      and send.calls.size == reflect.calls.count(call => call.result is some(some(_)))
  }

  // One table serves for the whole run, and only `reflect` changes it.
  claim before Sessions.new(limit) { limit == 100_000 and reflect never called }
  claim before reflect(table, _, _) {
    reflect never called or (last reflect(left, _, _) returned _ and identical(table, left))
  }

  // No probe is too large to be read, and nothing that a caller sends can stop the server.
  claim before Udp.receive(_, _, max_size) { max_size >= 65_535 }
  claim last Udp.receive returned :closed | :canceled | :malformed
  claim never panics except [host_miscounted]

  var callers = Sessions<net.Peer>(max_sessions)
  var hurry_until = Clock.monotonic()
  var buffer = List<u8>()
  buffer.reserve(wire.max_datagram_size + 1)  // Receiving is faster with room to spare.
  loop {
    buffer.clear()
    match Udp.receive(socket, edit buffer, wire.max_datagram_size) {
      :ok(size, sender) => {
        if size != buffer.size { host_miscounted() }
        if not fragments.can_send_whole(own, sender) { continue }

        // A reply that can't be sent is a loss on the way back, which the next reply will show.
        reply = reflect(edit callers, sender, buffer) else continue
        outcome = send(socket, sender, reply, may_wait: Clock.monotonic() >= hurry_until)
        if outcome is :timed_out | :canceled { hurry_until = Clock.monotonic() + hurry_time }
      }
      :refused | :timed_out => {}
      :closed | :canceled | :malformed => return tasks.is_canceled()
    }
  }
}

// Serves until the process is told to stop, and returns the exit code.
pub fn run(address: net.Address) -> u8 {
  // A reply is the only thing that the server sends.
  claim never uses Udp except [Udp.listen, Udp.receive, Udp.reply]
  claim before answer_probes(_, own) {
    fragments.forbid returned _
      and last Datagrams.local_address returned some(:ip(local, _))
      and own == local.address
  }

  // "Don't fragment" is only set for a socket's own family, so an IPv6 one answers no IPv4 caller.
  claim before Udp.reply(_, caller, _) {
    last Datagrams.local_address returned some(:ip(own, _))
      and not (own.address is :v6(_, _) and caller.endpoint()?.address is some(:v4(_)))
  }

  _serving = serving.begin()
  socket = net.listen_udp(address.host, address.port)
  fragments.forbid(socket)
  bound = Datagrams.local_address(socket)?.endpoint() else return io.report(1, "the socket failed")
  if bound.address is :v6(0, 0) { Log.line("on [::], only IPv6 callers are answered") }
  Console.line("listening on {address.line_with_port(bound.port)}")
  was_told_to_stop = tasks.cancel_when(
    () => answer_probes(socket, bound.address),
    () => { _ = Signal.wait_for_term() },
  )
  if was_told_to_stop { 0 } else { io.report(1, "the socket failed") }
}
