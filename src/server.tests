// These tests make the server's own socket misbehave, which a scene in commands/serve.tests can't.
import fake_net

with fake_net

const loopback: Addr = :v4(0x7f00_0001)

fn ask(caller: net.Socket, number: u32) -> Receipt? {
  _ = Udp.write(caller, Probe { number, session: 7, reply_size: 0 }.encode(96))
  var datagram = List<u8>()
  _ = tasks.limit_waits(1s, () => Udp.receive(caller, edit datagram, wire.max_datagram_size))
  wire.decode_reply(datagram)?.receipt
}

test "a reply that can't be sent doesn't stop the server, and the next one shows its probe" {
  socket = net.listen_udp("127.0.0.1", 8620)
  :ok(caller) = Udp.connect("127.0.0.1", 8620) else panic("the network is up")
  if each(false, true) {
    Udp.reply.answer_next(:refused)
  } else {
    // A queue that stays full has no room for the second offer either.
    Udp.reply.answer_next(:timed_out)
    Udp.reply.answer_next(:canceled)
  }

  tasks.cancel_when(
    () => {
      expect ask(caller, 1) is none
      receipt = ask(caller, 2) else panic("there was no reply")
      expect receipt.received == 2 and receipt.seen.finding(1) == :arrived
    },
    () => { _ = answer_probes(socket, loopback) },
  )
}

test "a reply that runs out of time still leaves, once, if there's room for it by then" {
  socket = net.listen_udp("127.0.0.1", 8620)
  :ok(caller) = Udp.connect("127.0.0.1", 8620) else panic("the network is up")
  Udp.reply.answer_next(:timed_out)
  tasks.cancel_when(
    () => {
      expect ask(caller, 1)?.received == 1 and ask(caller, 2)?.received == 2
    },
    () => { _ = answer_probes(socket, loopback) },
  )
}

test "a socket that fails isn't taken for a request to stop" {
  socket = net.listen_udp("127.0.0.1", 8620)
  Udp.receive.answer_next(:refused)
  Udp.receive.answer_next(each(:closed, :malformed))
  expect not answer_probes(socket, loopback) and Udp.receive.calls.size == 2
}

test "an IPv4 probe to [::] leaves no trace, so an IPv6 caller with its id hasn't moved" {
  socket = net.listen_udp("::", 8620)
  :ok(over_ipv4) = Udp.connect("127.0.0.1", 8620) else panic("the network is up")
  :ok(over_ipv6) = Udp.connect("::1", 8620) else panic("the network is up")
  tasks.cancel_when(
    () => {
      first = ask(over_ipv6, 1) else panic("there was no reply")
      expect ask(over_ipv4, 2) is none
      expect ask(over_ipv6, 3) is some(next) and next.epoch == first.epoch and next.received == 2
    },
    () => { _ = answer_probes(socket, :v6(0, 0)) },
  )
}
