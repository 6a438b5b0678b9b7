// These tests make the server's own socket misbehave, which a scene in main.tests can't.
import fake_net

with fake_net

fn ask(caller: net.Socket, number: u32) -> Receipt? {
  _ = Udp.write(caller, Probe { number, session: 7, reply_size: 0 }.encode(96))
  var datagram = List<u8>()
  _ = tasks.limit_waits(1s, () => Udp.receive(caller, edit datagram, wire.max_datagram_size))
  wire.decode_reply(datagram)?.receipt
}

test "a reply that can't be sent doesn't stop the server, and the next one shows its probe" {
  socket = net.listen_udp("127.0.0.1", 8620)
  :ok(caller) = Udp.connect("127.0.0.1", 8620) else panic("the network is up")
  Udp.reply.answer_next(each(:refused, :timed_out))
  tasks.cancel_when(
    () => {
      expect ask(caller, 1) is none
      receipt = ask(caller, 2) else panic("there was no reply")
      expect receipt.received == 2 and receipt.seen.finding(1) == :arrived
    },
    () => { _ = answer_probes(socket) },
  )
}

test "a socket that fails isn't taken for a request to stop" {
  socket = net.listen_udp("127.0.0.1", 8620)
  Udp.receive.answer_next(:refused)
  Udp.receive.answer_next(each(:closed, :malformed))
  expect not answer_probes(socket) and Udp.receive.calls.size == 2
}
