// These tests run the real main on a simulated network and clock.
import server/scenarios { checkpoint, send_sigterm, udp_connect_to, write_bytes }
import ./pattern { Damage }
import ./wire { DatagramSize, Probe, Reply }

with scenarios

fn with_server(scenario: fn()) {
  scenarios.run(main, settings: ["serve", "--listen", "127.0.0.1:8090"], scenario)
}

// Sends a datagram, and returns the one that comes back, which is empty if none does.
fn send(caller: Str, datagram: [u8]) -> List<u8> {
  udp_connect_to(caller, 8090)
  write_bytes(caller, datagram, 100ms).bytes()
}

fn probe(number: u32, size: DatagramSize = 200, reply_size: u16 = 0, session: u64 = 7) -> List<u8> {
  Probe { number, session, reply_size }.encode(size)
}

fn reply_to(caller: Str, datagram: [u8]) -> Reply {
  wire.decode_reply(send(caller, datagram)) else panic("there was no reply")
}

test "a reply names its probe, and says when it arrived and left" {
  with_server(() => {
    before = Clock.now()
    reply = reply_to("ann", probe(41))
    expect reply.number == 41 and reply.session == 7 and reply.probe_size == 200
    expect before <= reply.arrived <= reply.departed <= Clock.now()
  })
}

test "a reply is padded to order, but is never larger than its probe" {
  with_server(() => {
    expect send("ann", probe(1, 1000, 0)).size == wire.reply_header_size
    expect send("ann", probe(2, 1000, 999)).size == 999
    expect send("ann", probe(3, 1000, 1000)).size == 1000
    expect send("ann", probe(4, 1000, 1001)).size == 1000
    expect send("ann", probe(5, wire.reply_header_size, 65_535)).size == wire.reply_header_size
  })
}

test "a reply says how much of the probe's padding was damaged, and has clean padding itself" {
  with_server(() => {
    expect reply_to("ann", probe(1)).damage == Damage {}

    var damaged = probe(2, 200, 200)
    damaged[18] ^= 0x80
    damaged[199] ^= 0x01
    reply = send("ann", damaged)
    expect wire.decode_reply(reply)?.damage == Damage { count: 2, first_offset: 18 }
    expect reply[198..] == [200, 201]
  })
}

test "anything but a probe that's large enough gets no reply" {
  with_server(() => {
    reply = send("ann", probe(1, 200, 200))
    expect send("ann", reply).is_empty()
    expect send("ann", probe(2)[..wire.reply_header_size - 1]).is_empty()
    expect send("ann", "x".repeat(200)).is_empty()
    expect send("ann", "N").is_empty()
    expect reply_to("ann", probe(3)).number == 3
  })
}

test "the server stops cleanly when it's told to" {
  with_server(() => {
    _ = reply_to("ann", probe(1))
    since = checkpoint()
    send_sigterm()
    expect since.exit_codes() == [0] and checkpoint().at - since.at < 1000
  })
}
