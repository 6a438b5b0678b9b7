// These tests run `serve` through the real main.
import codec
import net
import sim
import tasks
import server/scenarios {
  checkpoint, send_sigterm, start_command, udp_connect_to, wait, write_bytes,
}
import /src/main { with_server }
import /src/pattern { Damage }
import /src/wire { DatagramSize, Probe, Receipt, Reply }

with scenarios

// Sends a datagram, and returns the one that comes back, which is empty if none does.
fn send(caller: Str, datagram: [u8]) -> List<u8> {
  udp_connect_to(caller, 8090)
  write_bytes(caller, datagram, 100ms).bytes()
}

fn probe(number: u32, size: DatagramSize = 200, reply_size: u16 = 0, session: u64 = 7) -> List<u8> {
  Probe { number, session, reply_size }.encode(size)
}

fn reply_to(caller: Str, datagram: [u8]) -> Reply {
  wire.decode_reply(send(caller, datagram)) else panic("there was no reply")
}

// Returns the receipt for a probe that's sent to port 8620 of `host`, if there's a reply.
fn receipt_from(host: Str, number: u32) -> Receipt? {
  :ok(caller) = Udp.connect(net.any_host(host), 8620) else panic("the network is up")
  _ = Udp.write(caller, probe(number))
  var datagram = List<u8>()
  _ = tasks.limit_waits(1s, () => Udp.receive(caller, edit datagram, wire.max_datagram_size))
  wire.decode_reply(datagram)?.receipt
}

test "a reply names its probe, and says when it arrived and left" {
  with_server(() => {
    before = Clock.now()
    reply = reply_to("ann", probe(41))
    expect reply.number == 41 and reply.session == 7 and reply.probe_size == 200
    expect before <= reply.arrived <= reply.departed <= Clock.now()
  })
}

test "a reply is padded to order, but is never larger than its probe" {
  with_server(() => {
    expect send("ann", probe(1, 1000, 0)).size == wire.reply_header_size
    expect send("ann", probe(2, 1000, 999)).size == 999
    expect send("ann", probe(3, 1000, 1000)).size == 1000
    expect send("ann", probe(4, 1000, 1001)).size == 1000
    expect send("ann", probe(5, wire.reply_header_size, 65_535)).size == wire.reply_header_size
  })
}

test "a reply says how much of the probe's padding was damaged, and has clean padding itself" {
  with_server(() => {
    expect reply_to("ann", probe(1)).damage == Damage {}

    var damaged = probe(2, 200, 200)
    damaged[18] ^= 0x80
    damaged[199] ^= 0x01
    reply = send("ann", damaged)
    expect wire.decode_reply(reply)?.damage == Damage { count: 2, first_offset: 18 }
    expect reply[198..] == [200, 201]
  })
}

test "the bytes of a probe and its reply are as README.md lays them out" {
  with_server(() => {
    _ = send("ann", probe(0xffff_ff02))
    header = codec.from_hex("4e505131" + "00000001" + "0000000000000007" + "0062") else panic("hex")
    reply = codec.hex(send("ann", header + List.filled_by(82, i => u8(19 + i))))
    expect reply[..32] == "4e504131" + "00000001" + "0000000000000007"
    expect reply[64..80] == "0064" + "0000" + "0000" + "0000"
    expect reply[96..128] == "0000000000000001" + "00000002" + "00000001"
    expect reply[128..] == "8{"0".repeat(62)}1" + "6162"
  })
}

test "a duplicate is answered but not counted, even when the numbers wrap around" {
  with_server(() => {
    numbers = [u32(0xffff_fffe), 0xffff_fffe, 1, 0xffff_ffff, 0xffff_fffe, 1]
    receipts = numbers.map(number => reply_to("ann", probe(number)).receipt)
    expect receipts.map(receipt => receipt.received) == [1, 1, 2, 3, 3, 3]
    expect receipts.map(receipt => receipt.is_duplicate) == [false, true, false, false, true, true]
    expect receipts.map(receipt => receipt.serial) == [0, 1, 2, 3, 4, 5]
    expect receipts[5].seen.words == [0b1101, 0, 0, 0]
  })
}

test "a probe that a map has given up on gets no reply" {
  with_server(() => {
    _ = send("ann", probe(0))
    expect reply_to("ann", probe(65)).receipt.seen.finding(1) == :missed
    expect send("ann", probe(1)).is_empty()
    expect reply_to("ann", probe(2)).receipt.received == 3
  })
}

test "callers that probe at once have separate counts, even with one session id" {
  // A send that the simulation held up would look like a full queue, and its reply be dropped.
  sim.set_max_delay(0ms)
  with_server(() => {
    counts = simulate(only: [], () => tasks.map_index(3, caller => {
      [u32(1), 2, 2, 3].map(number => reply_to("caller-{caller}", probe(number)).receipt.received)
    }))

    for count in counts { expect count == [1, 2, 2, 3] }

    expect reply_to("caller-0", probe(4, session: 8)).receipt.received == 1
  })
}

test "a caller that comes back to an address keeps its count, in a new epoch" {
  with_server(() => {
    before = reply_to("home", probe(1)).receipt
    _ = reply_to("away", probe(2))
    after = reply_to("home", probe(3)).receipt
    expect after.epoch != before.epoch and after.received == 2
    expect reply_to("home", probe(4)).receipt.epoch == after.epoch
  })
}

test "anything but a probe that's large enough gets no reply" {
  with_server(() => {
    reply = send("ann", probe(1, 200, 200))
    expect send("ann", reply).is_empty()
    expect send("ann", probe(2)[..wire.reply_header_size - 1]).is_empty()
    expect send("ann", "x".repeat(200)).is_empty()
    expect send("ann", "N").is_empty()
    expect reply_to("ann", probe(3)).number == 3
  })
}

test "the server stops cleanly when it's told to" {
  with_server(() => {
    _ = reply_to("ann", probe(1))
    since = checkpoint()
    send_sigterm()
    expect since.exit_codes() == [0] and checkpoint().at - since.at < 1000
  })
}

test "a reflector on [::] answers IPv6 callers only, and says so" {
  with_server(() => {
    reflector =
      start_command("serve --listen [{each("::", "0::0", "0:0:0:0:0:0:0:0", "::0.0.0.0")}]:8620")
    wait(1s)
    expect receipt_from("127.0.0.1", 1) is none
    expect receipt_from("::1", 2)?.received == 1
    expect reflector.stderr() == "on [::], only IPv6 callers are answered\n"
  })
}

test "a reflector on any other address answers its own family, and logs nothing" {
  with_server(() => {
    (listen, host) = each(("127.0.0.1", "127.0.0.1"), ("", "127.0.0.1"), ("[::1]", "::1"))
    reflector = start_command("serve --listen {listen}:8620")
    wait(1s)
    expect receipt_from(host, 1)?.received == 1 and reflector.stderr() == ""
  })
}

test "two reflectors serve both families on one port, as README.md says" {
  with_server(() => {
    _reflectors = [
      start_command("serve --listen :8620"),
      start_command("serve --listen [::1]:8620"),
    ]
    wait(1s)
    for host in ["127.0.0.1", "::1"] { expect receipt_from(host, 1)?.received == 1 }
  })
}
