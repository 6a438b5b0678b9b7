// These tests run the real main on a simulated network and clock.
import codec
import net
import sim
import tasks
import server/scenarios {
  CommandResult, checkpoint, run_command, send_sigterm, start_command, wait, udp_connect_to,
  write_bytes, write_file,
}
import ./journal
import ./pattern { Damage }
import ./runs
import ./wire { DatagramSize, Probe, Receipt, Reply }

with scenarios

fn with_server(scenario: fn()) {
  scenarios.run(main, settings: ["serve", "--listen", "127.0.0.1:8090"], scenario)
}

// Sends a datagram, and returns the one that comes back, which is empty if none does.
fn send(caller: Str, datagram: [u8]) -> List<u8> {
  udp_connect_to(caller, 8090)
  write_bytes(caller, datagram, 100ms).bytes()
}

fn probe(number: u32, size: DatagramSize = 200, reply_size: u16 = 0, session: u64 = 7) -> List<u8> {
  Probe { number, session, reply_size }.encode(size)
}

fn reply_to(caller: Str, datagram: [u8]) -> Reply {
  wire.decode_reply(send(caller, datagram)) else panic("there was no reply")
}

test "a reply names its probe, and says when it arrived and left" {
  with_server(() => {
    before = Clock.now()
    reply = reply_to("ann", probe(41))
    expect reply.number == 41 and reply.session == 7 and reply.probe_size == 200
    expect before <= reply.arrived <= reply.departed <= Clock.now()
  })
}

test "a reply is padded to order, but is never larger than its probe" {
  with_server(() => {
    expect send("ann", probe(1, 1000, 0)).size == wire.reply_header_size
    expect send("ann", probe(2, 1000, 999)).size == 999
    expect send("ann", probe(3, 1000, 1000)).size == 1000
    expect send("ann", probe(4, 1000, 1001)).size == 1000
    expect send("ann", probe(5, wire.reply_header_size, 65_535)).size == wire.reply_header_size
  })
}

test "a reply says how much of the probe's padding was damaged, and has clean padding itself" {
  with_server(() => {
    expect reply_to("ann", probe(1)).damage == Damage {}

    var damaged = probe(2, 200, 200)
    damaged[18] ^= 0x80
    damaged[199] ^= 0x01
    reply = send("ann", damaged)
    expect wire.decode_reply(reply)?.damage == Damage { count: 2, first_offset: 18 }
    expect reply[198..] == [200, 201]
  })
}

test "the bytes of a probe and its reply are as README.md lays them out" {
  with_server(() => {
    _ = send("ann", probe(0xffff_ff02))
    header = codec.from_hex("4e505131" + "00000001" + "0000000000000007" + "0062") else panic("hex")
    reply = codec.hex(send("ann", header + List.filled_by(82, i => u8(19 + i))))
    expect reply[..32] == "4e504131" + "00000001" + "0000000000000007"
    expect reply[64..80] == "0064" + "0000" + "0000" + "0000"
    expect reply[96..128] == "0000000000000001" + "00000002" + "00000001"
    expect reply[128..] == "8{"0".repeat(62)}1" + "6162"
  })
}

test "a duplicate is answered but not counted, even when the numbers wrap around" {
  with_server(() => {
    numbers = [u32(0xffff_fffe), 0xffff_fffe, 1, 0xffff_ffff, 0xffff_fffe, 1]
    receipts = numbers.map(number => reply_to("ann", probe(number)).receipt)
    expect receipts.map(receipt => receipt.received) == [1, 1, 2, 3, 3, 3]
    expect receipts.map(receipt => receipt.is_duplicate) == [false, true, false, false, true, true]
    expect receipts.map(receipt => receipt.serial) == [0, 1, 2, 3, 4, 5]
    expect receipts[5].seen.words == [0b1101, 0, 0, 0]
  })
}

test "a probe that a map has given up on gets no reply" {
  with_server(() => {
    _ = send("ann", probe(0))
    expect reply_to("ann", probe(65)).receipt.seen.finding(1) == :missed
    expect send("ann", probe(1)).is_empty()
    expect reply_to("ann", probe(2)).receipt.received == 3
  })
}

test "callers that probe at once have separate counts, even with one session id" {
  // A send that the simulation held up would look like a full queue, and its reply be dropped.
  sim.set_max_delay(0ms)
  with_server(() => {
    counts = simulate(only: [], () => tasks.map_index(3, caller => {
      [u32(1), 2, 2, 3].map(number => reply_to("caller-{caller}", probe(number)).receipt.received)
    }))

    for count in counts { expect count == [1, 2, 2, 3] }

    expect reply_to("caller-0", probe(4, session: 8)).receipt.received == 1
  })
}

test "a caller that comes back to an address keeps its count, in a new epoch" {
  with_server(() => {
    before = reply_to("home", probe(1)).receipt
    _ = reply_to("away", probe(2))
    after = reply_to("home", probe(3)).receipt
    expect after.epoch != before.epoch and after.received == 2
    expect reply_to("home", probe(4)).receipt.epoch == after.epoch
  })
}

test "anything but a probe that's large enough gets no reply" {
  with_server(() => {
    reply = send("ann", probe(1, 200, 200))
    expect send("ann", reply).is_empty()
    expect send("ann", probe(2)[..wire.reply_header_size - 1]).is_empty()
    expect send("ann", "x".repeat(200)).is_empty()
    expect send("ann", "N").is_empty()
    expect reply_to("ann", probe(3)).number == 3
  })
}

test "the server stops cleanly when it's told to" {
  with_server(() => {
    _ = reply_to("ann", probe(1))
    since = checkpoint()
    send_sigterm()
    expect since.exit_codes() == [0] and checkpoint().at - since.at < 1000
  })
}

// Returns the receipt for a probe that's sent to port 8620 of `host`, if there's a reply.
fn receipt_from(host: Str, number: u32) -> Receipt? {
  :ok(caller) = Udp.connect(net.any_host(host), 8620) else panic("the network is up")
  _ = Udp.write(caller, probe(number))
  var datagram = List<u8>()
  _ = tasks.limit_waits(1s, () => Udp.receive(caller, edit datagram, wire.max_datagram_size))
  wire.decode_reply(datagram)?.receipt
}

test "a reflector on [::] answers IPv6 callers only, and says so" {
  with_server(() => {
    reflector =
      start_command("serve --listen [{each("::", "0::0", "0:0:0:0:0:0:0:0", "::0.0.0.0")}]:8620")
    wait(1s)
    expect receipt_from("127.0.0.1", 1) is none
    expect receipt_from("::1", 2)?.received == 1
    expect reflector.stderr() == "on [::], only IPv6 callers are answered\n"
  })
}

test "a reflector on any other address answers its own family, and logs nothing" {
  with_server(() => {
    (listen, host) = each(("127.0.0.1", "127.0.0.1"), ("", "127.0.0.1"), ("[::1]", "::1"))
    reflector = start_command("serve --listen {listen}:8620")
    wait(1s)
    expect receipt_from(host, 1)?.received == 1 and reflector.stderr() == ""
  })
}

test "two reflectors serve both families on one port, as README.md says" {
  with_server(() => {
    _reflectors = [
      start_command("serve --listen :8620"),
      start_command("serve --listen [::1]:8620"),
    ]
    wait(1s)
    for host in ["127.0.0.1", "::1"] { expect receipt_from(host, 1)?.received == 1 }
  })
}

test "a run sends its sizes in turn at a steady pace, and saves every reply" {
  with_server(() => {
    run = run_command(
      "probe --to 127.0.0.1:8090 --count 3 --size 500:100 --size 300 --first 4294967294"
    )
    expect run.exit_code == 0 and run.stderr == ""

    saved = journal.of_text(run.stdout)
    sent = saved.departures.map(departure => departure.probe)
    expect sent.map(probe => (probe.number, Int(probe.size)))
      == [(0xffff_ffff, 500), (0, 300), (1, 500)]
    expect sent[2].at - sent[0].at == 40ms

    // The first and last replies open and close the run.
    expect saved.replies.map(each => (each.reply.number, Int(each.size)))
      == [(0xffff_fffe, 96), (0xffff_ffff, 100), (0, 300), (1, 100), (65, 96)]
  })
}

test "a run needn't pause between probes, or after them" {
  with_server(() => {
    run = run_command("probe --to 127.0.0.1:8090 --count 3 --interval 0s --wait 0s")
    expect run.exit_code == 0 and journal.of_text(run.stdout).replies.size == 5
  })
}

test "a ready reader gets each line at once, and a closed pipe ends the run quietly" {
  with_server(() => {
    run = start_command("probe --to 127.0.0.1:8090 --interval 1s")
    wait(1500ms)
    saved = journal.of_text(run.stdout())
    expect saved.was_sent == [true, true] and saved.replies.size == 3
    run.close_output()
    expect run.wait_for_exit(1s) == 141 and run.stderr() == ""
  })
}

test "a run fails if nothing answers" {
  with_server(() => {
    run = run_command("probe --to 127.0.0.1:9")
    expect run.exit_code == 1 and run.stdout == "" and run.stderr == "the reflector didn't answer\n"
  })
}

test "a run's options are checked" {
  with_server(() => {
    option = each("--size 95", "--size 200:201", "--size 65536", "--count 0", "--interval=-1s")
    expect run_command("probe --to 127.0.0.1:8090 {option}").exit_code == 2
  })
}

test "an IPv4 address in IPv6 form is a bad option, however it's spelled" {
  with_server(() => {
    option = each("serve --listen", "probe --to")
    host = each("::ffff:127.0.0.1", "::FFFF:7f00:1", "0:0:0:0:0:ffff:127.0.0.1", "::ffff:0.0.0.0")
    run = start_command("{option} [{host}]:8620")
    expect run.wait_for_exit(60s) == 2 and run.stdout() == ""
    expect run.stderr().contains("give the plain IPv4 address")
  })
}

test "an address is refused just if it would make an IPv6 socket send IPv4 packets" (
  bytes: [u8; 4],
) {
  dotted = bytes.map(byte => "{byte}").join(".")
  digits = codec.hex(bytes)
  with_server(() => {
    expect run_command("probe --to {dotted}:9").exit_code == 1
    for ending in [dotted, "{digits[..4]}:{digits[4..]}"] {
      for prefix in ["::ffff:", "0000:0::0:FFFF:"] {
        expect run_command("probe --to [{prefix}{ending}]:9").exit_code == 2
        expect start_command("serve --listen [{prefix}{ending}]:9").wait_for_exit(1s) == 2
      }

      // These only look alike, and their packets are IPv6 ones.
      for prefix in ["64:ff9b::", "2001:db8::ffff:"] {
        expect run_command("probe --to [{prefix}{ending}]:9").exit_code == 1
      }
    }
  })
}

test "a run's journal is reported on from a file or from standard input" {
  with_server(() => {
    saved = run_command("probe --to 127.0.0.1:8090 --count 5").stdout
    write_file("run.txt", saved)
    result = run_command("report run.txt")
    expect result.exit_code == 0 and result.stdout.contains("answered                  5  100.00%")
    expect run_command("report", input: saved) == result
  })
}

// The built program saved this, with `--count 3 --size 200:100 --size 65535`.
const sample_journal: [u8] = embed "sample_journal.txt"

test "a journal that an earlier version saved is still read" {
  with_server(() => {
    result = run_command("report", input: sample_journal.utf8_lossy())
    expect result.exit_code == 0 and result.stdout.contains("answered                  2  100.00%")
    expect result.stdout.contains("on the way out   0.015   0.049  0.081  0.082   0.067")
    expect result.stdout.contains("on the way back  0.010   0.028  0.045  0.045   0.035")
    expect result.stdout.ends_with("The largest to arrive had 200 bytes, and none of 65535 did.\n")
  })
}

fn failure(message: Str) -> CommandResult { CommandResult { exit_code: 1, stderr: "{message}\n" } }

test "a journal that can't be trusted gets no figures" {
  command = each("report", "outages")
  with_server(() => {
    expect run_command(command) == failure("the journal has no probes")
    expect run_command(command, input: "probe 1 1 96 96\n\nprobe 2 2 96")
      == failure("error: line 3 isn't a probe or a reply")

    saved = run_command("probe --to 127.0.0.1:8090 --count 1").stdout
    other = run_command("probe --to 127.0.0.1:8090 --count 1").stdout
    expect run_command(command, input: saved + other)
      == failure("error: line 5 is a reply from another run")
    expect run_command("{command} missing.txt").exit_code == 1
  })
}

test "outages of a second or more are listed, from a file or from standard input" {
  path = runs.thousand_probes(place => {
    if place is 101..=149 | 201..=250 { :lost_outbound } else { :answered }
  })

  saved = path.journal_text()
  with_server(() => {
    write_file("run.txt", saved)
    result = run_command("outages run.txt")
    expect result.exit_code == 0 and result.stderr == ""
    expect result.stdout.ends_with("\nOutages: 1, for 1.000 of 19.980 seconds.\n")
    expect run_command("outages", input: saved) == result
    expect run_command("outages --min 980ms run.txt").stdout
      .ends_with("\nOutages: 2, for 1.980 of 19.980 seconds.\n")
  })
}

test "a run without outages gets one line, and a negative --min is a bad option" {
  saved = runs.thousand_probes(_ => :answered).journal_text()
  with_server(() => {
    expect run_command(each("outages", "outages --min 0s"), input: saved)
      == CommandResult { exit_code: 0, stdout: "Outages: 0, for 0.000 of 19.980 seconds.\n" }

    refused = run_command("outages --min=-1s", input: saved)
    expect refused.exit_code == 2 and refused.stdout == ""
  })
}

test "if the reflector stops partway through, the losses after that aren't assigned" {
  with_server(() => {
    reflector = start_command("serve --listen 127.0.0.1:8091")
    wait(1s)
    run = start_command("probe --to 127.0.0.1:8091 --count 10 --interval 1s")
    wait(3500ms)
    reflector.signal(:term)
    expect run.wait_for_exit(60s) == 0
    expect run.stderr()
      == "the reflector has stopped answering, so the last losses can't be assigned\n"

    figures = run_command("report", input: run.stdout()).stdout
    expect figures.contains("answered                   4  40.00%")
    expect figures.contains("lost, direction unproved   6  60.00%")
  })
}

// Each time is the seconds past 09:00, or is empty if its option is left out.
fn report_on(saved: Str, from: Str = "", until: Str = "") -> CommandResult {
  var command = "report"
  if from != "" { command.add(" --from '2027-01-06 09:00:{from}'") }
  if until != "" { command.add(" --until '2027-01-06 09:00:{until}'") }
  run_command(command, input: saved)
}

// Returns the rows below a table's title, with one space between cells.
fn rows_of(result: CommandResult, title: Str) -> List<Text> {
  section = result.stdout.split_text("\n\n").first_where(each => each.starts_with(title))
    else panic("the report has that table")
  section.lines()[1..].map(line => line.words().list().join(" "))
}

// Returns how many were sent, answered, lost on the way out, lost on the way back, and unproved.
fn printed_totals(result: CommandResult) -> List<Int> {
  expect result.exit_code == 0 and result.stderr == ""
  result.stdout.lines()[..5].map(line => line.words().filter_map(word => word.to_int())[0])
}

test "a part has the losses of the probes from its start, and before its end" {
  saved = runs
    .thousand_probes(place => match place {
      100 | 101 | 150 => :lost_outbound
      200 | 201 => :lost_back
      else => :answered
    })
    .journal_text()

  with_server(() => {
    expect printed_totals(report_on(saved, until: "02")) == [100, 99, 1, 0, 0]
    middle = report_on(saved, "02", "04")
    expect printed_totals(middle) == [100, 97, 2, 1, 0] and middle.stdout.contains(" 97  97.00%\n")
    expect printed_totals(report_on(saved, from: "04")) == [800, 799, 0, 1, 0]
    expect printed_totals(report_on(saved, "02.001", "04.001")) == [100, 97, 1, 2, 0]
  })
}

test "each part of a long outage keeps its direction, in the totals and by size" {
  saved = runs.outbound_outage().journal_text()
  with_server(() => {
    early = report_on(saved, until: "04")
    expect printed_totals(early) == [200, 100, 100, 0, 0]
    expect rows_of(early, "Bytes on the way out") == ["96 50 50 0", "1400 50 50 0"]
    expect printed_totals(report_on(saved, from: "04")) == [800, 400, 400, 0, 0]

    first = report_on(saved, until: "00.020")
    expect printed_totals(first) == [1, 1, 0, 0, 0] and not first.stdout.contains("Bytes")
  })
}

test "an outage isn't reported as a size limit" {
  route = each(runs.Route.lost_outbound, :lost_back, :refused)
  saved = runs
    .thousand_probes(place => if place is 102..=600 { route } else { :answered }, [96, 1400])
    .journal_text()

  with_server(() => {
    result = report_on(saved, "02", "12")
    expect rows_of(result, "Bytes on the way {if route is :lost_back { "back" } else { "out" }}")
      == if route is :refused {
        ["96 1 0 0 249 refused by this machine", "1400 0 0 0 250 refused by this machine"]
      } else {
        ["96 1 249 0", "1400 0 250 0"]
      }

    expect not result.stdout.contains("The largest")
  })
}

test "a part has a size limit if at least half of its small packets arrived" {
  limit = "The largest to arrive had 96 bytes, and none of 1400 did."
  all_lost = runs
    .thousand_probes(place => if place is 102..=600 { :lost_outbound } else { :answered }, [
      96, 1400,
    ])
    .journal_text()
  large_lost = runs
    .thousand_probes(
      place => if place is 102..=600 and place % 2 == 0 { :lost_outbound } else { :answered },
      [96, 1400],
    )
    .journal_text()

  with_server(() => {
    expect rows_of(report_on(all_lost, "02", "02.080"), "Bytes on the way out")
      == ["96 1 1 0", "1400 0 2 0", limit]
    expect rows_of(report_on(all_lost, "02", "02.100"), "Bytes on the way out")
      == ["96 1 2 0", "1400 0 2 0"]
    expect rows_of(report_on(large_lost, "02", "12"), "Bytes on the way out")
      == ["96 250 0 0", "1400 0 250 0", limit]
  })
}

test "a part that has no replies has no delays, and may lie across the wrap" {
  saved = runs
    .thousand_probes(
      place => if place is 101..=600 { :lost_back } else { :answered },
      first: 4_294_967_096,
    )
    .journal_text()

  with_server(() => {
    result = report_on(saved, "03", "05")
    expect printed_totals(result) == [100, 0, 0, 100, 0] and not result.stdout.contains("Delay")
  })
}

test "a part's delay and jitter come from its own probes" {
  saved =
    runs.thousand_timed_probes(place => (if place > 500 { 5ms } else { 1ms }, 1ms)).journal_text()
  with_server(() => {
    expect rows_of(report_on(saved, from: "10"), "Delay")[1]
      == "on the way out 5.000 5.000 5.000 5.000 0.000"
    expect rows_of(report_on(saved, "09.980", "10.020"), "Delay")[1]
      == "on the way out 1.000 3.000 4.960 5.000 4.000"
  })
}

test "a packet is reordered in its own part, though one from the next part overtook it" {
  saved = runs
    .thousand_timed_probes(place => match place {
      100 => (30ms, 1ms)
      200 => (1ms, 30ms)
      else => (1ms, 1ms)
    })
    .journal_text()

  with_server(() => {
    (early, middle) = (report_on(saved, until: "02"), report_on(saved, "02", "04"))
    expect rows_of(early, "Packets") == ["on the way out 1 0 0", "on the way back 0 0 0"]
    expect rows_of(middle, "Packets") == ["on the way out 0 0 0", "on the way back 1 0 0"]
    expect printed_totals(early) == [100, 100, 0, 0, 0]
      and printed_totals(middle) == [100, 100, 0, 0, 0]
    expect rows_of(report_on(saved, from: "04"), "Packets")
      == ["on the way out 0 0 0", "on the way back 0 0 0"]
  })
}

test "a part counts its own refused probes, and needs no others" {
  saved = runs
    .thousand_probes(place => if place is 101..=200 { :refused } else { :answered })
    .journal_text()
  with_server(() => {
    mixed = report_on(saved, "03", "05")
    expect printed_totals(mixed) == [50, 50, 0, 0, 0]
    expect rows_of(mixed, "Probes sent")[4] == "Refused by this machine 50"

    refused = report_on(saved, "02", "04")
    expect printed_totals(refused) == [0, 0, 0, 0, 0]
    expect rows_of(refused, "Probes sent")[4] == "Refused by this machine 100"
    expect not report_on(saved, from: "04").stdout.contains("Refused")
  })
}

test "times that cover every probe give the whole run's report" {
  saved = each(
    runs.thousand_probes(_ => :answered),
    runs.mixed_outage(),
    runs.outage_with_refusals(),
  ).journal_text()
  with_server(() => {
    whole = report_on(saved)
    expect whole.exit_code == 0 and report_on(saved, "00", "20") == whole
  })
}

test "a part gets no figures if it has no probes, or if any line of the journal is bad" {
  saved = runs.thousand_probes(_ => :answered).journal_text()
  with_server(() => {
    expect report_on(saved, from: "20") == failure("no probes in that time")
    expect report_on(saved, until: "00") == failure("no probes in that time")
    expect report_on(saved + "bad\n", until: "02")
      == failure("error: line 2003 isn't a probe or a reply")
    expect report_on("", until: "02") == failure("the journal has no probes")
  })
}

test "a time that can't be read, or a period that doesn't run forward, is a bad option" {
  with_server(() => {
    for (options, message) in [
      ("--from '2027-01-06 09:00:04' --until '2027-01-06 09:00:04'", "has to be after --from"),
      ("--from '2027-01-06 09:00:04' --until '2027-01-06 09:00:02'", "has to be after --from"),
      ("--from 09:00:02", "a real day and time"),
      ("--from '2027-01-06 09:00:02.5'", "a real day and time"),
      ("--from '2027-02-29 09:00:00'", "a real day and time"),
      ("--until '2027-01-06 24:00:00'", "a real day and time"),
      ("--until ''", "a real day and time"),
    ] {
      result = run_command("report {options}", input: sample_journal)
      expect result.exit_code == 2 and result.stdout == "" and result.stderr.contains(message)
    }
  })
}
