// The saved record of a run: a line for each probe and each reply, in the order that they happened.
import codec
import io
import ./wire { DatagramSize, Reply }

pub data Sent { at: Moment, number: u32, size: DatagramSize, reply_size: DatagramSize }
  where reply_size <= size

pub data Heard {
  at: Moment,
  size: DatagramSize,
  damaged_bytes: u16,  // in the reply's own padding
  reply: Reply,
}

pub type Entry =
  | sent(Sent)
  | unsent(Sent)  // The caller's own machine refused the probe.
  | heard(Heard)

// A probe, and how many replies had been saved when it left.
pub data Departure { probe: Sent, replies_before: Size }

// A whole journal, which is of one session and sends no number twice.
pub type Journal {
  pub readonly departures: List<Departure> = [],
  pub readonly unsent: List<Sent> = [],
  pub readonly was_sent: List<Bool> = [],  // for each probe in order, whether sent or refused
  pub readonly replies: List<Heard> = [],
  pub readonly positions: Map<u32, Size> = Map(),                 // of the departures, by number
  pub readonly entries: ProofOnly<List<Entry>> = proof_only([]),  // all that was added, in order
}
  // No entry is lost, repeated or moved.
  claim @departures.map(departure => departure.probe) == probes_in(@entries)
  claim @unsent == unsent_in(@entries)
  claim @replies == replies_in(@entries)

  // A departure's `replies_before` counts just the replies that are on earlier lines.
  claim every line, entry in @entries {
    if entry is :sent(probe) {
      @departures.get(probes_in(@entries[..line]).size) is some(departure)
        and departure.probe == probe
        and departure.replies_before == replies_in(@entries[..line]).size
    }
  }

  // `was_sent` merges the departures and the refused probes back into the order of their lines.
  claim @was_sent.size == probe_lines(@entries).size == @departures.size + @unsent.size
  claim @was_sent.count_of(true) == @departures.size
  claim every place, entry in probe_lines(@entries) {
    sent = @was_sent[..place].count_of(true)
    if @was_sent[place] {
      entry is :sent(probe) and @departures.get(sent)?.probe == probe
    } else {
      entry is :unsent(probe) and @unsent.get(place - sent) == probe
    }
  }

  claim every index, each in @departures { @positions.get(each.probe.number) == index }
  claim every number, index in @positions { @departures.get(index)?.probe.number == number }
  claim every i in 0..@departures.size {
    every j in 0..i { @departures[i].probe.number != @departures[j].probe.number }
  }

  claim every heard in @replies { heard.reply.session == @replies[0].reply.session }

pub spec fn probes_in(entries: [Entry]) -> [Sent] {
  entries.filter_map(entry => if entry is :sent(probe) { probe } else { none })
}

spec fn unsent_in(entries: [Entry]) -> [Sent] {
  entries.filter_map(entry => if entry is :unsent(probe) { probe } else { none })
}

pub spec fn replies_in(entries: [Entry]) -> [Heard] {
  entries.filter_map(entry => if entry is :heard(heard) { heard } else { none })
}

pub spec fn probe_lines(entries: [Entry]) -> [Entry] {
  entries.filter(entry => entry is not :heard(_))
}

pub table Flaw    | message: Literal {
  unreadable      | "isn't a probe or a reply"
  repeated_number | "sends a number for the second time"
  other_session   | "is a reply from another run"
}

pub fn Journal.new() -> Journal {
  claim result.entries == []

  Journal {}
}

pub fn Journal.add(edit self, entry: Entry) fails Flaw {
  claim @entries == if succeeds { old @entries + [entry] } else { old @entries }
  claim fails == match entry {
    :sent(probe) => (old @departures).any(earlier => earlier.probe.number == probe.number)
    :unsent(_) => false
    :heard(heard) => (old @replies).any(earlier => earlier.reply.session != heard.reply.session)
  }

  claim never panics

  match entry {
    :sent(probe) => {
      if @positions.has(probe.number) { fail :repeated_number }
      @positions[probe.number] = @departures.size
      @departures.push(Departure { probe, replies_before: @replies.size })
      @was_sent.push(true)
    }
    :unsent(probe) => {
      @unsent.push(probe)
      @was_sent.push(false)
    }
    :heard(heard) => {
      if @replies.first() is some(first) and first.reply.session != heard.reply.session {
        fail :other_session
      }

      @replies.push(heard)
    }
  }

  @entries = proof_only(@entries + [entry])
}

pub fn Journal.has_probes(self) -> Bool { not (@departures.is_empty() and @unsent.is_empty()) }

fn Sent.fields(self) -> Text { "{@at.micros()} {@number} {@size} {@reply_size}" }

pub fn Entry.line(self) -> Text {
  match self {
    :sent(probe) => "probe {probe.fields()}"
    :unsent(probe) => "unsent {probe.fields()}"
    :heard(heard) => {
      header = codec.hex(heard.reply.encode(wire.reply_header_size))
      "reply {heard.at.micros()} {heard.size} {heard.damaged_bytes} {header}"
    }
  }
}

pub fn parse_line(line: [u8]) -> Entry? {
  [kind, time, first, second, third] = line.words().list() else return none
  at = try Moment.checked_from_micros(try time.to_int())
  match kind {
    "probe" => :sent(try parse_sent(at, first, second, third))
    "unsent" => :unsent(try parse_sent(at, first, second, third))
    "reply" => :heard(try parse_heard(at, first, second, third))
    else => none
  }
}

fn parse_sent(at: Moment, number: [u8], size: [u8], reply_size: [u8]) -> Sent? {
  outbound = try wire.parse_size(size)
  back = try wire.parse_size(reply_size)
  if back > outbound { return none }
  Sent { at, number: try u32.of(try number.to_int()), size: outbound, reply_size: back }
}

fn parse_heard(at: Moment, size: [u8], damaged_bytes: [u8], header: [u8]) -> Heard? {
  Heard {
    at,
    size: try wire.parse_size(size),
    damaged_bytes: try u16.of(try damaged_bytes.to_int()),
    reply: try wire.decode_reply(try codec.from_hex(header)),
  }
}

// Far longer than any line of a journal, even one that has a whole reply in hex.
const max_line_size = 1 << 20

type BadLine { number: Int, flaw: Flaw }

BadLine is Shown {
  fn text(self) -> LogLine { "line {@number} {@flaw.message}" }
}

fn too_many_lines() -> never { panic("a journal has fewer than 2^63 lines") }

// Reads a file, or else standard input.
pub fn read(path: Path?) -> Journal {
  // Each line that's parsed is added before the next, and a bad one refuses the whole journal.
  claim before Journal.add(_, entry) { last parse_line returned some(parsed) and entry == parsed }

  claim if succeeds {
    Journal.add never failed and result.entries.size == parse_line.calls.size
  }

  var run = Journal(), number = 0
  io.reader_or_stdin(path).each_line(max_line_size, line => {
    number = number.checked_add(1) else too_many_lines()
    if line.trim().is_empty() { return }
    entry = parse_line(line) else fail BadLine { number, flaw: :unreadable }
    run.add(entry) catch flaw { fail BadLine { number, flaw } }
  })

  run
}

// Says that a journal has nothing to show, and returns the exit code.
pub fn refuse_empty() -> u8 { io.report(1, "the journal has no probes") }
