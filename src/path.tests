// A network path for tests, which carries one datagram at a time between a caller and the real
// session table, and knows what really became of each.
import ./journal { Entry, Heard, Journal, Sent }
import ./pattern { Damage }
import ./sessions { Sessions, max_sessions }
import ./wire { DatagramSize, Reply }

pub type FakePath {
  pub readonly run: Journal = Journal.new(),
  pub readonly entries: List<Entry> = [],  // all that the run holds, in order
  pub now: Moment = Moment.epoch(),
  pub clock_lead: Duration = 0s,  // how far the reflector's clock is ahead of the caller's
  pub readonly reflected: Set<u32> = Set(),  // the probes that the reflector has answered
  pub address: u8 = 0,  // the caller's, as the reflector sees it
  sessions: Sessions<u8> = Sessions.new(max_sessions),
}

// Returns a path whose run has been opened by the probe `first`.
pub fn FakePath.new(first: u32 = 0) -> FakePath {
  var path = FakePath {}
  path.exchange(first)
  path
}

pub fn FakePath.save(edit self, entry: Entry) {
  @run.add(entry) catch _ { panic("there's only one session, and no number is reused") }
  @entries.push(entry)
}

// Returns the run as `probe` would have written it.
pub fn FakePath.journal_text(self) -> Text { @entries.map(entry => "{entry.line()}\n").join("") }

pub fn FakePath.send(
  edit self,
  number: u32,
  size: DatagramSize = 96,
  reply_size: DatagramSize = 96,
) {
  @save(:sent(Sent { at: @now, number, size, reply_size }))
}

pub fn FakePath.refuse(edit self, number: u32, size: DatagramSize = 96) {
  @save(:unsent(Sent { at: @now, number, size, reply_size: 96 }))
}

pub fn FakePath.arrive(edit self, number: u32, size: DatagramSize = 96) -> Reply? {
  receipt = try @sessions.record(@address, 7, number)
  @reflected.add(number)
  Reply {
    number,
    session: 7,
    arrived: @now + @clock_lead,
    departed: @now + @clock_lead,
    probe_size: u16(size),
    damage: Damage {},
    receipt,
  }
}

pub fn FakePath.hear(edit self, reply: Reply?, size: DatagramSize = 96, damaged_bytes: u16 = 0) {
  heard = Heard { at: @now, size, damaged_bytes, reply: reply else return }
  @save(:heard(heard))
}

// Carries a probe there and back, without saving that it was sent.
pub fn FakePath.exchange(edit self, number: u32) {
  reply = @arrive(number)
  @hear(reply)
}

// Carries a probe there and back, and cuts it and its reply to these sizes if they're larger.
pub fn FakePath.exchange_cut(
  edit self,
  probe: Sent,
  outbound: DatagramSize = wire.max_datagram_size,
  back: DatagramSize = wire.max_datagram_size,
) {
  arrived_size = min(probe.size, outbound)
  reply = @arrive(probe.number, arrived_size)
  @hear(reply, min(min(probe.reply_size, arrived_size), back))
}

pub fn FakePath.restart_reflector(edit self) { @sessions = Sessions.new(max_sessions) }
