// The datagrams that pass between a caller and the reflector. README.md has their layouts.
import ./pattern { Damage }
import ./seen { SeenMap }

// The two tags differ so that a reflector never answers a reply, its own or another's.
const probe_tag = "NPQ1"
const reply_tag = "NPA1"

const duplicate_flag: u16 = 1

pub const probe_header_size = 18
pub const reply_header_size = 96
pub const max_datagram_size = 65_535

// A probe has to be large enough to pay for a reply's header.
pub type DatagramSize = Int where reply_header_size <= it <= max_datagram_size

pub data Probe {
  number: u32,
  session: u64,
  reply_size: u16,  // what the caller orders, which may be more than it gets
}

pub data Reply {
  number: u32,
  session: u64,
  arrived: Moment,
  departed: Moment,
  probe_size: u16,
  damage: Damage,  // to the probe's padding
  receipt: Receipt,
}

// The reflector's record of a session, just after one of its probes arrived.
pub data Receipt {
  is_duplicate: Bool,
  epoch: u64,     // changes if the session is forgotten, or its id is answered at another address
  serial: u64,    // how many replies came before this one in the session
  received: u32,  // how many different probes have been counted in the session
  seen: SeenMap,
}

// Returns an id for a session or an epoch.
pub fn random_id() -> u64 { Random.bytes(8).load_be64(0) }

pub fn Probe.encode(self, size: DatagramSize) -> List<u8> {
  claim result.size == size

  var bytes = copy probe_tag.bytes
  bytes.put_be32(@number)
  bytes.put_be64(@session)
  bytes.put_be16(@reply_size)
  pattern.pad(edit bytes, @number, u16(size))
  bytes
}

pub fn decode_probe(bytes: [u8]) -> Probe? {
  if not bytes.starts_with(probe_tag) { return none }
  Probe { number: try bytes.be32(4), session: try bytes.be64(8), reply_size: try bytes.be16(16) }
}

pub fn Reply.encode(self, size: DatagramSize) -> List<u8> {
  claim result.size == size

  // The caller reads the same count and map that the reflector wrote.
  claim decode_reply(result) == self

  // So does a caller that goes by README.md, and no reflector takes this for a probe.
  claim result.starts_with("NPA1") and result.be32(4) == @number and result.be64(8) == @session
  claim result.be64(40) == @receipt.epoch and result.be32(56) == @receipt.received
  claim result.be32(60) == @receipt.seen.newest
  claim every k in 0..256 {
    result.be64(88 - 8 * (k / 64)) is some(word)
      and ((word >> (k % 64)) & 1 == 1) == @receipt.seen.has_bit(k)
  }

  var bytes = copy reply_tag.bytes
  bytes.put_be32(@number)
  bytes.put_be64(@session)
  bytes.put_be64(u64.wrap(@arrived.micros()))
  bytes.put_be64(u64.wrap(@departed.micros()))
  bytes.put_be16(@probe_size)
  bytes.put_be16(@damage.count)
  bytes.put_be16(@damage.first_offset)
  bytes.put_be16(if @receipt.is_duplicate { duplicate_flag } else { 0 })
  bytes.put_be64(@receipt.epoch)
  bytes.put_be64(@receipt.serial)
  bytes.put_be32(@receipt.received)
  bytes.put_be32(@receipt.seen.newest)
  bytes.put_be64(@receipt.seen.words[3])
  bytes.put_be64(@receipt.seen.words[2])
  bytes.put_be64(@receipt.seen.words[1])
  bytes.put_be64(@receipt.seen.words[0])
  pattern.pad(edit bytes, @number, u16(size))
  bytes
}

pub fn decode_reply(bytes: [u8]) -> Reply? {
  if not bytes.starts_with(reply_tag) { return none }
  Reply {
    number: try bytes.be32(4),
    session: try bytes.be64(8),
    arrived: try moment_at(bytes, 16),
    departed: try moment_at(bytes, 24),
    probe_size: try bytes.be16(32),
    damage: Damage { count: try bytes.be16(34), first_offset: try bytes.be16(36) },
    receipt: Receipt {
      is_duplicate: (try bytes.be16(38)) & duplicate_flag != 0,
      epoch: try bytes.be64(40),
      serial: try bytes.be64(48),
      received: try bytes.be32(56),
      seen: SeenMap {
        newest: try bytes.be32(60),
        words: [try bytes.be64(88), try bytes.be64(80), try bytes.be64(72), try bytes.be64(64)],
      },
    },
  }
}

// A time is a count of microseconds since 1970, in two's complement.
fn moment_at(bytes: [u8], at: Int) -> Moment? {
  Moment.checked_from_micros(Int.wrap(try bytes.be64(at)))
}

pub fn parse_size(digits: [u8]) -> DatagramSize? { DatagramSize.of(try digits.to_int()) }
