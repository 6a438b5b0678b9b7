// The padding of probes and replies. The byte at offset i of a datagram is (number + i) mod 251, so
// padding that was moved, or swapped with a neighboring probe's, doesn't match.

// A prime, so that the pattern doesn't line up with any buffer or block.
const cycle_size = 251

// Every datagram's padding is a slice of this.
const pattern: List<u8> = List.filled_by(cycle_size + (1 << 16), i => u8(i % cycle_size))

// The bytes of a datagram's padding that don't follow the pattern.
pub data Damage {
  count: u16 = 0,
  first_offset: u16 = 0,  // from the start of the datagram, and 0 if nothing is damaged
}

// Returns the pattern for the first `size` bytes of a datagram, as if it had no header.
fn pattern_for(number: u32, size: u16) -> [u8] {
  start = Int(number) % cycle_size
  pattern[start..start + size]
}

// Pads a header out to `size` bytes.
pub fn pad(edit header: List<u8>, number: u32, size: u16) {
  require header.size <= size
  claim header.size == size and header.starts_with(old header)

  header.extend(pattern_for(number, size)[header.size..])
}

pub fn find_damage(datagram: [u8], header_size: u16, number: u32) -> Damage {
  require header_size <= datagram.size <= u16.max_value()

  expected = pattern_for(number, u16(datagram.size))
  var damage = Damage {}
  if datagram[header_size..] == expected[header_size..] { return damage }  // the usual, fast case

  for offset in Int(header_size)..datagram.size {
    if datagram[offset] != expected[offset] {
      if damage.count == 0 { damage.first_offset = u16(offset) }
      damage.count += 1
    }
  }

  damage
}
