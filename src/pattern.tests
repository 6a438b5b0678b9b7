fn padded(number: u32, size: u16) -> List<u8> {
  var datagram = copy "head".bytes
  pad(edit datagram, number, size)
  datagram
}

expect padded(245, 8) == ['h', 'e', 'a', 'd', 249, 250, 0, 1]

test "padding follows the documented formula, up to the largest size" (number: u32) {
  datagram = padded(number, 65_535)
  for offset in [4, 250, 251, 1500, 65_534] {
    expect Int(datagram[offset]) == (Int(number) + offset) % 251
  }

  expect find_damage(datagram, 4, number) == Damage {}
}

test "each changed byte of padding is found" (number: u32, offsets: List<u8>) {
  var datagram = padded(number, 256)
  for offset in Set.of(offsets) { datagram[offset] ^= 1 }

  in_padding = Set.of(offsets).keys().filter(offset => offset >= 4)
  damage = find_damage(datagram, 4, number)
  expect damage.count == in_padding.size and damage.first_offset == (in_padding.min() else 0)
}

test "the next probe's padding is wrong in every byte" {
  expect find_damage(padded(2, 65_535), 4, 1) == Damage { count: 65_531, first_offset: 4 }
}
