// The compact map of recently seen probe numbers, and what a reader may conclude from one.

pub const map_size = 256

// A probe that's this far behind the newest is ignored, which makes the older part of a map final.
pub const reorder_limit = 64

// Bit k of `words`, counting from the lowest bit of the first, stands for the number `newest` - k.
pub data SeenMap { newest: u32, words: [u64; 4] }

pub type Finding =
  | arrived
  | missed   // It didn't arrive, and would be ignored if it did now.
  | unknown  // It may still arrive, or the map doesn't reach it.

pub fn SeenMap.only(number: u32) -> SeenMap { SeenMap { newest: number, words: [1, 0, 0, 0] } }

// How many numbers this one is behind the newest. It's huge for one that's ahead.
pub fn SeenMap.age(self, number: u32) -> u32 { @newest -% number }

pub fn SeenMap.has_bit(self, bit: Int) -> Bool {
  0 <= bit < map_size and (@words[bit / 64] >> (bit % 64)) & 1 == 1
}

pub fn SeenMap.finding(self, number: u32) -> Finding {
  // These are README.md's rules for reading a map, in its own figures.
  spec behind = (Int(@newest) - Int(number)).floor_mod(1 << 32)
  claim (result is :arrived) == (behind <= 255 and @has_bit(behind))
  claim (result is :missed) == (64 <= behind <= 255 and not @has_bit(behind))

  age = @age(number)
  if @has_bit(age) {
    :arrived
  } else if reorder_limit <= age < map_size {
    :missed
  } else {
    :unknown
  }
}

pub fn SeenMap.mark(edit self, number: u32) {
  require @age(number) < reorder_limit
  claim @newest == old @newest
  claim every bit in 0..map_size {
    @has_bit(bit) == ((old self).has_bit(bit) or bit == @age(number))
  }

  @words[0] |= u64(1) <<% @age(number)
}

// Makes `number` the newest, and leaves it unmarked.
pub fn SeenMap.advance_to(edit self, number: u32) {
  claim @newest == number
  claim every bit in 0..map_size {
    @has_bit(bit) == (old self).has_bit(bit - Int(number -% old @newest))
  }

  steps = Int(number -% @newest)
  @words = [
    @word_from(-steps),
    @word_from(64 - steps),
    @word_from(128 - steps),
    @word_from(192 - steps),
  ]
  @newest = number
}

// Returns the 64 bits that start at `bit`, with zeros for those before the map's start.
fn SeenMap.word_from(self, bit: Int) -> u64 {
  require bit < map_size
  claim every k in 0..64 { ((result >> k) & 1 == 1) == @has_bit(bit + k) }

  index = bit.floor_div(64)
  shift = bit.floor_mod(64)
  low = @words.get(index) else 0
  high = @words.get(index + 1) else 0
  if shift == 0 { low } else { (low >> shift) | (high <<% (64 - shift)) }
}
