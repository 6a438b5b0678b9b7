// What a session's replies have to say, given all that came before. Only claims use this.
import ./seen { SeenMap }
import ./tally { is_newest, is_too_late }
import ./wire { Receipt }

// The different numbers that a session has answered, and every receipt that it gave.
pub spec data History { counted: List<u32>, receipts: List<Receipt> }

// The history of a session that's new, or has been forgotten.
pub spec fn History.empty() -> History { History { counted: [], receipts: [] } }

// Whether a probe got the answer that it's owed, and left the session with the history `next`.
// `has_moved` says that the id may have been answered at another address since the last receipt.
pub spec fn History.leads_to(
  self,
  next: History,
  number: u32,
  has_moved: Bool,
  answer: Receipt?,
) -> Bool {
  if is_too_late(@counted, number) { return answer is none and next == self }
  receipt = answer else return false
  is_duplicate = @counted.has(number)
  next.counted == (if is_duplicate { @counted } else { @counted + [number] })
    and next.receipts == @receipts + [receipt]
    and receipt.is_duplicate == is_duplicate
    and receipt.received == next.counted.size
    and receipt.serial == @receipts.size % (1 << 64)
    and is_map_of(receipt.seen, next.counted)
    and if @receipts.last() is some(previous) {
      receipt.epoch == if has_moved { previous.epoch +% 1 } else { previous.epoch }
    }
}

// Whether a map marks the recent numbers that were counted, and no others.
spec fn is_map_of(map: SeenMap, counted: [u32]) -> Bool {
  is_newest(counted, map.newest)
    and every bit in 0..256 { map.has_bit(bit) == counted.has(map.newest -% u32(bit)) }
}

// Whether each probe that a map marks was counted, and each that it gives up on can't be.
pub spec fn is_true(map: SeenMap, counted: [u32]) -> Bool {
  every number: u32 {
    match map.finding(number) {
      :arrived => counted.has(number)
      :missed => not counted.has(number) and is_too_late(counted, number)
      :unknown => true
    }
  }
}

// Whether any reply has told the caller that this probe was lost on the way out.
pub spec fn History.has_given_up_on(self, number: u32) -> Bool {
  any receipt in @receipts { receipt.seen.finding(number) is :missed }
}
