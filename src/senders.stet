// The address at which each session id was last answered, which shows when a caller has moved.
import lru { Lru }

pub type Senders<Sender: Key + Plain> { table: Lru<u64, Sender> }
  claim lru.is_well_formed(@table) and lru.is_within_limits(@table) and @table.max_weight == 0
  claim every entry in @table.entries { lru.never_expires(entry) }

pub spec fn Senders.last<Sender: Key + Plain>(self, id: u64) -> Sender? { lru.value_of(@table, id) }
pub spec fn Senders.limit<Sender: Key + Plain>(self) -> Int { @table.max_entries }

// Whether `next` has `sender` for this id, and has no other id wrong. It may only forget one to
// make room.
pub spec fn Senders.leads_to<Sender: Key + Plain>(
  self,
  next: Senders<Sender>,
  id: u64,
  sender: Sender?,
) -> Bool {
  needs_room = @last(id) is none and sender is not none and @table.entries.size == @limit()
  next.limit() == @limit() and next.last(id) == sender and every other: u64 {
    other == id or next.last(other) == @last(other) or (needs_room and next.last(other) is none)
  }
}

pub fn Senders.new<Sender: Key + Plain>(limit: Int) -> Senders<Sender> {
  claim result.limit() == max(limit, 1)

  Senders { table: Lru.new(max_entries: limit, max_weight: 0) }
}

// An id that isn't known may have been anywhere. Asking counts as a use of one that is.
pub fn Senders.has_moved<Sender: Key + Plain>(edit self, id: u64, sender: Sender) -> Bool {
  claim result == ((old self).last(id) != sender)
  claim @limit() == (old self).limit() and @table.entries.size == old @table.entries.size
  claim every other: u64 { @last(other) == (old self).last(other) }

  index = @table.find_index(id) else return true
  @table.value(index) != sender
}

pub fn Senders.note<Sender: Key + Plain>(edit self, id: u64, sender: Sender) {
  claim (old self).leads_to(self, id, sender)

  if @table.find_index(id) is some(index) {
    spec found = @table
    @table.value(index) = sender
    proof lru.value_of_after_update(@table, found, index, id)
  } else {
    _ = @table.put(id, sender, weight: 0)
  }
}
