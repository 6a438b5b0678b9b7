// What the reflector remembers about its callers.
import lru { Lru }
import ./history { History }
import ./senders { Senders }
import ./tally { Tally }
import ./wire { Receipt }

// Beyond this, the session that has been quiet for longest is forgotten. Refusing new ones instead
// would let a flood from forged addresses shut everyone out.
pub const max_sessions = 100_000

// The sender is part of the key, so callers that choose the same id don't share a count.
data SessionKey<Sender> { sender: Sender, id: u64 }

type Session {
  epoch: u64,
  tally: Tally,
  serial: u64,
  receipts: ProofOnly<List<Receipt>>,  // every one that has been given out, in order
}
  claim @receipts.size > 0 and @serial == (@receipts.size - 1) % (1 << 64)
  claim @receipts.last()?.epoch == @epoch

  // Nothing that a map has told the caller is ever made false.
  claim every receipt in @receipts { history.is_true(receipt.seen, @tally.counted) }

spec fn Session.history(self) -> History {
  History { counted: @tally.counted, receipts: @receipts }
}

fn receipt_for(count: Tally, epoch: u64, serial: u64, is_duplicate: Bool) -> Receipt {
  Receipt { is_duplicate, epoch, serial, received: count.received, seen: count.seen }
}

fn Session.open(number: u32) -> (Session, Receipt) {
  claim History.empty().leads_to(result.0.history(), number, has_moved: false, result.1)

  epoch = wire.random_id()
  count = Tally.new(number)
  receipt = receipt_for(count, epoch, serial: 0, is_duplicate: false)
  (Session { epoch, tally: count, serial: 0, receipts: proof_only([receipt]) }, receipt)
}

fn Session.record(edit self, number: u32, has_moved: Bool) -> Receipt? {
  claim (old self).history().leads_to(@history(), number, has_moved, result)

  arrival = @tally.record(number)
  if arrival is :too_late { return none }

  // Probes that went by another address are unmarked in this map, and mustn't pass for losses.
  if has_moved { @epoch +%= 1 }
  @serial +%= 1
  receipt = receipt_for(@tally, @epoch, @serial, is_duplicate: arrival is :duplicate)
  @receipts = proof_only(@receipts + [receipt])
  receipt
}

pub type Sessions<Sender: Key + Plain> {
  table: Lru<SessionKey<Sender>, Session>,
  pub readonly senders: Senders<Sender>,  // Every probe uses both, so an id outlasts its sessions.
}
  claim lru.is_well_formed(@table) and lru.is_within_limits(@table) and @table.max_weight == 0
  claim every entry in @table.entries { lru.never_expires(entry) }
  claim @senders.limit() == @table.max_entries

pub spec fn Sessions.history<Sender: Key + Plain>(self, sender: Sender, id: u64) -> History {
  session = lru.value_of(@table, SessionKey { sender, id }) else return History.empty()
  session.history()
}

pub spec fn Sessions.size<Sender: Key + Plain>(self) -> Int { @table.entries.size }
pub spec fn Sessions.limit<Sender: Key + Plain>(self) -> Int { @table.max_entries }

pub fn Sessions.new<Sender: Key + Plain>(limit: Int) -> Sessions<Sender> {
  claim result.size() == 0 and result.limit() == max(limit, 1)

  Sessions { table: Lru.new(max_entries: limit, max_weight: 0), senders: Senders.new(limit) }
}

// Returns none for a probe that's too late. It mustn't be answered, since a map may already have
// told its caller that it was lost on the way out.
pub fn Sessions.record<Sender: Key + Plain>(
  edit self,
  sender: Sender,
  id: u64,
  number: u32,
) -> Receipt? {
  spec earlier = (old self).history(sender, id)
  spec last_sender = (old @senders).last(id)
  claim earlier.leads_to(@history(sender, id), number, has_moved: last_sender != sender, result)
  claim (old @senders).leads_to(@senders, id, if result is none { last_sender } else { sender })
  claim if earlier.has_given_up_on(number) { result is none }

  // Another session may be forgotten, but it's never changed.
  claim every other: SessionKey<Sender> {
    other == SessionKey { sender, id } or lru.keeps_or_loses(@table, old @table, other)
  }

  // One is only forgotten to make room for a new one, when the table is full.
  claim @size() <= @limit() == (old self).limit()
  claim if earlier.counted.size > 0 or (old self).size() < @limit() {
    every other: SessionKey<Sender> {
      other == SessionKey { sender, id } or lru.keeps(@table, old @table, other)
    }
  }

  has_moved = @senders.has_moved(id, sender)
  key = SessionKey { sender, id }
  if @table.find_index(key) is some(index) {
    spec found = @table
    receipt = @table.value(index).record(number, has_moved)
    proof lru.value_of_after_update(@table, found, index, key)
    if has_moved and receipt is not none { @senders.note(id, sender) }
    return receipt
  }

  (session, receipt) = Session.open(number)
  _ = @table.put(key, session, weight: 0)
  if has_moved { @senders.note(id, sender) }
  receipt
}
