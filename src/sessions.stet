// What the reflector remembers about its callers.
import lru { Lru }
import ./tally { Tally }
import ./wire { Receipt }

// Beyond this, the session that has been quiet for longest is forgotten. Refusing new ones instead
// would let a flood from forged addresses shut everyone out.
pub const max_sessions = 100_000

// The sender is part of the key, so callers that choose the same id don't share a count.
data SessionKey<Sender> { sender: Sender, id: u64 }

type Session { epoch: u64, tally: Tally, serial: u64 }

pub type Sessions<Sender: Key + Plain> { table: Lru<SessionKey<Sender>, Session> }
  claim lru.is_well_formed(@table)

pub fn Sessions.new<Sender: Key + Plain>(limit: Int) -> Sessions<Sender> {
  Sessions { table: Lru.new(max_entries: limit, max_weight: 0) }
}

fn Session.receipt(self, is_duplicate: Bool) -> Receipt {
  Receipt {
    is_duplicate,
    epoch: @epoch,
    serial: @serial,
    received: @tally.received,
    seen: @tally.seen,
  }
}

// Returns none for a probe that's too late. It mustn't be answered, since a map may already have
// told its caller that it was lost on the way out.
pub fn Sessions.record<Sender: Key + Plain>(
  edit self,
  sender: Sender,
  id: u64,
  number: u32,
) -> Receipt? {
  // Another session may be forgotten, but it's never changed.
  claim every other: SessionKey<Sender> {
    other == SessionKey { sender, id } or lru.keeps_or_loses(@table, old @table, other)
  }

  key = SessionKey { sender, id }
  if edit @table.lookup(key) is some(session) {
    arrival = session.tally.record(number)
    if arrival is :too_late { return none }
    session.serial +%= 1
    return session.receipt(is_duplicate: arrival is :duplicate)
  }

  session = Session { epoch: wire.random_id(), tally: Tally.new(number), serial: 0 }
  _ = @table.put(key, session, weight: 0)
  session.receipt(is_duplicate: false)
}
