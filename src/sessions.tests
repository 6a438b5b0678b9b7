fn Sessions.receipt<Sender: Key + Plain>(
  edit self,
  sender: Sender,
  id: u64,
  number: u32,
) -> Receipt {
  @record(sender, id, number) else panic("the probe was too late")
}

test "a full table forgets the quietest session, which comes back in a new epoch" {
  var sessions = Sessions<Char>(2)
  ann = sessions.receipt('a', 7, 1)
  bob = sessions.receipt('b', 8, 1)
  _ = sessions.receipt('a', 7, 2)
  _ = sessions.receipt('c', 9, 1)

  ann_again = sessions.receipt('a', 7, 3)
  expect ann_again.epoch == ann.epoch and ann_again.received == 3
  bob_again = sessions.receipt('b', 8, 2)
  expect bob_again.epoch != bob.epoch and bob_again.received == 1
}

// With two senders and four ids, there are more sessions and more ids than the table's three.
data Visit { sender: Bool, id: Id, number: Small }
type Id = u64 where it <= 3
type Small = Int where 0 <= it <= 5
data ModelSession { sender: Bool, id: Id, numbers: Set<Int> = Set(), epoch: u64? = none }

test "the table agrees with a list that's kept in order of use" (visits: List<Visit>) {
  var sessions = Sessions<Bool>(3), model = List<ModelSession>(), epochs = Set<u64>()
  var last_senders = Map<u64, Bool>()
  for visit in visits {
    known = model.find_where(each => each.sender == visit.sender and each.id == visit.id)
    var session = ModelSession { sender: visit.sender, id: visit.id }
    if known is some(index) { session = model.remove(index) }
    if model.size == 3 { model.remove(0) }

    receipt =
      sessions.record(visit.sender, visit.id, u32(visit.number)) else panic("no probe is late")
    expect receipt.is_duplicate == not session.numbers.add(visit.number)
    expect receipt.received == session.numbers.size
    is_same_epoch = known is not none and last_senders.get(visit.id) == visit.sender
    expect if is_same_epoch { receipt.epoch == session.epoch } else { epochs.add(receipt.epoch) }
    last_senders[visit.id] = visit.sender
    session.epoch = receipt.epoch
    model.push(session)
  }
}
