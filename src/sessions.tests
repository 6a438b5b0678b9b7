fn Sessions.receipt<Sender: Key + Plain>(edit self, sender: Sender, number: u32) -> Receipt {
  @record(sender, 7, number) else panic("the probe was too late")
}

test "a full table forgets the quietest session, which comes back in a new epoch" {
  var sessions = Sessions<Char>(2)
  ann = sessions.receipt('a', 1)
  bob = sessions.receipt('b', 1)
  _ = sessions.receipt('a', 2)
  _ = sessions.receipt('c', 1)

  ann_again = sessions.receipt('a', 3)
  expect ann_again.epoch == ann.epoch and ann_again.received == 3
  bob_again = sessions.receipt('b', 2)
  expect bob_again.epoch != bob.epoch and bob_again.received == 1
}

// With two senders and two ids, there are four sessions for a table that holds three.
data Visit { sender: Bool, id: Bool, number: Small }
type Small = Int where 0 <= it <= 5
data ModelSession { sender: Bool, id: Bool, numbers: Set<Int> = Set(), epoch: u64? = none }

test "the table agrees with a list that's kept in order of use" (visits: List<Visit>) {
  var sessions = Sessions<Bool>(3), model = List<ModelSession>(), epochs = Set<u64>()
  for visit in visits {
    known = model.find_where(each => each.sender == visit.sender and each.id == visit.id)
    var session = ModelSession { sender: visit.sender, id: visit.id }
    if known is some(index) { session = model.remove(index) }
    if model.size == 3 { model.remove(0) }

    receipt = sessions.record(visit.sender, if visit.id { 1 } else { 0 }, u32(visit.number))
      else panic("no probe is late")
    expect receipt.is_duplicate == not session.numbers.add(visit.number)
    expect receipt.received == session.numbers.size
    expect if known is none { epochs.add(receipt.epoch) } else { receipt.epoch == session.epoch }
    session.epoch = receipt.epoch
    model.push(session)
  }
}
