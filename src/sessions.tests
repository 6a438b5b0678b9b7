fn Sessions.receipt<Sender: Key + Plain>(edit self, sender: Sender, number: u32) -> Receipt {
  @record(sender, 7, number) else panic("the probe was too late")
}

test "a full table forgets the quietest session, which comes back in a new epoch" {
  var sessions = Sessions<Char>(2)
  ann = sessions.receipt('a', 1)
  bob = sessions.receipt('b', 1)
  _ = sessions.receipt('a', 2)
  _ = sessions.receipt('c', 1)

  ann_again = sessions.receipt('a', 3)
  expect ann_again.epoch == ann.epoch and ann_again.received == 3
  bob_again = sessions.receipt('b', 2)
  expect bob_again.epoch != bob.epoch and bob_again.received == 1
}
