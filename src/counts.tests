import ./path { FakePath }
import ./runs { totals_in }
import ./wire { Receipt, Reply }

fn without_probe(path: FakePath, number: u32) -> Journal {
  journal.of_entries(
    path.entries.filter(entry => not (entry is :sent(probe) and probe.number == number))
  )
}

test "the counts settle a long outage in either direction" {
  expect settle(runs.outbound_outage().run).gaps == [Gap { hidden: 245, arrived: 0 }]
  expect totals_in(runs.outbound_outage().run) == [1000, 500, 500, 0, 0]

  wrapped = runs.back_outage_across_the_wrap().run
  expect settle(wrapped).gaps == [Gap { hidden: 245, arrived: 245 }]
  expect totals_in(wrapped) == [1000, 500, 0, 500, 0]
}

test "a probe that's lost just before an outage is hidden with it" {
  expect settle(runs.mixed_outage().run).gaps == [Gap { hidden: 246, arrived: 3 }]
  expect totals_in(runs.mixed_outage().run) == [1000, 499, 498, 3, 0]
}

test "part of a long outage keeps the direction that all of its hidden probes had" {
  expect totals_in(runs.outbound_outage().run, runs.period(3s, 5s)) == [100, 0, 100, 0, 0]
  expect totals_in(runs.back_outage_across_the_wrap().run, runs.period(3s, 5s))
    == [100, 0, 0, 100, 0]
}

test "a split among hidden probes doesn't guess which part had the ones that arrived" {
  // Wherever the three arrivals lie, the replies' maps and counts are the same.
  first = each(101, 301)
  run = runs.thousand_probes(place => match place {
    101..=600 => if first <= place < first + 3 { :lost_back } else { :lost_outbound }
    else => :answered
  }).run

  expect totals_in(run) == [1000, 500, 497, 3, 0]
  expect totals_in(run, runs.period(0s, 4s)) == [200, 100, 97, 0, 3]
  expect totals_in(run, runs.period(4s, 20s)) == [800, 400, 397, 0, 3]

  // This split leaves all the hidden probes in one part.
  expect totals_in(run, runs.period(0s, 8s)) == [400, 100, 297, 3, 0]
  expect totals_in(run, runs.period(8s, 20s)) == [600, 400, 200, 0, 0]
}

test "the counts take over just where the maps stop" {
  (early, last) = (each(36, 37), each(290..294))
  path = runs.thousand_probes(place => {
    if place == early or 101 <= place <= last { :lost_outbound } else { :answered }
  })

  hidden = if early == 37 and last >= 292 { 1 } else { 0 }
  expect settle(path.run).gaps.sum(gap => gap.hidden) == hidden
  expect totals_in(path.run) == [1000, 1099 - last, last - 99, 0, 0]
}

test "nothing is settled across a restart" {
  expect totals_in(runs.outage_with_a_restart().run) == [1000, 500, 0, 0, 500]
}

test "refused probes aren't hidden, and don't keep the others from being settled" {
  expect totals_in(runs.outage_with_refusals().run) == [900, 450, 400, 50, 0]
}

test "the opening and closing replies are enough, unless a probe's line is missing" {
  path = runs.every_reply_lost()
  expect settle(path.run).gaps == [Gap { hidden: 808, arrived: 808 }]
  expect totals_in(path.run) == [1000, 0, 0, 1000, 0]
  expect totals_in(without_probe(path, 400)) == [999, 0, 0, 192, 807]
}

test "a missing line only matters if it's too old for the later map" {
  path = runs.outbound_outage()
  expect totals_in(without_probe(path, each(101, 345))) == [999, 500, 255, 0, 244]
  expect totals_in(without_probe(path, 346)) == [999, 500, 499, 0, 0]
}

// Returns a path on which these probes have left, and none has arrived yet.
fn after_sending(last: Int) -> FakePath {
  var path = FakePath()
  for number in 1..=last { path.send(u32(number)) }
  path
}

test "replies are neighbors by serial, whatever order they come in and however often" {
  var path = after_sending(400)
  first = path.arrive(1)
  _ = path.arrive(2)
  last = path.arrive(400)
  for reply in [last, first, last, first] { path.hear(reply) }
  path.exchange(464)
  expect settle(path.run).gaps == [Gap { hidden: 143, arrived: 1 }]
  expect totals_in(path.run) == [400, 2, 397, 1, 0]
}

test "a count that the hidden probes can't explain settles nothing" {
  (received, gaps) = each((u32(1), 0), (2, 1), (146, 1), (147, 0))
  var path = after_sending(400)
  reply = path.arrive(400) else panic("the probe is on time")
  path.hear(Reply { ..reply, receipt: Receipt { ..reply.receipt, received } })
  expect settle(path.run).gaps.size == gaps
}

test "nothing is settled if a hidden probe left before the epoch was heard of" {
  var path = after_sending(200)
  path.restart_reflector()
  path.exchange(if each(false, true) { 199 } else { 200 })
  for number in 201..=600 { path.send(u32(number)) }
  path.exchange(600)
  expect settle(path.run).gaps.is_empty()
}

test "a later epoch's counts settle its own outages" {
  path = runs.thousand_probes(place => match place {
    10 => :restart
    101..=600 => :lost_back
    else => :answered
  })

  expect totals_in(path.run) == [1000, 499, 0, 500, 1]
}

test "counts don't overrule another reflector's reply or map" {
  var path = after_sending(400), other = FakePath(100)
  reply = other.arrive(each(100, 200))
  path.hear(reply)
  path.exchange(400)
  expect settle(path.run).gaps.is_empty()
}

test "a late copy of the opening probe doesn't pass for a hidden probe's arrival" {
  is_copied = each(false, true)
  var path = FakePath()
  path.restart_reflector()
  path.send(1)
  path.exchange(1)
  if is_copied { expect path.arrive(0) is not none }
  for number in 2..=400 { path.send(u32(number)) }
  path.exchange(464)
  expect totals_in(path.run) == if is_copied { [400, 1, 192, 0, 207] } else { [400, 1, 399, 0, 0] }
}

test "a count that was heard before a probe left proves nothing about it" {
  var path = FakePath()
  path.exchange(400)
  for number in 1..=399 { path.send(u32(number)) }
  expect totals_in(path.run) == [399, 0, 0, 0, 399]
}

test "maps that run backward can't have a probe settled twice" {
  var path = after_sending(400)
  opening = path.run.replies[0].reply
  closing = path.arrive(464) else panic("the probe is on time")
  for serial, reply in [closing, opening, closing] {
    path.hear(Reply { ..reply, receipt: Receipt { ..reply.receipt, serial: u64(serial + 1) } })
  }

  expect totals_in(path.run) == [400, 0, 400, 0, 0]
}
