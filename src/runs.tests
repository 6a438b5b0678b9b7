// Made-up runs, mostly of 1,000 probes, for the tests of both commands that read a journal.
import ./counts
import ./journal { Journal, Sent }
import ./path { FakePath }
import ./periods { Period, When, whole_run }
import ./totals
import ./wire { DatagramSize, Reply }

pub type Route = answered | lost_outbound | lost_back | doubled_and_lost_back | refused | restart

pub const began = Moment.from_seconds(1_799_226_000)  // 2027-01-06 09:00:00 UTC

// Both times count from a run's first probe.
pub fn period(from: Duration, until: Duration) -> Period {
  Period { from: When { at: began + from }, until: When { at: began + until } }
}

// Returns how many were sent, answered, lost on the way out, lost on the way back, and unproved.
pub fn totals_in(run: Journal, part: Period = whole_run) -> List<Int> {
  found = totals.of(counts.settle(run), part.departures_in(run))
  [part.count_sent(run), found.answered, found.outbound, found.back, found.unproved]
}

// The probes leave 20 ms apart. `route` is given each one's place, from 1.
pub fn thousand_probes(
  route: fn(Int) -> Route,
  sizes: [DatagramSize] = [96],
  first: u32 = 0,
) -> FakePath {
  var path = FakePath(first)
  path.now = began
  for place in 1..=1000 {
    size = sizes[(place - 1) % sizes.size]
    probe = Sent { at: path.now, number: first +% u32(place), size, reply_size: size }
    carry(edit path, probe, route(place))
    path.now += 20ms
  }

  path.exchange(first +% 1064)
  path
}

type Stage = sent | arrived | heard

// `delays` says how long the probe at each place takes, and then its reply. Nothing is lost, unless
// it comes too late.
pub fn thousand_timed_probes(delays: fn(Int) -> (Duration, Duration)) -> FakePath {
  var events = List<(Moment, Stage, u32)>()
  for place in 1..=1000 {
    (at, number) = (began + (place - 1) * 20ms, u32(place))
    (outbound, back) = delays(place)
    events.push((at, :sent, number))
    events.push((at + outbound, :arrived, number))
    events.push((at + outbound + back, :heard, number))
  }

  var path = FakePath(), replies = Map<u32, Reply>()
  for (at, stage, number) in events.sorted_by(event => event.0) {
    path.now = at
    match stage {
      :sent => path.send(number)
      :arrived => if path.arrive(number) is some(reply) { replies[number] = reply }
      :heard => path.hear(replies.get(number))
    }
  }

  path.exchange(1064)
  path
}

pub fn carry(edit path: FakePath, probe: Sent, route: Route) {
  path.save(if route is :refused { :unsent(probe) } else { :sent(probe) })
  match route {
    :answered => path.exchange_cut(probe)
    :lost_outbound | :refused => {}
    :lost_back => _ = path.arrive(probe.number)
    :doubled_and_lost_back => for _ in 0..2 { _ = path.arrive(probe.number) }
    :restart => path.restart_reflector()  // and the probe is lost
  }
}

pub fn outbound_outage() -> FakePath {
  thousand_probes(place => if place is 101..=600 { :lost_outbound } else { :answered }, [96, 1400])
}

pub fn back_outage_across_the_wrap() -> FakePath {
  thousand_probes(
    place => if place is 101..=600 { :doubled_and_lost_back } else { :answered },
    first: 4_294_967_096,
  )
}

pub fn mixed_outage() -> FakePath {
  thousand_probes(
    place => match place {
      90 | 104..=600 => :lost_outbound
      101..=103 => :lost_back
      else => :answered
    },
    [96, 1400],
  )
}

pub fn outage_with_a_restart() -> FakePath {
  thousand_probes(place => match place {
    300 => :restart
    101..=600 => :lost_outbound
    else => :answered
  })
}

pub fn outage_with_refusals() -> FakePath {
  thousand_probes(place => match place {
    101..=200 => :refused
    201..=600 => :lost_outbound
    951..=1000 => :lost_back
    else => :answered
  })
}

pub fn every_reply_lost() -> FakePath { thousand_probes(_ => :lost_back) }

// The way out fails for three seconds, but lets a probe through every half second.
pub fn flapping_line() -> FakePath {
  thousand_probes(place => {
    if place is 101..=249 and place % 25 != 0 { :lost_outbound } else { :answered }
  })
}

// The second of three probes is put down as refused, yet it's answered, and the later maps mark it.
pub fn refused_but_answered() -> FakePath {
  var path = FakePath()
  path.now = began
  for number in [u32(1), 2, 3] {
    if number == 2 { path.refuse(number) } else { path.send(number) }
    path.exchange(number)
    path.now += 20ms
  }

  path.exchange(67)
  path
}
