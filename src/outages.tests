import ./journal { Sent }
import ./path { FakePath }
import ./periods { Period, When, whole_run }
import ./runs { Route }
import ./wire { Reply }

// Each is the milliseconds that an outage began at and lasted for, and whether it's unfinished.
fn times_in(path: FakePath) -> List<(Int, Int, Bool)> {
  of(path.run).all.map(outage => (outage.began.ms(), outage.duration.ms(), outage.is_unfinished))
}

// The probes leave a second apart, from 1970.
fn path_of(routes: [Route]) -> FakePath {
  var path = FakePath()
  for index, route in routes {
    probe = Sent { at: path.now, number: u32(index + 1), size: 96, reply_size: 96 }
    runs.carry(edit path, probe, route)
    path.now += 1s
  }

  path
}

test "an outage lasts until the next probe, or else until its own last one" {
  expect times_in(path_of([:answered])) == []
  expect times_in(path_of([:lost_outbound])) == [(0, 0, true)]
  expect times_in(path_of([:lost_outbound, :answered, :lost_back, :lost_outbound]))
    == [(0, 1000, false), (2000, 1000, true)]
}

test "refused probes belong to outages, but aren't lost" {
  path = path_of([:refused, :answered, :refused, :lost_outbound, :refused, :answered, :refused])
  expect times_in(path) == [(0, 1000, false), (2000, 3000, false), (6000, 0, true)]
  expect of(path.run).all.map(outage => (outage.lost, outage.refused)) == [(0, 1), (1, 2), (0, 1)]
  expect of(path.run).run_time == 6s
}

test "a reply breaks an outage at its probe's line, however late it comes" {
  var path = path_of([:lost_outbound, :lost_outbound, :lost_outbound, :answered])
  path.exchange(2)
  expect times_in(path) == [(0, 1000, false), (2000, 1000, false)]
}

test "an outage only takes the directions that its share of the hidden probes must have" {
  expect of(runs.mixed_outage().run).all.map(outage => outage.losses) == [
    Totals { answered: 0, outbound: 0, back: 0, unproved: 1 },
    Totals { answered: 0, outbound: 497, back: 2, unproved: 1 },
  ]
}

test "one outage can hold the hidden probes of several pairs of replies" {
  // Number 400 isn't measured, so its reply doesn't end the outage.
  var path = FakePath()
  for number in 1..=399 { path.send(u32(number)) }
  path.exchange(400)
  for number in 401..=799 {
    path.send(u32(number))
    _ = path.arrive(u32(number))
  }

  path.exchange(863)
  expect of(path.run).all.map(outage => outage.losses)
    == [Totals { answered: 0, outbound: 399, back: 399, unproved: 0 }]
}

// A late step picks a number that's this far behind the last, or else the opening probe.
type Step = send(Route, Length) | deliver_late(Back) | hear_late(Back) | move_to(Address)
type Back = Int where 0 <= it <= 70
type Address = u8 where it <= 1

table Length | probes: Int {
  single     | 1
  near_limit | 62
  near_edge  | 191
  long       | 300
}

// What really became of each probe, which the journal may not show.
type World {
  path: FakePath,
  first: u32,
  last: Int = 0,
  newest: Int = 0,            // to have reached the reflector
  on_time: Set<u32> = Set(),  // the probes that reached it before they were too late
  in_flight: List<Reply> = [],
}

fn World.number(self, place: Int) -> u32 { @first +% u32(place) }

fn World.deliver(edit self, place: Int) -> Reply? {
  number = @number(place)
  if @path.run.unsent.any(probe => probe.number == number) { return none }
  if @newest - place < 64 { @on_time.add(number) }
  @newest = max(@newest, place)
  @path.arrive(number)
}

fn World.send(edit self, route: Route) {
  @last += 1
  probe = Sent { at: Moment.from_seconds(@last), number: @number(@last), size: 96, reply_size: 96 }
  if route is :answered | :lost_back | :doubled_and_lost_back {
    @on_time.add(probe.number)
    @newest = @last
  }

  runs.carry(edit @path, probe, route)
}

fn World.take_step(edit self, step: Step) {
  match step {
    :send(route, length) => for _ in 0..if route is :restart { 1 } else { length.probes } {
      @send(route)
    }
    :deliver_late(back) => if @deliver(max(@last - back, 0)) is some(reply) {
      @in_flight.push(reply)
    }
    :hear_late(back) => if not @in_flight.is_empty() {
      @path.hear(@in_flight[back % @in_flight.size])
    }
    :move_to(address) => @path.address = address
  }
}

// Whether the probes at these places really had as many losses in each direction.
fn World.bears_out(self, found: Totals, places: [Int]) -> Bool {
  sent = places.map(place => @number(place)).filter(number => @path.run.positions.has(number))
  found.outbound <= sent.count(number => not @on_time.has(number))
    and found.back <= sent.count(number => @path.reflected.has(number))
    and found.unproved >= 0
    and found.outbound + found.back + found.unproved == sent.size
}

test "no total or outage blames a direction for more than it lost" (start: i8, steps: [Step; 8]) {
  var world = World { path: FakePath(u32.wrap(start)), first: u32.wrap(start) }
  for step in steps { world.take_step(step) }
  world.send(:lost_outbound)
  world.path.exchange(world.number(world.last + 64))

  run = world.path.run
  heard = Set.of(run.replies.map(each => each.reply.number))
  unanswered = List.filled_by(world.last, i => i + 1).filter(at => not heard.has(world.number(at)))
  verdicts = counts.settle(run)
  found = totals.of(verdicts, whole_run.departures_in(run))
  expect world.bears_out(found, unanswered)
  if not steps.any(step => step is :send(:restart, _) | :move_to(1)) { expect found.unproved == 0 }

  // Try both parts of a split. A probe's time in seconds is its place.
  for split in 1..=world.last by 50 {
    when = When { at: Moment.from_seconds(split) }
    for (part, places) in [
      (Period { from: none, until: when }, unanswered.filter(place => place < split)),
      (Period { from: when, until: none }, unanswered.filter(place => place >= split)),
    ] {
      expect world.bears_out(totals.of(verdicts, part.departures_in(run)), places)
    }
  }

  var in_outages = List<Int>()
  for outage in of(run).all {
    places = List.filled_by(outage.lost + outage.refused, i => outage.began.seconds() + i)
    expect world.bears_out(outage.losses, places)
    in_outages.extend(places)
  }

  expect in_outages == unanswered
}
