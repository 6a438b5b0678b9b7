import ./path { FakePath }
import ./wire { Reply }

test "a lost reply is proved by the next one, and a lost probe once it would be too late" {
  var path = FakePath()
  for number in [u32(1), 2, 3] { path.send(number) }
  _ = path.arrive(2)
  expect fates(path.run) == [:lost_unproved, :lost_unproved, :lost_unproved]

  path.exchange(3)
  expect fates(path.run) == [:lost_unproved, :lost_back, :answered]
  path.exchange(64)
  expect fates(path.run) == [:lost_unproved, :lost_back, :answered]
  path.exchange(65)
  expect fates(path.run) == [:lost_outbound, :lost_back, :answered]
}

test "a probe that was only overtaken isn't lost on the way out" {
  var path = FakePath()
  for number in [u32(1), 2] { path.send(number) }
  path.exchange(2)
  _ = path.arrive(1)
  expect fates(path.run) == [:lost_unproved, :answered]
  path.exchange(66)
  expect fates(path.run) == [:lost_back, :answered]
}

test "a map proves nothing beyond its edge" {
  var path = FakePath()
  for number in [u32(1), 2] { path.send(number) }
  path.exchange(257)
  expect fates(path.run) == [:lost_unproved, :lost_outbound]
}

test "a reply that was heard before a probe left proves nothing about it" {
  var path = FakePath()
  _ = path.arrive(1)
  path.exchange(100)
  for number in [u32(1), 2] { path.send(number) }
  expect fates(path.run) == [:lost_unproved, :lost_unproved]
  path.exchange(101)
  expect fates(path.run) == [:lost_back, :lost_outbound]
}

test "a reflector that has restarted can't say that an earlier probe never came" {
  var path = FakePath()
  for number in [u32(1), 2] { path.send(number) }
  _ = path.arrive(2)
  path.restart_reflector()
  path.exchange(1)
  path.send(3)
  path.exchange(67)
  expect fates(path.run) == [:answered, :lost_unproved, :lost_outbound]
}

test "a probe that came too late stays lost on the way out, though a restarted reflector takes it" {
  var path = FakePath()
  for number in [u32(190), 380] { path.send(number) }
  path.exchange(380)
  path.restart_reflector()
  expect path.arrive(190) is not none
  path.exchange(634)
  expect fates(path.run) == [:lost_outbound, :answered]
}

test "a probe that was answered at another address isn't lost on the way out" {
  var path = FakePath()
  for number in [u32(1), 2] { path.send(number) }
  _ = path.arrive(1)
  path.address = 1
  _ = path.arrive(2)
  path.address = 0
  path.exchange(66)
  expect fates(path.run) == [:lost_back, :lost_unproved]

  // Once the caller has heard from its old address again, maps prove losses as before.
  path.send(67)
  path.exchange(131)
  expect fates(path.run) == [:lost_back, :lost_unproved, :lost_outbound]
}

// A step that picks a datagram leaves it in flight, so it can be duplicated, overtaken or lost.
type Step = send(Skip) | deliver_probe(Back) | deliver_reply(Back) | restart | move_to(Address)
type Address = u8 where it <= 2
type Skip = next | near_limit | near_edge
type Back = Int where 0 <= it <= 3

test "no loss is ever blamed on the wrong direction" (start: i8, steps: List<Step>) {
  var number = u32.wrap(start), path = FakePath(number)
  var probes = List<u32>(), replies = List<Reply>(), heard = Set<u32>()
  var arrived = Set<u32>(), on_time = Set<u32>()
  for step in steps {
    match step {
      :send(skip) => {
        number +%= match skip {
          :next => 1
          :near_limit => 63
          :near_edge => 190
        }

        path.send(number)
        probes.push(number)
      }
      :deliver_probe(back) => {
        probe = probes.get(probes.size - 1 - back) else continue
        if arrived.all(other => i32.wrap(other -% probe) < 64) { on_time.add(probe) }
        arrived.add(probe)
        replies.push(path.arrive(probe) else continue)
      }
      :deliver_reply(back) => {
        reply = replies.get(replies.size - 1 - back) else continue
        path.hear(reply)
        heard.add(reply.number)
      }
      :restart => path.restart_reflector()
      :move_to(address) => path.address = address
    }
  }

  has_one_epoch = not steps.any(step => step is :restart | :move_to(1..=2))

  path.exchange(number +% 64)
  for index, fate in fates(path.run) {
    probe = probes[index]
    expect (fate is :answered) == heard.has(probe)
    if fate is :lost_outbound {
      expect not on_time.has(probe)
      expect not has_one_epoch or not path.reflected.has(probe)
    }

    if fate is :lost_back { expect path.reflected.has(probe) }
    if fate is :lost_unproved { expect not has_one_epoch or number -% probe >= 192 }
  }
}
