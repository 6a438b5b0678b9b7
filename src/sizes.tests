import ./path { FakePath }
import ./runs

fn row(size: Int, arrived: Int, lost: Int, unproved: Int = 0) -> SizeRow {
  SizeRow { size, arrived, lost, unproved }
}

test "a limit lies above every size that got through" {
  rows = [row(100, 0, 5), row(200, 9, 4), row(300, 0, 5), row(400, 0, 5)]
  expect apparent_limit(rows) == Limit { passed: 200, failed: 300 }
  expect apparent_limit(rows[..2]) is none and apparent_limit(rows[2..]) is none
}

test "a size isn't said to have failed while any of its packets may have got through" {
  expect apparent_limit([row(100, 5, 0), row(200, 0, 4, unproved: 1), row(300, 0, 0)]) is none
}

// How many of a size's packets arrived, were lost, are unproved, were refused and were cut short.
type Counts = [u8; 5]

test "there's no limit if most packets of every size failed, in whatever ways" (
  drawn: List<Counts>,
) {
  var rows = List<SizeRow>()
  for index, [arrived, lost, unproved, refused, cut_short] in drawn {
    if Int(arrived) < Int(lost) + unproved + refused + cut_short {
      rows.push(SizeRow { size: 96 + index, arrived, lost, unproved, refused, cut_short })
    }
  }

  expect apparent_limit(rows + [row(96 + drawn.size, 0, 1)]) is none
}

test "a part has just its own sizes, but a probe that was cut short outside it still casts doubt" {
  var path = FakePath()
  path.now = runs.began
  path.send(1, 300, 300)
  _ = path.arrive(1, 200)
  path.now += 1s
  path.send(2, 300, 200)
  reply = path.arrive(2, 200)
  path.hear(reply, 200)
  path.refuse(3, 9000)

  fates = losses.fates(path.run)
  doubted = row(300, 0, 0, unproved: 1)
  expect of(path.run, fates, runs.period(0s, 1s)) == BySize { outbound: [doubted], back: [doubted] }
  expect of(path.run, fates, runs.period(1s, 2s)) == BySize {
    outbound: [SizeRow { size: 300, cut_short: 1 }, SizeRow { size: 9000, refused: 1 }],
    back: [row(200, 1, 0)],
  }
}
