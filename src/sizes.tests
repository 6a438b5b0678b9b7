fn row(size: Int, arrived: Int, lost: Int, unproved: Int = 0) -> SizeRow {
  SizeRow { size, arrived, lost, unproved }
}

test "a limit lies above every size that got through" {
  rows = [row(100, 0, 5), row(200, 1, 4), row(300, 0, 5), row(400, 0, 5)]
  expect apparent_limit(rows) == Limit { passed: 200, failed: 300 }
  expect apparent_limit(rows[..2]) is none and apparent_limit(rows[2..]) is none
}

test "a size isn't said to have failed while any of its packets may have got through" {
  expect apparent_limit([row(100, 5, 0), row(200, 0, 4, unproved: 1), row(300, 0, 0)]) is none
}
