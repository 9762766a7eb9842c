import ./plain { records }

const period = Period { first: 200, last: 500 }

test "a period drops the records at both of its ends, and keeps those just beyond them" {
  var batch = records("199a 200b 300c 500d 501e 250f 50g")
  period.drop_from(edit batch, 12)
  expect batch == records("199a 501e 50g")
}

test "a batch may reach both ends of the period, and share a moment with the last" {
  expect period.check(records("200a 200b 500c"), 12, 200, 0) succeeds
  expect period.check([], 12, 300, 0) succeeds
}

test "a batch is rejected at its first record that's at fault" {
  expect period.check(records("300a")[..11], 12, 200, 7) fails :partial_record
  expect period.check(records("299a"), 12, 300, 7) fails :out_of_order(7)
  expect period.check(records("400a 350b 501c"), 12, 300, 7) fails :out_of_order(8)
  expect period.check(records("400a 501b 350c"), 12, 300, 7) fails :outside_period(8)
  expect period.check(records("400a 199b"), 12, 300, 7) fails :outside_period(8)
}
