test batch_size {
  [5, 5, 5], 0   => 1
  [5, 5, 5], 14  => 2
  [5, 5, 5], 15  => 3
  [99, 1, 1], 10 => 1
  [1, 99, 1], 10 => 1
  [0, 0], 0      => 2
}

test is_fresh {
  0s, 60s  => true
  44s, 60s => true
  45s, 60s => false
  2h, 60s  => false
}

test "the budget follows the latest speed" {
  var meter = Meter.new()
  expect meter.batch_bytes(60s) == 0

  meter.record(1000, 1s)
  expect meter.batch_bytes(60s) == 30_000

  for _ in 0..10 { meter.record(100, 1s) }
  expect 3000 <= meter.batch_bytes(60s) <= 3100
}
