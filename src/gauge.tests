expect [0, 32_767, 32_768, 65_535, 65_536, 163_840].map(limit => unit_for(limit))
  == [1, 1, 2, 2, 5, 10]

test "sizes round up and capacities round down" {
  gauge = Gauge(70_003)
  expect gauge.unit == 5 and gauge.capacity == 14_000
  expect gauge.count(0) == 0 and gauge.count(1) == 1 and gauge.count(5) == 1 and gauge.count(6) == 2
}

test "an amount that's exactly at the limit takes the whole lane" (limit: Size) {
  expect Gauge(limit).count(limit) == Gauge(limit).capacity
}

expect Gauge(70_003).count(70_004) is none
expect Gauge(0).count(0) == 0 and Gauge(0).count(1) is none
