// Turns the amounts under one limit, such as grams, into counts that fit in a lane.

import ./lanes { Count }

// One count stands for `unit` of the caller's units, and an empty tote has `capacity` counts.
pub type Gauge { pub readonly limit: Size, pub readonly unit: Size, pub readonly capacity: Count }
  where unit >= 1
  claim @capacity == @limit / @unit  // A capacity rounds down.
  claim if @limit > 0 { @capacity > 0 }

pub fn Gauge.new(limit: Size) -> Gauge {
  claim result.limit == limit
  claim if limit <= 32_767 { result.unit == 1 }

  unit = unit_for(limit)
  Gauge { limit, unit, capacity: limit / unit }
}

// Returns the smallest of 1, 2, 5, 10, 20, 50 and so on that brings the limit into a lane.
// Groceries come in round sizes, which such a unit divides with nothing lost.
fn unit_for(limit: Size) -> Size {
  claim result >= 1 and limit / result <= lanes.max_count
  claim if limit <= lanes.max_count { result == 1 } else { result * 13_000 <= limit }

  least = limit / (lanes.max_count + 1) + 1
  var decade = 1
  while 5 * decade < least {
    decreases least - decade

    decade *= 10
  }

  if least <= decade { decade } else if least <= 2 * decade { 2 * decade } else { 5 * decade }
}

// Rounds an amount up to whole counts, or returns none if it's over the limit by itself.
pub fn Gauge.count(self, amount: Size) -> Count? {
  claim (result is none) == (amount > @limit)
  claim if result is some(count) { @covers(count, amount) and (count - 1) * @unit < amount }

  if amount > @limit { return none }
  if @unit == 1 { return amount }  // This saves a division.

  // An amount between the rounded capacity and the limit does fit, so it takes the whole lane.
  min(amount.ceil_div(@unit), @capacity)
}

// Whether the count takes at least as large a share of the lane as the amount does of the limit.
pub spec fn Gauge.covers(self, count: Int, amount: Int) -> Bool {
  0 <= count <= @capacity and 0 <= amount <= @limit and amount * @capacity <= count * @limit
}

// If two counts fit in the lane together, then their amounts are within the limit together.
pub proof fn covers_sum(gauge: Gauge, count: Int, amount: Int, more_count: Int, more_amount: Int) {
  require gauge.covers(count, amount), gauge.covers(more_count, more_amount)
  require count + more_count <= gauge.capacity
  claim gauge.covers(count + more_count, amount + more_amount)
}
