// Answers a few questions about finite values in no order, in far less time than a sort would take.

import masks

// Returns the value that more than half of them have, if there is one.
pub simd fn majority(values: [F64]) -> F64? {
  // Each lane holds its own vote, and then the lanes' winners vote with what's left of their leads.
  var leaders = [0.0; voting_lanes], leads = [0.0; voting_lanes], at: Size = 0
  while at + voting_lanes <= values.size {
    for k in 0..voting_lanes {
      leaders[k] = if leads[k] == 0.0 { values[at + k] } else { leaders[k] }
      leads[k] += if values[at + k] == leaders[k] { 1.0 } else { -1.0 }
    }

    at += voting_lanes
  }

  var vote = Vote {}
  for k in 0..voting_lanes { vote.add(leaders[k], leads[k]) }
  for value in values[at..] { vote.add(value, 1.0) }
  if values.count(value => value == vote.leader) * 2 > values.size { vote.leader } else { none }
}

const voting_lanes = 16

// Boyer and Moore's vote. Different values cancel in pairs, which a majority has to survive.
type Vote { leader: F64 = 0.0, lead: F64 = 0.0 }

inline fn Vote.add(edit self, value: F64, weight: F64) {
  @lead += if value == @leader { weight } else { -weight }
  if @lead < 0.0 { (@leader, @lead) = (value, -@lead) }
}

// The values are dealt into this many columns, so it's the most that can be asked for.
const columns = 64

// Returns the lowest values, from the very lowest.
pub fn lowest(values: [F64], count: Size) -> List<F64> {
  require 1 <= count <= min(values.size, columns)

  lowest_times(values, 1.0, count)
}

// Returns the highest values, from the very highest.
pub fn highest(values: [F64], count: Size) -> List<F64> {
  require 1 <= count <= min(values.size, columns)

  lowest_times(values, -1.0, count).map(value => -value)
}

simd fn lowest_times(values: [F64], sign: F64, count: Size) -> List<F64> {
  require 1 <= count <= min(values.size, columns)

  var minimums = [F64.infinity(); columns]
  for row in values.chunks(columns) {
    for k, value in row {
      minimums[k] = if value * sign < minimums[k] { value * sign } else { minimums[k] }
    }
  }

  // `count` of the columns have a value that's at most this, and usually few others are under it.
  minimums[..min(values.size, columns)].sort()
  bound = minimums[count - 1]

  var under = List<F64>(), at: Size = 0
  while at + columns <= values.size {
    row = values[at..at + columns]
    var mask = masks.bitmask_x64(k => row[k] * sign < bound)
    while mask != 0 {
      under.push(row[masks.first_set_bit(mask)] * sign)
      mask = masks.clear_first_set_bit(mask)
    }

    at += columns
  }

  for value in values[at..] {
    if value * sign < bound { under.push(value * sign) }
  }

  under.sort()
  under.grow_to(count, bound)
  under.truncate(count)
  under
}
