import ./helpers { Pair, Small, SmallLog, logs_of, small_logs_of }

// Writes the worst jump as "module (timestamp, mileage) to module (timestamp, mileage)".
fn worst_in(entries: [List<Pair>], tolerance: Tolerance = 10) -> Text {
  worst = find_worst(logs_of(entries), tolerance) else return "no jump"
  "{show(worst.lower)} to {show(worst.higher)}"
}

fn show(reading: Reading) -> Text {
  "{reading.module} ({reading.record.timestamp}, {reading.record.mileage})"
}

test "a jump takes two records" {
  expect worst_in([]) == "no jump"
  expect worst_in([[], []]) == "no jump"
  expect worst_in([[], [(0, 5000)]], 0) == "no jump"
}

test "a rise has to be more than the tolerance and a tenth for each second" {
  expect worst_in([[(0, 1000)], [(0, 1010)]]) == "no jump"
  expect worst_in([[(0, 1000)], [(0, 1011)]]) == "0 (0, 1000) to 1 (0, 1011)"
  expect worst_in([[(0, 1000)], [(60, 1070)]]) == "no jump"
  expect worst_in([[(0, 1000)], [(60, 1071)]]) == "0 (0, 1000) to 1 (60, 1071)"
  expect worst_in([[(0, 1000)], [(60, 1060)]], 0) == "no jump"
  expect worst_in([[(0, 1000)], [(60, 1061)]], 0) == "0 (0, 1000) to 1 (60, 1061)"
}

test "in one second the lower record comes first, wherever it's listed" {
  expect worst_in([[(5, 900)], [(5, 100)]]) == "1 (5, 100) to 0 (5, 900)"
  expect worst_in([[(5, 500), (5, 900), (5, 100)]]) == "0 (5, 100) to 0 (5, 900)"
}

test "a drop is no jump" { expect worst_in([[(5, 100)], [(4, 900)]]) == "no jump" }

test "small rises add up" {
  expect worst_in([[(0, 0), (1, 8), (2, 16)]]) == "0 (0, 0) to 0 (2, 16)"
}

test "the worst jump passes its limit by the most, and needn't be the largest rise" {
  expect worst_in([[(0, 0), (1000, 1020), (2000, 1100), (2001, 1200)]])
    == "0 (2000, 1100) to 0 (2001, 1200)"
}

test "ties go to the earliest lower, the earliest higher, and then the first-listed modules" {
  expect worst_in([[(1, 1), (2, 102)], [(0, 0)]]) == "1 (0, 0) to 0 (2, 102)"
  expect worst_in([[(0, 0), (2, 102)], [(1, 101)]]) == "0 (0, 0) to 1 (1, 101)"
  expect worst_in([[(1, 101)], [(0, 0)], [(0, 0), (1, 101)]]) == "1 (0, 0) to 0 (1, 101)"
}

test "the largest numbers don't overflow" {
  (low, high) = (Int.min_value(), Int.max_value())
  expect worst_in([[(low, 0)], [(high, high)]]) == "no jump"
  expect worst_in([[(low, 0)], [(low, high)]]) == "0 ({low}, 0) to 1 ({low}, {high})"
  expect worst_in([[(low, 0)], [(low, high)]], high) == "no jump"
  expect worst_in([[(high, low)], [(high, high)]], high)
    == "0 ({high}, {low}) to 1 ({high}, {high})"
}

test "the jump is the worst in a comparison of every pair" (
  entries: [SmallLog; 3],
  tolerance: Small,
) {
  logs = small_logs_of(entries)
  readings = logs.flat_map(log => log.records.map(record => Reading { module: log.module, record }))

  var jumps = List<(Int, Jump)>()
  for lower in readings {
    for higher in readings {
      seconds = higher.record.timestamp - lower.record.timestamp
      over = higher.record.mileage - lower.record.mileage - (tolerance + seconds)
      if seconds >= 0 and over > 0 { jumps.push((over, Jump { lower, higher })) }
    }
  }

  expected = jumps.min_by(((over, jump)) => {
    (lower, higher) = (jump.lower, jump.higher)
    (-over, lower.record.timestamp, higher.record.timestamp, lower.module, higher.module)
  })

  expect find_worst(logs, tolerance) == expected.map(((_, jump)) => jump)
}
