import ./helpers { Small, SmallLog, log_of, small_logs_of }

// Writes each finding as "module mileage > module mileage", with the earlier record first.
fn findings_in(logs: [ModuleLog], tolerance: Tolerance = 10) -> List<Text> {
  find_rollbacks(logs, tolerance).map(finding => "{show(finding.earlier)} > {show(finding.later)}")
}

fn show(reading: Reading) -> Text { "{reading.module} {reading.record.mileage}" }

test "logs that rise together have no findings" {
  expect findings_in([log_of("cluster", [(1, 100), (3, 300)]), log_of("engine", [(2, 200)])])
    .is_empty()
  expect findings_in([log_of("cluster", []), log_of("engine", [])]).is_empty()
  expect findings_in([]).is_empty()
}

test "a drop has to be more than the tolerance" {
  engine = log_of("engine", [(1, 500)])
  expect findings_in([engine, log_of("cluster", [(2, 490)])]).is_empty()
  expect findings_in([engine, log_of("cluster", [(2, 489)])]) == ["engine 500 > cluster 489"]
  expect findings_in([engine, log_of("cluster", [(2, 500)])], 0).is_empty()
  expect findings_in([engine, log_of("cluster", [(2, 499)])], 0) == ["engine 500 > cluster 499"]
}

test "records with the same timestamp don't contradict" {
  expect findings_in([log_of("cluster", [(5, 900), (5, 100)]), log_of("engine", [(5, 500)])])
    .is_empty()
}

test "a record with the same timestamp doesn't hide an earlier one" {
  expect findings_in([log_of("engine", [(1, 500), (2, 900)]), log_of("cluster", [(2, 100)])])
    == ["engine 500 > cluster 100"]
}

test "a module can contradict itself, whatever order its log is in" {
  expect findings_in([log_of("cluster", [(2, 100), (1, 500)])]) == ["cluster 500 > cluster 100"]
  expect findings_in([log_of("cluster", [(2, 500), (1, 100)])]).is_empty()
}

test "small drops add up" {
  expect findings_in([log_of("cluster", [(1, 500), (2, 492), (3, 484)])])
    == ["cluster 500 > cluster 484"]
}

test "each module that contradicts a record is cited once, by its highest earlier record" {
  cluster = log_of("cluster", [(1, 400), (3, 600), (5, 100)])
  engine = log_of("engine", [(2, 500), (4, 700)])
  expect findings_in([cluster, engine]) == ["cluster 600 > cluster 100", "engine 700 > cluster 100"]
}

test "the largest numbers don't overflow" {
  (low, high) = (Int.min_value(), Int.max_value())
  expect findings_in([log_of("cluster", [(low, high), (high, low)])], high).size == 1
  expect findings_in([log_of("cluster", [(low, high), (high, 0)])], high).is_empty()
}

test "the findings are those of a comparison of every pair" (
  entries: [SmallLog; 3],
  tolerance: Small,
) {
  logs = small_logs_of(entries)

  var expected = List<Finding>()
  for witness in logs {
    for suspect in logs {
      for later in suspect.records {
        against = witness.records.filter(earlier => {
          earlier.timestamp < later.timestamp and later.mileage + tolerance < earlier.mileage
        })

        if against.min_by(earlier => (-earlier.mileage, earlier.timestamp)) is some(earlier) {
          expected.push(Finding {
            earlier: Reading { module: witness.module, record: earlier },
            later: Reading { module: suspect.module, record: later },
          })
        }
      }
    }
  }

  expect find_rollbacks(logs, tolerance) == expected
}
