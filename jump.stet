// Finds the worst rise in mileage that no vehicle could have driven in the time.

import ./logbook { ModuleLog, Reading, Record, Tolerance }

// `higher` has the same or a later timestamp, and is higher by more than the tolerance plus a tenth
// of a kilometer for each second between them, which is 360 km/h.
pub data Jump { lower: Reading, higher: Reading }

// How far a rise from `lower` to `higher` passes its limit.
spec fn excess(lower: Record, higher: Record, tolerance: Int) -> Int {
  higher.mileage - lower.mileage - (tolerance + (higher.timestamp - lower.timestamp))
}

spec fn is_jump(lower: Record, higher: Record, tolerance: Int) -> Bool {
  lower.timestamp <= higher.timestamp and excess(lower, higher, tolerance) > 0
}

spec fn is_erratic(log: ModuleLog, tolerance: Int) -> Bool {
  any lower in log.records {
    any higher in log.records { is_jump(lower, higher, tolerance) }
  }
}

// `names` has each erratic module, and no other.
pub spec fn are_erratic(names: [Text], logs: [ModuleLog], tolerance: Int) -> Bool {
  (every log in logs {
    if is_erratic(log, tolerance) { names.has(log.module) }
  })
    and every name in names {
      any log in logs { log.module == name and is_erratic(log, tolerance) }
    }
}

pub spec fn has_none(logs: [ModuleLog], tolerance: Int) -> Bool {
  every a in logs {
    every b in logs {
      every lower in a.records {
        every higher in b.records { not is_jump(lower, higher, tolerance) }
      }
    }
  }
}

// The worst jump has the smallest rank, which leaves only the modules to break a tie.
spec fn rank(lower: Record, higher: Record, tolerance: Int) -> (Int, Int, Int) {
  (-excess(lower, higher, tolerance), lower.timestamp, higher.timestamp)
}

spec fn sent(log: ModuleLog, reading: Reading) -> Bool {
  log.module == reading.module and log.records.has(reading.record)
}

// No jump comes before this one, if its records are from the logs at these two positions.
spec fn ranks_first(jump: Jump, positions: (Int, Int), logs: [ModuleLog], tolerance: Int) -> Bool {
  every i, a in logs {
    every j, b in logs {
      every lower in a.records {
        every higher in b.records {
          if is_jump(lower, higher, tolerance) {
            (rank(jump.lower.record, jump.higher.record, tolerance), positions)
              <= (rank(lower, higher, tolerance), (i, j))
          }
        }
      }
    }
  }
}

// **The worst jump is shown,** with two records that the named modules sent.
pub spec fn is_worst(found: Jump?, logs: [ModuleLog], tolerance: Int) -> Bool {
  jump = found else return has_none(logs, tolerance)
  is_jump(jump.lower.record, jump.higher.record, tolerance) and any i, a in logs {
    any j, b in logs {
      sent(a, jump.lower) and sent(b, jump.higher) and ranks_first(jump, (i, j), logs, tolerance)
    }
  }
}

// Returns the jump that passes its limit by the most. Ties go to the earliest lower record, then
// the earliest higher record, then the first-listed module for the lower, and then for the higher.
pub fn find_worst(logs: [ModuleLog], tolerance: Tolerance) -> Jump? {
  claim (result is none) == has_none(logs, tolerance)
  claim is_worst(result, logs, tolerance)

  (lower, higher) = try worst_pair(logs.flat_map(log => log.records), tolerance)
  Jump { lower: first_to_send(logs, lower), higher: first_to_send(logs, higher) }
}

// Returns the modules that have a jump between two of their own records.
pub fn find_erratic(logs: [ModuleLog], tolerance: Tolerance) -> List<Text> {
  claim are_erratic(result, logs, tolerance)

  logs.filter_map(log => worst_pair(log.records, tolerance).map(_ => copy log.module))
}

// How far a record is ahead of a vehicle that has driven at top speed since 1970. A pair passes its
// limit by as much as this grows from the lower record to the higher, less the tolerance.
fn lead(record: Record) -> i128 { i128(record.mileage) - record.timestamp }

spec fn is_worst_pair(found: (Record, Record)?, records: [Record], tolerance: Int) -> Bool {
  is_real = if found is some((a, b)) {
    records.has(a) and records.has(b) and is_jump(a, b, tolerance)
  } else {
    true
  }

  is_real and every lower in records {
    every higher in records {
      if is_jump(lower, higher, tolerance) {
        found is some((a, b)) and rank(a, b, tolerance) <= rank(lower, higher, tolerance)
      }
    }
  }
}

// Returns the lower and the higher record of the worst jump.
fn worst_pair(take records: List<Record>, tolerance: Tolerance) -> (Record, Record)? {
  claim is_worst_pair(result, old records, tolerance)

  // The mileage puts a jump's lower record first even if the higher has the same timestamp.
  var in_order = records
  in_order.sort_by(record => (record.timestamp, record.mileage))

  // The comparisons are strict, so that the earlier record wins a tie. `lower` has the smallest
  // lead so far.
  var lower = try in_order.first(), worst: (Record, Record)? = none, to_beat = i128(tolerance)
  for at, record in in_order {
    invariant in_order[..max(at, 1)].has(lower)
    invariant every done in in_order[..at] {
      (lead(lower), lower.timestamp) <= (lead(done), done.timestamp)
    }

    invariant is_worst_pair(worst, in_order[..at], tolerance)
    invariant if worst is some((a, b)) {
      to_beat == tolerance + excess(a, b, tolerance) and a.timestamp <= lower.timestamp
    } else {
      to_beat == tolerance
    }

    gain = lead(record) - lead(lower)
    if gain < 0 {
      lower = record
    } else if gain > to_beat {
      worst = (lower, record)
      to_beat = gain
    }
  }

  worst
}

fn first_to_send(logs: [ModuleLog], record: Record) -> Reading {
  proved require any log in logs { log.records.has(record) }

  sender = logs.first_where(log => log.records.has(record)) else panic("no log has the record")
  Reading { module: sender.module, record }
}
