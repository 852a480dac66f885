// Finds the worst rise in mileage that no vehicle could have driven in the time.

import ./rollback { ModuleLog, Reading, Record, Tolerance }

// `higher` has the same or a later timestamp, and is higher by more than the tolerance plus a tenth
// of a kilometer for each second between them, which is 360 km/h.
pub data Jump { lower: Reading, higher: Reading }

// How far a rise from `lower` to `higher` passes its limit.
spec fn excess(lower: Record, higher: Record, tolerance: Int) -> Int {
  higher.mileage - lower.mileage - (tolerance + (higher.timestamp - lower.timestamp))
}

spec fn is_jump(lower: Record, higher: Record, tolerance: Int) -> Bool {
  lower.timestamp <= higher.timestamp and excess(lower, higher, tolerance) > 0
}

pub spec fn has_none(logs: [ModuleLog], tolerance: Int) -> Bool {
  every a in logs {
    every b in logs {
      every lower in a.records {
        every higher in b.records { not is_jump(lower, higher, tolerance) }
      }
    }
  }
}

// Returns the jump that passes its limit by the most. Ties go to the earliest lower record, then
// the earliest higher record, then the first-listed module for the lower, and then for the higher.
pub fn find_worst(logs: [ModuleLog], tolerance: Tolerance) -> Jump? {
  (lower, higher) = try worst_pair(logs.flat_map(log => log.records), tolerance)
  Jump { lower: first_to_send(logs, lower), higher: first_to_send(logs, higher) }
}

// How far a record is ahead of a vehicle that has driven at top speed since 1970. A pair passes its
// limit by as much as this grows from the lower record to the higher, less the tolerance.
fn lead(record: Record) -> i128 { i128(record.mileage) - record.timestamp }

// Returns the lower and the higher record of the worst jump.
fn worst_pair(take records: List<Record>, tolerance: Tolerance) -> (Record, Record)? {
  // The mileage puts a jump's lower record first even if the higher has the same timestamp.
  var in_order = records
  in_order.sort_by(record => (record.timestamp, record.mileage))

  // The comparisons are strict, so that the earlier record wins a tie.
  var lower = try in_order.first(), worst: (Record, Record)? = none, to_beat = i128(tolerance)
  for record in in_order {
    gain = lead(record) - lead(lower)
    if gain < 0 {
      lower = record
    } else if gain > to_beat {
      worst = (lower, record)
      to_beat = gain
    }
  }

  worst
}

fn first_to_send(logs: [ModuleLog], record: Record) -> Reading {
  proved require any log in logs { log.records.has(record) }

  sender = logs.first_where(log => log.records.has(record)) else panic("no log has the record")
  Reading { module: sender.module, record }
}
