// Finds the worst rise in mileage that no vehicle could have driven in the time.

import ./rollback { ModuleLog, Reading, Record, Tolerance }

// `higher` has the same or a later timestamp, and is higher by more than the tolerance plus a tenth
// of a kilometer for each second between them, which is 360 km/h.
pub data Jump { lower: Reading, higher: Reading }

// Returns the jump that passes its limit by the most. Ties go to the earliest lower record, then
// the earliest higher record, then the first-listed module for the lower, and then for the higher.
pub fn find_worst(logs: [ModuleLog], tolerance: Tolerance) -> Jump? {
  (lower, higher) = try worst_pair(logs.flat_map(log => log.records), tolerance)
  Jump { lower: first_to_send(logs, lower), higher: first_to_send(logs, higher) }
}

// How far a record is ahead of a vehicle that has driven at top speed since 1970. A pair passes its
// limit by as much as this grows from the lower record to the higher, less the tolerance.
fn lead(record: Record) -> i128 { i128(record.mileage) - record.timestamp }

// Returns the lower and the higher record of the worst jump.
fn worst_pair(take records: List<Record>, tolerance: Tolerance) -> (Record, Record)? {
  // The mileage puts a jump's lower record first even if the higher has the same timestamp.
  var in_order = records
  in_order.sort_by(record => (record.timestamp, record.mileage))

  // The comparisons are strict, so that the earlier record wins a tie.
  var lower = try in_order.first(), worst: (Record, Record)? = none, to_beat = i128(tolerance)
  for record in in_order {
    gain = lead(record) - lead(lower)
    if gain < 0 {
      lower = record
    } else if gain > to_beat {
      worst = (lower, record)
      to_beat = gain
    }
  }

  worst
}

fn first_to_send(logs: [ModuleLog], record: Record) -> Reading {
  proved require any log in logs { log.records.has(record) }

  sender = logs.first_where(log => log.records.has(record)) else panic("no log has the record")
  Reading { module: sender.module, record }
}
