// Sums up a vehicle's findings as which module lost distance, when, and how much.

import ./peak { Peak }
import ./rollback { Finding, ModuleLog, Reading, Record, Tolerance }

// A run of one module's low records, which are those that a finding cites as its later record. It
// begins at the module's first, or at a fall: a record that's below the one just before it by more
// than the tolerance.
pub data Setback {
  module: Text,
  // How many low records it holds, counting repeats.
  low_records: Int,
  // The timestamp of the record just before its first low record, if that's a fall.
  fell_after: Int?,
  // The timestamp of its first low record.
  behind_by: Int,
  // The finding with the largest drop among its low records. Ties go to the earliest low record,
  // and then to the first-listed module for the earlier record.
  evidence: Finding,
  // How far the module is short in all by then, in tenths of a kilometer. It includes the module's
  // earlier setbacks, so don't add them up. It stops at the largest 64-bit number.
  loss: Int,
}

// Returns the setbacks in order of their first low record's timestamp. Ties go to the first-listed
// module.
pub fn find_setbacks(logs: [ModuleLog], tolerance: Tolerance) -> List<Setback> {
  peaks = peak.find_all(logs)
  var setbacks = logs.flat_map(log => setbacks_of(log, logs, peaks, tolerance))
  setbacks.sort_by_int(setback => setback.behind_by)
  setbacks
}

fn setbacks_of(
  log: ModuleLog,
  logs: [ModuleLog],
  peaks: [Peak],
  tolerance: Tolerance,
) -> List<Setback> {
  in_order = log.records.sorted_by(record => (record.timestamp, record.mileage))

  var setbacks = List<Setback>()
  for at, record in in_order {
    highest = peak.highest_before(peaks, record.timestamp) else continue
    gap = drop(highest.record, record)
    if gap <= tolerance { continue }

    finding = Finding {
      earlier: Reading { module: logs[highest.sender].module, record: highest.record },
      later: Reading { module: log.module, record },
    }

    if in_order[..at].last() is some(before) and drop(before, record) > tolerance {
      lost_before = setbacks.last()?.loss else 0
      setbacks.push(begin(finding, before.timestamp, max(gap, lost_before + drop(before, record))))
    } else if edit setbacks.last() is some(current) {
      current.low_records += 1
      if gap > drop(current.evidence.earlier.record, current.evidence.later.record) {
        current.evidence = finding
        current.loss = max(current.loss, capped(gap))
      }
    } else {
      setbacks.push(begin(finding, none, gap))
    }
  }

  setbacks
}

fn begin(take evidence: Finding, fell_after: Int?, loss: i128) -> Setback {
  Setback {
    module: evidence.later.module,
    low_records: 1,
    fell_after,
    behind_by: evidence.later.record.timestamp,
    evidence,
    loss: capped(loss),
  }
}

// Returns how far the vehicle has gone at least, or none if there's no record.
pub fn least_mileage(logs: [ModuleLog], setbacks: [Setback]) -> Int? {
  logs.filter_map(log => least_shown_by(log, setbacks)).max()
}

fn least_shown_by(log: ModuleLog, setbacks: [Setback]) -> Int? {
  highest = try log.records.max_by(record => record.mileage)
  last = try log.records.max_by(record => (record.timestamp, record.mileage))
  loss = setbacks.last_where(setback => setback.module == log.module)?.loss else 0
  max(highest.mileage, last.mileage.saturating_add(loss))
}

fn drop(from: Record, to: Record) -> i128 { i128(from.mileage) - to.mileage }

// A figure that's too large for an Int is given as the largest one.
fn capped(tenths: i128) -> Int {
  proved require tenths >= Int.min_value()

  Int(min(tenths, i128(Int.max_value())))
}
