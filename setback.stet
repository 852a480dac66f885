// Sums up a vehicle's findings as which module lost distance, when, and how much.

import ./history { History }
import ./logbook { ModuleLog, Reading, Record, Tolerance }
import ./peak { Sent }
import ./rollback { Finding }

// A run of one module's low records, which are those that a finding cites as its later record. It
// begins at the module's first, or at a fall: a record that's below the one just before it by more
// than the tolerance. It's won back if, before the next begins, the module rises from one record to
// the next by at least its fall or, if it has none, its loss.
pub data Setback {
  module: Text,
  // How many low records it holds, counting repeats.
  low_records: Int,
  // The timestamp of the record just before its first low record, if that's a fall.
  fell_after: Int?,
  // The timestamp of its first low record.
  behind_by: Int,
  // The finding with the largest drop among its low records. Ties go to the earliest low record,
  // and then to the first-listed module for the earlier record.
  evidence: Finding,
  // How far the module is short in all by then, in tenths of a kilometer. It includes the module's
  // earlier setbacks that weren't won back, so don't add them up. It stops at the largest 64-bit
  // number.
  loss: Int,
}

// What the search finds. The least mileage comes from `lasting`.
pub data Setbacks {
  all: List<Setback> = [],
  // Each module's latest setback that isn't won back, if it has one.
  lasting: List<Setback> = [],
}

// The evidence is a finding against the setback's module, and the loss is no less than its drop.
spec fn is_founded(setback: Setback, logs: [ModuleLog], tolerance: Int) -> Bool {
  (earlier, later) = (setback.evidence.earlier, setback.evidence.later)
  rollback.is_finding(setback.evidence, logs, tolerance)
    and later.module == setback.module
    and setback.behind_by <= later.record.timestamp
    and setback.loss >= min(earlier.record.mileage - later.record.mileage, Int.max_value())
}

pub spec fn are_founded(setbacks: [Setback], logs: [ModuleLog], tolerance: Int) -> Bool {
  opaque
  every setback in setbacks { is_founded(setback, logs, tolerance) }
}

spec fn is_low(record: Record, logs: [ModuleLog], tolerance: Int) -> Bool {
  any witness in logs {
    any earlier in witness.records { rollback.contradicts(earlier, record, tolerance) }
  }
}

// A setback of the module had begun by `later`, and its evidence shows at least this drop.
spec fn shows(setbacks: [Setback], module: Str, earlier: Record, later: Record) -> Bool {
  any setback in setbacks {
    setback.module == module
      and setback.behind_by <= later.timestamp
      and setback.evidence.earlier.record.mileage - setback.evidence.later.record.mileage
        >= earlier.mileage - later.mileage
  }
}

spec fn show_all(
  setbacks: [Setback],
  module: Str,
  records: [Record],
  logs: [ModuleLog],
  tolerance: Int,
) -> Bool {
  every later in records {
    every witness in logs {
      every earlier in witness.records {
        if rollback.contradicts(earlier, later, tolerance) {
          shows(setbacks, module, earlier, later)
        }
      }
    }
  }
}

spec fn low_records_of(module: Str, setbacks: [Setback]) -> Int {
  setbacks.sum(setback => if setback.module == module { setback.low_records } else { 0 })
}

// **Every low record is explained,** and counted once.
pub spec fn are_complete(setbacks: [Setback], logs: [ModuleLog], tolerance: Int) -> Bool {
  opaque
  every log in logs {
    show_all(setbacks, log.module, log.records, logs, tolerance)
      and low_records_of(log.module, setbacks)
        == log.records.count(record => is_low(record, logs, tolerance))
  }
}

// **No figure is overstated.** Each module is short by its loss by the time of its evidence.
pub spec fn overstate_nothing(setbacks: [Setback], logs: [ModuleLog]) -> Bool {
  opaque
  every truth: History {
    if truth.fits(logs) {
      every setback in setbacks {
        setback.loss <= truth.shortfall(setback.module, setback.evidence.later.record)
      }
    }
  }
}

// **No figure is overstated,** and the least mileage is no lower than any record.
pub spec fn is_least_mileage(found: Int?, logs: [ModuleLog]) -> Bool {
  opaque
  least = found else return every log in logs { log.records.is_empty() }
  (any log in logs { not log.records.is_empty() })
    and (every log in logs {
      every record in log.records { record.mileage <= least }
    })
    and every truth: History {
      if truth.fits(logs) { least <= truth.driven }
    }
}

// If the logs have no finding, then no choice of them has a setback.
pub proof fn none_are_needed(logs: [ModuleLog], chosen: [ModuleLog], tolerance: Int) {
  require rollback.are_complete([], logs, tolerance), every log in chosen { logs.has(log) }
  claim rollback.are_complete([], chosen, tolerance)
  claim are_founded([], chosen, tolerance)
    and are_complete([], chosen, tolerance)
    and overstate_nothing([], chosen)
}

// Logs with a finding have a setback.
pub proof fn has_one(finding: Finding, setbacks: [Setback], logs: [ModuleLog], tolerance: Int) {
  require are_complete(setbacks, logs, tolerance)
  require logbook.is_from(logs, finding.earlier), logbook.is_from(logs, finding.later)
  require rollback.contradicts(finding.earlier.record, finding.later.record, tolerance)
  claim setbacks.size > 0
}

// Returns the setbacks in order of their first low record's timestamp. Ties go to the first-listed
// module.
pub fn find_setbacks(logs: [ModuleLog], tolerance: Tolerance) -> Setbacks {
  proved require logbook.are_distinct(logs)
  claim are_founded(result.all, logs, tolerance)
  claim are_complete(result.all, logs, tolerance)
  claim overstate_nothing(result.all, logs)
  claim are_founded(result.lasting, logs, tolerance) and overstate_nothing(result.lasting, logs)
  claim if rollback.are_complete([], logs, tolerance) {
    result.all.is_empty() and result.lasting.is_empty()
  }

  peaks = peak.find_across(logs)
  var setbacks = List<Setback>(), lasting = List<Setback>()
  for at, log in logs {
    invariant are_founded(setbacks, logs, tolerance) and overstate_nothing(setbacks, logs)
    invariant every done in logs[..at] {
      show_all(setbacks, done.module, done.records, logs, tolerance)
    }

    invariant every i, other in logs {
      low_records_of(other.module, setbacks)
        == if i < at {
          other.records.count(record => is_low(record, logs, tolerance))
        } else {
          0
        }
    }

    (own, lasting_at) = setbacks_of(log, logs, peaks, tolerance)
    if lasting_at is some(i) { lasting.push(own[i]) }
    setbacks.append(own)
  }

  setbacks.sort_by_int(setback => setback.behind_by)
  prove if setbacks.first() is some(first) { is_founded(first, logs, tolerance) }
  prove if lasting.first() is some(first) { is_founded(first, logs, tolerance) }
  Setbacks { all: setbacks, lasting }
}

// Returns one module's setbacks, and the position of the latest that isn't won back.
fn setbacks_of(
  log: ModuleLog,
  logs: [ModuleLog],
  peaks: [Sent],
  tolerance: Tolerance,
) -> (List<Setback>, Size?) {
  proved require logs.has(log) and peak.are_from(peaks, logs)
  claim every setback in result.0 { setback.module == log.module }
  claim are_founded(result.0, logs, tolerance)
  claim show_all(result.0, log.module, log.records, logs, tolerance)
  claim result.0.sum(setback => setback.low_records)
    == log.records.count(record => is_low(record, logs, tolerance))
  claim overstate_nothing(result.0, logs)
  claim if result.1 is some(i) { i < result.0.size }

  in_order = log.records.sorted_by(record => (record.timestamp, record.mileage))

  // `lasting_at` leaves out the last setback, since that may yet be won back.
  var setbacks = List<Setback>(), lasting_at: Size? = none, recovery = Recovery {}
  for at, record in in_order {
    invariant if lasting_at is some(i) { i < setbacks.size }
    invariant every setback in setbacks {
      setback.module == log.module
        and setback.low_records <= at
        and in_order[..at].has(setback.evidence.later.record)
    }

    invariant are_founded(setbacks, logs, tolerance)
    invariant show_all(setbacks, log.module, in_order[..at], logs, tolerance)
    invariant setbacks.sum(setback => setback.low_records)
      == in_order[..at].count(done => is_low(done, logs, tolerance))
    invariant overstate_nothing(setbacks, logs)

    if in_order[..at].last() is some(before) {
      recovery.largest_rise = max(recovery.largest_rise, -drop(before, record))
    }

    highest = peak.highest_before(peaks, record.timestamp) else continue
    gap = drop(highest.record, record)
    if gap <= tolerance { continue }

    finding = Finding {
      earlier: Reading { module: logs[highest.sender].module, record: highest.record },
      later: Reading { module: log.module, record },
    }

    // The highest record of all is also the highest that its own module has before this one.
    prove rollback.is_finding(finding, logs, tolerance)

    // The vehicle had gone as far as that record, and a shortfall never shrinks.
    prove every truth: History {
      if truth.fits(logs) { gap <= truth.shortfall(log.module, record) }
    }

    prove every truth: History {
      if truth.fits(logs) {
        every setback in setbacks { setback.loss <= truth.shortfall(log.module, record) }
      }
    }

    if in_order[..at].last() is some(before) and drop(before, record) > tolerance {
      lasting_at = recovery.find_lasting(setbacks) else lasting_at
      lost_before = if lasting_at is some(i) { setbacks[i].loss } else { 0 }
      loss = capped(max(gap, lost_before + drop(before, record)))
      prove every truth: History {
        if truth.fits(logs) {
          lost_before <= truth.shortfall(log.module, before)
            and drop(before, record)
              <= truth.shortfall(log.module, record) - truth.shortfall(log.module, before)
        }
      }

      setbacks.push(begin(finding, before.timestamp, loss))
      recovery = Recovery { fall: drop(before, record) }
    } else if edit setbacks.last() is some(current) {
      current.low_records += 1
      if gap > drop(current.evidence.earlier.record, current.evidence.later.record) {
        current.evidence = finding
        current.loss = max(current.loss, capped(gap))
      }
    } else {
      setbacks.push(begin(finding, none, capped(gap)))
      recovery = Recovery {}
    }
  }

  lasting_at = recovery.find_lasting(setbacks) else lasting_at
  (setbacks, lasting_at)
}

// The fall that a module's last setback began with, if any, and the most that the module has risen
// since then from one record to the next.
data Recovery { fall: i128? = none, largest_rise: i128 = 0 }

// Returns the position of the last setback, unless it's won back.
fn Recovery.find_lasting(self, setbacks: [Setback]) -> Size? {
  last = try setbacks.last()
  size = @fall else i128(last.loss)
  if @largest_rise >= size { none } else { setbacks.size - 1 }
}

fn begin(take evidence: Finding, fell_after: Int?, loss: Int) -> Setback {
  Setback {
    module: evidence.later.module,
    low_records: 1,
    fell_after,
    behind_by: evidence.later.record.timestamp,
    evidence,
    loss,
  }
}

// Returns how far the vehicle has gone at least, or none if there's no record. `lasting` has each
// module's latest setback that isn't won back.
pub fn least_mileage(logs: [ModuleLog], lasting: [Setback]) -> Int? {
  claim if logbook.are_distinct(logs)
      and overstate_nothing(lasting, logs)
      and every setback in lasting {
        setback.evidence.later.module == setback.module
          and logbook.is_from(logs, setback.evidence.later)
      } {
    is_least_mileage(result, logs)
  }

  logs.filter_map(log => least_shown_by(log, lasting)).max()
}

fn least_shown_by(log: ModuleLog, lasting: [Setback]) -> Int? {
  highest = try log.records.max_by(record => record.mileage)
  last = try log.records.max_by(record => (record.timestamp, record.mileage))
  loss = lasting.first_where(setback => setback.module == log.module)?.loss else 0
  max(highest.mileage, last.mileage.saturating_add(loss))
}

fn drop(from: Record, to: Record) -> i128 { i128(from.mileage) - to.mileage }

// A figure that's too large for an Int is given as the largest one.
fn capped(tenths: i128) -> Int {
  proved require tenths >= Int.min_value()

  Int(min(tenths, i128(Int.max_value())))
}
