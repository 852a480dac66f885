// Sums up a vehicle's findings as which module lost distance, when, and how much.

import ./history { History }
import ./logbook { ModuleLog, Reading, Record, Tolerance }
import ./peak { Sent }
import ./rollback { Finding }

// A run of one module's low records, which are those that a finding cites as its later record. It
// begins at the module's first, or at a fall: a record that's below the one just before it by more
// than the tolerance. It's won back if, before the next begins, the module rises from one record to
// the next by at least its fall or, if it has none, its loss.
pub data Setback {
  module: Text,
  // How many low records it holds, counting repeats.
  low_records: Int,
  // The timestamp of the record just before its first low record, if that's a fall.
  fell_after: Int?,
  // The timestamp of its first low record.
  behind_by: Int,
  // The finding with the largest drop among its low records. Ties go to the earliest low record,
  // and then to the first-listed module for the earlier record.
  evidence: Finding,
  // How far the module is short in all by then, in tenths of a kilometer. It includes the module's
  // earlier setbacks that weren't won back, so don't add them up. It stops at the largest 64-bit
  // number.
  loss: Int,
}

// What the search finds. The least mileage comes from `lasting`.
pub data Setbacks {
  all: List<Setback> = [],
  // Each module's latest setback that isn't won back, if it has one.
  lasting: List<Setback> = [],
}

// The evidence is a finding against the setback's module, and the loss is no less than its drop.
spec fn is_founded(setback: Setback, logs: [ModuleLog], tolerance: Int) -> Bool {
  (earlier, later) = (setback.evidence.earlier, setback.evidence.later)
  rollback.is_finding(setback.evidence, logs, tolerance)
    and later.module == setback.module
    and setback.behind_by <= later.record.timestamp
    and setback.loss >= min(earlier.record.mileage - later.record.mileage, Int.max_value())
}

pub spec fn are_founded(setbacks: [Setback], logs: [ModuleLog], tolerance: Int) -> Bool {
  opaque
  every setback in setbacks { is_founded(setback, logs, tolerance) }
}

spec fn is_low(record: Record, logs: [ModuleLog], tolerance: Int) -> Bool {
  any witness in logs {
    any earlier in witness.records { rollback.contradicts(earlier, record, tolerance) }
  }
}

// A setback of the module had begun by `later`, and its evidence shows at least this drop.
spec fn shows(setbacks: [Setback], module: Str, earlier: Record, later: Record) -> Bool {
  any setback in setbacks {
    setback.module == module
      and setback.behind_by <= later.timestamp
      and setback.evidence.earlier.record.mileage - setback.evidence.later.record.mileage
        >= earlier.mileage - later.mileage
  }
}

spec fn show_all(
  setbacks: [Setback],
  module: Str,
  records: [Record],
  logs: [ModuleLog],
  tolerance: Int,
) -> Bool {
  every later in records {
    every witness in logs {
      every earlier in witness.records {
        if rollback.contradicts(earlier, later, tolerance) {
          shows(setbacks, module, earlier, later)
        }
      }
    }
  }
}

spec fn low_records_of(module: Str, setbacks: [Setback]) -> Int {
  setbacks.sum(setback => if setback.module == module { setback.low_records } else { 0 })
}

// **Every low record is explained,** and counted once.
pub spec fn are_complete(setbacks: [Setback], logs: [ModuleLog], tolerance: Int) -> Bool {
  opaque
  every log in logs {
    show_all(setbacks, log.module, log.records, logs, tolerance)
      and low_records_of(log.module, setbacks)
        == log.records.count(record => is_low(record, logs, tolerance))
  }
}

// **No figure is overstated.** Each module is short by its loss by the time of its evidence.
pub spec fn overstate_nothing(setbacks: [Setback], logs: [ModuleLog]) -> Bool {
  opaque
  every truth: History {
    if truth.fits(logs) {
      every setback in setbacks {
        setback.loss <= truth.shortfall(setback.module, setback.evidence.later.record)
      }
    }
  }
}

// **No figure is overstated,** and the least mileage is no lower than any record.
pub spec fn is_least_mileage(found: Int?, logs: [ModuleLog]) -> Bool {
  opaque
  least = found else return every log in logs { log.records.is_empty() }
  (any log in logs { not log.records.is_empty() })
    and (every log in logs {
      every record in log.records { record.mileage <= least }
    })
    and every truth: History {
      if truth.fits(logs) { least <= truth.driven }
    }
}

// If the logs have no finding, then no choice of them has a setback.
pub proof fn none_are_needed(logs: [ModuleLog], chosen: [ModuleLog], tolerance: Int) {
  require rollback.are_complete([], logs, tolerance), every log in chosen { logs.has(log) }
  claim rollback.are_complete([], chosen, tolerance)
  claim are_founded([], chosen, tolerance)
    and are_complete([], chosen, tolerance)
    and overstate_nothing([], chosen)
}

// Logs with a finding have a setback.
pub proof fn has_one(finding: Finding, setbacks: [Setback], logs: [ModuleLog], tolerance: Int) {
  require are_complete(setbacks, logs, tolerance)
  require logbook.is_from(logs, finding.earlier), logbook.is_from(logs, finding.later)
  require rollback.contradicts(finding.earlier.record, finding.later.record, tolerance)
  claim setbacks.size > 0
}

// Returns the setbacks in order of their first low record's timestamp. Ties go to the first-listed
// module.
pub fn find_setbacks(logs: [ModuleLog], tolerance: Tolerance) -> Setbacks {
  proved require logbook.are_distinct(logs)
  claim are_founded(result.all, logs, tolerance)
  claim are_complete(result.all, logs, tolerance)
  claim overstate_nothing(result.all, logs)
  claim are_founded(result.lasting, logs, tolerance) and overstate_nothing(result.lasting, logs)
  claim if rollback.are_complete([], logs, tolerance) {
    result.all.is_empty() and result.lasting.is_empty()
  }

  peaks = peak.find_across(logs)
  var setbacks = List<Setback>(), lasting = List<Setback>()
  for at, log in logs {
    invariant are_founded(setbacks, logs, tolerance) and overstate_nothing(setbacks, logs)
    invariant every done in logs[..at] {
      show_all(setbacks, done.module, done.records, logs, tolerance)
    }

    invariant every i, other in logs {
      low_records_of(other.module, setbacks)
        == if i < at {
          other.records.count(record => is_low(record, logs, tolerance))
        } else {
          0
        }
    }

    own = setbacks_of(log, logs, peaks, tolerance)
    setbacks.append(take own.all)
    lasting.append(take own.lasting)
  }

  setbacks.sort_by_int(setback => setback.behind_by)
  prove if setbacks.first() is some(first) { is_founded(first, logs, tolerance) }
  prove if lasting.first() is some(first) { is_founded(first, logs, tolerance) }
  Setbacks { all: setbacks, lasting }
}

// Returns one module's setbacks.
fn setbacks_of(log: ModuleLog, logs: [ModuleLog], peaks: [Sent], tolerance: Tolerance) -> Setbacks {
  proved require logs.has(log) and peak.are_from(peaks, logs)
  claim every setback in result.all { setback.module == log.module }
  claim are_founded(result.all, logs, tolerance)
  claim show_all(result.all, log.module, log.records, logs, tolerance)
  claim result.all.sum(setback => setback.low_records)
    == log.records.count(record => is_low(record, logs, tolerance))
  claim overstate_nothing(result.all, logs)
  claim every setback in result.lasting { result.all.has(setback) }

  in_order = log.records.sorted_by(record => (record.timestamp, record.mileage))

  var tally = Tally {}
  for at, record in in_order {
    invariant every setback in tally.setbacks { setback.module == log.module }
    invariant every setback in tally.setbacks { setback.low_records <= at }
    invariant every setback in tally.setbacks { in_order[..at].has(setback.evidence.later.record) }
    invariant are_founded(tally.setbacks, logs, tolerance)
    invariant show_all(tally.setbacks, log.module, in_order[..at], logs, tolerance)
    invariant tally.setbacks.sum(setback => setback.low_records)
      == in_order[..at].count(done => is_low(done, logs, tolerance))
    invariant overstate_nothing(tally.setbacks, logs)

    // The first record is compared with itself, so it neither rises nor falls.
    before = in_order[max(at - 1, 0)]
    tally.note_rise(-drop(before, record))

    finding = worst_finding(record, log, logs, peaks, tolerance) else continue

    // A shortfall never shrinks, and it grows by at least the size of a fall.
    prove every truth: History {
      if truth.fits(logs) {
        drop(before, record)
            <= truth.shortfall(log.module, record) - truth.shortfall(log.module, before)
          and every setback in tally.setbacks {
            setback.loss <= truth.shortfall(log.module, before)
          }
      }
    }

    if drop(before, record) > tolerance {
      tally.begin(finding, fell_from: before)
    } else if tally.setbacks.is_empty() {
      tally.begin(finding, fell_from: none)
    } else {
      tally.extend(finding)
    }
  }

  tally.finish()
}

// Returns the finding with the largest drop to one of the log's records, if that record is low.
fn worst_finding(
  record: Record,
  log: ModuleLog,
  logs: [ModuleLog],
  peaks: [Sent],
  tolerance: Tolerance,
) -> Finding? {
  proved require logs.has(log) and log.records.has(record) and peak.are_from(peaks, logs)
  claim (result is not none) == is_low(record, logs, tolerance)
  claim if result is some(finding) {
    finding.later.module == log.module
      and finding.later.record == record
      and rollback.is_finding(finding, logs, tolerance)
      and every witness in logs {
        every earlier in witness.records {
          if earlier.timestamp < record.timestamp {
            earlier.mileage <= finding.earlier.record.mileage
          }
        }
      }
  }

  // The vehicle had gone as far as the earlier record.
  claim if result is some(finding) {
    every truth: History {
      if truth.fits(logs) {
        finding.earlier.record.mileage - record.mileage <= truth.shortfall(log.module, record)
      }
    }
  }

  highest = try peak.highest_before(peaks, record.timestamp)
  if drop(highest.record, record) <= tolerance { return none }

  Finding {
    earlier: Reading { module: logs[highest.sender].module, record: highest.record },
    later: Reading { module: log.module, record },
  }
}

// One module's setbacks so far, as its records are taken in order. The last is still open: it can
// take more low records, and may yet be won back.
type Tally {
  setbacks: List<Setback> = [],
  // The position of the latest setback before the open one that isn't won back.
  carried_at: Size? = none,
  // The fall that the open setback began with, if any.
  fall: i128? = none,
  // The most that the module has risen from one record to the next since the open setback began.
  largest_rise: i128 = 0,
}
  claim if @carried_at is some(i) { i < @setbacks.size }

// Returns the position of the latest setback that isn't won back.
fn Tally.lasting_at(self) -> Size? {
  open = try @setbacks.last()
  is_won_back = @largest_rise >= (@fall else i128(open.loss))
  if is_won_back { @carried_at } else { @setbacks.size - 1 }
}

fn Tally.note_rise(edit self, rise: i128) { @largest_rise = max(@largest_rise, rise) }

// Begins a setback at a low record. `fell_from` is the record just before, if it's a fall.
fn Tally.begin(edit self, take evidence: Finding, fell_from: Record?) {
  proved require drop_in(evidence) > 0

  low = evidence.later.record
  @carried_at = @lasting_at()
  @fall = fell_from.map(before => drop(before, low))
  @largest_rise = 0

  carried = if @carried_at is some(i) { @setbacks[i].loss } else { 0 }
  @setbacks.push(Setback {
    module: evidence.later.module,
    low_records: 1,
    fell_after: fell_from?.timestamp,
    behind_by: low.timestamp,
    loss: capped(max(drop_in(evidence), carried + (@fall else 0))),
    evidence,
  })
}

// Adds a low record to the open setback.
fn Tally.extend(edit self, take finding: Finding) {
  proved require drop_in(finding) > 0
  proved require @setbacks.size > 0 and @setbacks[@setbacks.size - 1].low_records < Int.max_value()

  edit open = @setbacks[@setbacks.size - 1]
  open.low_records += 1
  if drop_in(finding) > drop_in(open.evidence) {
    open.loss = max(open.loss, capped(drop_in(finding)))
    open.evidence = finding
  }
}

fn Tally.finish(take self) -> Setbacks {
  lasting: List<Setback> = if @lasting_at() is some(i) { [@setbacks[i]] } else { [] }
  Setbacks { all: @setbacks, lasting }
}

// Returns how far the vehicle has gone at least, or none if there's no record. `lasting` has each
// module's latest setback that isn't won back.
pub fn least_mileage(logs: [ModuleLog], lasting: [Setback]) -> Int? {
  claim if logbook.are_distinct(logs)
      and overstate_nothing(lasting, logs)
      and every setback in lasting {
        setback.evidence.later.module == setback.module
          and logbook.is_from(logs, setback.evidence.later)
      } {
    is_least_mileage(result, logs)
  }

  logs.filter_map(log => least_shown_by(log, lasting)).max()
}

fn least_shown_by(log: ModuleLog, lasting: [Setback]) -> Int? {
  highest = try log.records.max_by(record => record.mileage)
  last = try log.records.max_by(record => (record.timestamp, record.mileage))
  loss = lasting.first_where(setback => setback.module == log.module)?.loss else 0
  max(highest.mileage, last.mileage.saturating_add(loss))
}

fn drop(from: Record, to: Record) -> i128 { i128(from.mileage) - to.mileage }

fn drop_in(finding: Finding) -> i128 { drop(finding.earlier.record, finding.later.record) }

// A figure that's too large for an Int is given as the largest one.
fn capped(tenths: i128) -> Int {
  proved require tenths >= Int.min_value()

  Int(min(tenths, i128(Int.max_value())))
}
