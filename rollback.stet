// Finds the records in a vehicle's mileage logs that contradict each other.

import ./logbook { ModuleLog, Reading, Record, Tolerance, is_from }

// A suspect pair: `later` has the later timestamp, and yet reads lower by more than the tolerance.
pub data Finding { earlier: Reading, later: Reading }

pub spec fn contradicts(earlier: Record, later: Record, tolerance: Int) -> Bool {
  earlier.timestamp < later.timestamp and earlier.mileage - later.mileage > tolerance
}

pub spec fn are_consistent(logs: [ModuleLog], tolerance: Int) -> Bool {
  every a in logs {
    every b in logs {
      every earlier in a.records {
        every later in b.records { not contradicts(earlier, later, tolerance) }
      }
    }
  }
}

// Each finding cites two records that its modules sent, and they contradict.
pub spec fn are_founded(findings: [Finding], logs: [ModuleLog], tolerance: Int) -> Bool {
  every finding in findings {
    is_from(logs, finding.earlier)
      and is_from(logs, finding.later)
      and contradicts(finding.earlier.record, finding.later.record, tolerance)
  }
}

// Whenever `earlier` and `later` contradict, a finding names both modules, cites `later`, and shows
// at least as large a drop.
spec fn report_all_pairs(
  findings: [Finding],
  witness: ModuleLog,
  suspect: ModuleLog,
  tolerance: Int,
) -> Bool {
  every later in suspect.records {
    every earlier in witness.records {
      if contradicts(earlier, later, tolerance) {
        any finding in findings {
          finding.earlier.module == witness.module
            and witness.records.has(finding.earlier.record)
            and finding.earlier.record.timestamp < later.timestamp
            and is_no_lower(finding.earlier.record, earlier)
            and finding.later.module == suspect.module
            and finding.later.record == later
        }
      }
    }
  }
}

pub spec fn are_complete(findings: [Finding], logs: [ModuleLog], tolerance: Int) -> Bool {
  every witness in logs {
    every suspect in logs { report_all_pairs(findings, witness, suspect, tolerance) }
  }
}

// `finding` cites a record that reads too low beside one module's highest earlier record, or the
// earliest of those if several are as high.
pub spec fn is_finding(finding: Finding, logs: [ModuleLog], tolerance: Int) -> Bool {
  (earlier, later) = (finding.earlier.record, finding.later.record)
  is_from(logs, finding.later) and contradicts(earlier, later, tolerance) and any witness in logs {
    witness.module == finding.earlier.module and is_highest_before(earlier, witness.records, later)
  }
}

spec fn is_highest_before(peak: Record, records: [Record], later: Record) -> Bool {
  records.has(peak) and every other in records {
    if other.timestamp < later.timestamp { is_no_lower(peak, other) }
  }
}

// `peak` is higher than `other`, or as high and no later.
spec fn is_no_lower(peak: Record, other: Record) -> Bool {
  (peak.mileage, -peak.timestamp) >= (other.mileage, -other.timestamp)
}

pub proof fn is_reported(finding: Finding, findings: [Finding], logs: [ModuleLog], tolerance: Int) {
  require are_complete(findings, logs, tolerance), is_finding(finding, logs, tolerance)
  claim findings.has(finding)
}

// Returns a finding for each record that reads too low and each module that contradicts it. It
// cites that module's highest earlier record, since a list of all the pairs would grow with the
// square of the logs' size.
pub fn find_rollbacks(logs: [ModuleLog], tolerance: Tolerance) -> List<Finding> {
  claim are_founded(result, logs, tolerance)
  claim are_complete(result, logs, tolerance)

  logs.flat_map(witness => contradicted_by(witness, logs, tolerance))
}

// Says whether any two records contradict, without the cost of listing the findings.
pub fn has_contradiction(logs: [ModuleLog], tolerance: Tolerance) -> Bool {
  claim result == not are_consistent(logs, tolerance)

  records = logs.flat_map(log => log.records)
  peaks = find_peaks(records)
  records.any(record => contradicting_peak(peaks, record, tolerance) is not none)
}

// Returns the findings whose earlier record is in `witness`.
fn contradicted_by(witness: ModuleLog, logs: [ModuleLog], tolerance: Tolerance) -> List<Finding> {
  claim every finding in result {
    finding.earlier.module == witness.module
      and witness.records.has(finding.earlier.record)
      and is_from(logs, finding.later)
      and contradicts(finding.earlier.record, finding.later.record, tolerance)
  }

  claim every suspect in logs { report_all_pairs(result, witness, suspect, tolerance) }

  peaks = find_peaks(witness.records)
  logs.flat_map(suspect => suspect.records.filter_map(record => {
    peak = try contradicting_peak(peaks, record, tolerance)
    Finding {
      earlier: Reading { module: witness.module, record: peak },
      later: Reading { module: suspect.module, record },
    }
  }))
}

spec fn is_rising(records: [Record]) -> Bool {
  every j in 0..records.size {
    every i in 0..j {
      records[i].timestamp <= records[j].timestamp and records[i].mileage < records[j].mileage
    }
  }
}

// Some peak is no later than `record`, and no lower.
spec fn covers(peaks: [Record], record: Record) -> Bool {
  any peak in peaks {
    peak.timestamp <= record.timestamp and peak.mileage >= record.mileage
  }
}

// Returns the records that set a new highest mileage, in order of time.
fn find_peaks(records: [Record]) -> List<Record> {
  claim is_rising(result)
  claim every peak in result { records.has(peak) }
  claim every record in records { covers(result, record) }

  var by_time = copy records
  by_time.sort_by_int(record => record.timestamp)

  var peaks = List<Record>()
  for at, record in by_time {
    invariant every peak in peaks { by_time[..at].has(peak) }
    invariant every done in by_time[..at] { covers(peaks, done) }

    if peaks.last() is some(top) and record.mileage <= top.mileage { continue }
    peaks.push(record)
  }

  peaks
}

// Returns the highest of the peaks before `record`, if it contradicts `record`.
fn contradicting_peak(peaks: [Record], record: Record, tolerance: Tolerance) -> Record? {
  proved require is_rising(peaks)
  claim if result is some(found) { peaks.has(found) and contradicts(found, record, tolerance) }
  claim every other in peaks {
    if contradicts(other, record, tolerance) { result is some(found) and is_no_lower(found, other) }
  }

  earlier = peaks.partition_point(peak => peak.timestamp < record.timestamp)
  peak = try peaks[..earlier].last()
  if i128(peak.mileage) - record.mileage > tolerance { peak } else { none }
}
