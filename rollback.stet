// Finds the records in a vehicle's mileage logs that contradict each other.

import ./logbook { ModuleLog, Reading, Record, Tolerance, is_from }
import ./peak

// A suspect pair: `later` has the later timestamp, and yet reads lower by more than the tolerance.
pub data Finding { earlier: Reading, later: Reading }

pub spec fn contradicts(earlier: Record, later: Record, tolerance: Int) -> Bool {
  earlier.timestamp < later.timestamp and earlier.mileage - later.mileage > tolerance
}

pub spec fn are_consistent(logs: [ModuleLog], tolerance: Int) -> Bool {
  every a in logs {
    every b in logs {
      every earlier in a.records {
        every later in b.records { not contradicts(earlier, later, tolerance) }
      }
    }
  }
}

// Each finding cites two records that its modules sent, and they contradict.
pub spec fn are_founded(findings: [Finding], logs: [ModuleLog], tolerance: Int) -> Bool {
  every finding in findings {
    is_from(logs, finding.earlier)
      and is_from(logs, finding.later)
      and contradicts(finding.earlier.record, finding.later.record, tolerance)
  }
}

// Whenever `earlier` and `later` contradict, a finding names both modules, cites `later`, and shows
// at least as large a drop.
spec fn report_all_pairs(
  findings: [Finding],
  witness: ModuleLog,
  suspect: ModuleLog,
  tolerance: Int,
) -> Bool {
  every later in suspect.records {
    every earlier in witness.records {
      if contradicts(earlier, later, tolerance) {
        any finding in findings {
          finding.earlier.module == witness.module
            and witness.records.has(finding.earlier.record)
            and finding.earlier.record.timestamp < later.timestamp
            and peak.beats(finding.earlier.record, earlier)
            and finding.later.module == suspect.module
            and finding.later.record == later
        }
      }
    }
  }
}

pub spec fn are_complete(findings: [Finding], logs: [ModuleLog], tolerance: Int) -> Bool {
  every witness in logs {
    every suspect in logs { report_all_pairs(findings, witness, suspect, tolerance) }
  }
}

// `finding` cites a record that reads too low beside one module's highest earlier record, or the
// earliest of those if several are as high.
pub spec fn is_finding(finding: Finding, logs: [ModuleLog], tolerance: Int) -> Bool {
  (earlier, later) = (finding.earlier.record, finding.later.record)
  is_from(logs, finding.later) and contradicts(earlier, later, tolerance) and any witness in logs {
    witness.module == finding.earlier.module
      and peak.is_highest_before(earlier, witness.records, later.timestamp)
  }
}

pub proof fn is_reported(finding: Finding, findings: [Finding], logs: [ModuleLog], tolerance: Int) {
  require are_complete(findings, logs, tolerance), is_finding(finding, logs, tolerance)
  claim findings.has(finding)
}

// Returns a finding for each record that reads too low and each module that contradicts it. It
// cites that module's highest earlier record, since a list of all the pairs would grow with the
// square of the logs' size.
pub fn find_rollbacks(logs: [ModuleLog], tolerance: Tolerance) -> List<Finding> {
  claim are_founded(result, logs, tolerance)
  claim are_complete(result, logs, tolerance)

  logs.flat_map(witness => contradicted_by(witness, logs, tolerance))
}

// Says whether any two records contradict, without the cost of listing the findings.
pub fn has_contradiction(logs: [ModuleLog], tolerance: Tolerance) -> Bool {
  claim result == not are_consistent(logs, tolerance)

  records = logs.flat_map(log => log.records)
  peaks = peak.find_all(copy records)
  records.any(record => contradicting_peak(peaks, record, tolerance) is not none)
}

// Returns the findings whose earlier record is in `witness`.
fn contradicted_by(witness: ModuleLog, logs: [ModuleLog], tolerance: Tolerance) -> List<Finding> {
  claim every finding in result {
    finding.earlier.module == witness.module
      and witness.records.has(finding.earlier.record)
      and is_from(logs, finding.later)
      and contradicts(finding.earlier.record, finding.later.record, tolerance)
  }

  claim every suspect in logs { report_all_pairs(result, witness, suspect, tolerance) }

  peaks = peak.find_all(witness.records)
  logs.flat_map(suspect => findings_between(witness, peaks, suspect, tolerance))
}

// Returns the findings with an earlier record among `witness`'s peaks, and a later one in
// `suspect`.
fn findings_between(
  witness: ModuleLog,
  peaks: [Record],
  suspect: ModuleLog,
  tolerance: Tolerance,
) -> List<Finding> {
  proved require peak.are_peaks_of(peaks, witness.records)
  claim every finding in result {
    finding.earlier.module == witness.module
      and witness.records.has(finding.earlier.record)
      and finding.later.module == suspect.module
      and suspect.records.has(finding.later.record)
      and contradicts(finding.earlier.record, finding.later.record, tolerance)
  }

  claim report_all_pairs(result, witness, suspect, tolerance)

  suspect.records.filter_map(record => {
    highest = try contradicting_peak(peaks, record, tolerance)
    Finding {
      earlier: Reading { module: witness.module, record: highest },
      later: Reading { module: suspect.module, record },
    }
  })
}

// Returns the highest of the peaks before `record`, if it contradicts `record`.
fn contradicting_peak(peaks: [Record], record: Record, tolerance: Tolerance) -> Record? {
  proved require peak.is_rising(peaks)
  claim if result is some(found) { peaks.has(found) and contradicts(found, record, tolerance) }
  claim every other in peaks {
    if contradicts(other, record, tolerance) { result is some(found) and peak.beats(found, other) }
  }

  highest = try peak.highest_before(peaks, record.timestamp)
  if i128(highest.mileage) - record.mileage > tolerance { highest } else { none }
}
