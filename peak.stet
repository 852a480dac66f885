// Looks up the highest record before a given time in all of a vehicle's logs together, so that a
// lookup costs no more with many modules than with one.

import ./rollback { ModuleLog, Record }

// A record, and the position of the log that it's from.
pub data Peak { record: Record, sender: Size }

// The highest record has the largest rank, and a tie goes to the first-listed module.
fn rank(peak: Peak) -> (Int, Int) { (peak.record.mileage, -peak.sender) }

// Returns the records that outrank all those before them, in order of time.
pub fn find_all(logs: [ModuleLog]) -> List<Peak> {
  var by_time = List<Peak>()
  for sender, log in logs {
    for record in log.records { by_time.push(Peak { record, sender }) }
  }

  by_time.sort_by_int(peak => peak.record.timestamp)

  var peaks = List<Peak>()
  for peak in by_time {
    if peaks.last() is some(top) and rank(peak) <= rank(top) { continue }
    peaks.push(peak)
  }

  peaks
}

// Returns the highest record before `timestamp`. Ties go to the first-listed module, and then to
// its earliest record.
pub fn highest_before(peaks: [Peak], timestamp: Int) -> Peak? {
  peaks[..peaks.partition_point(peak => peak.record.timestamp < timestamp)].last()
}
