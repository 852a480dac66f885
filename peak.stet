// Looks up the highest record before a given time in all of a vehicle's logs together, so that a
// lookup costs no more with many modules than with one.

import ./logbook { ModuleLog, Record }

// A record, and the position of the log that it's from.
pub data Peak { record: Record, sender: Size }

// The highest record has the largest rank, and a tie goes to the first-listed module.
fn rank(peak: Peak) -> (Int, Int) { (peak.record.mileage, -peak.sender) }

spec fn is_from(logs: [ModuleLog], peak: Peak) -> Bool {
  peak.sender < logs.size and logs[peak.sender].records.has(peak.record)
}

// `peak` is higher than this record from the log at `sender`, or wins the tie, or is that record.
spec fn beats(peak: Peak, record: Record, sender: Int) -> Bool {
  (peak.record.mileage, -peak.sender, -peak.record.timestamp)
    >= (record.mileage, -sender, -record.timestamp)
}

pub spec fn is_highest_before(found: Peak?, logs: [ModuleLog], timestamp: Int) -> Bool {
  is_real = if found is some(peak) {
    is_from(logs, peak) and peak.record.timestamp < timestamp
  } else {
    true
  }

  is_real and every sender, log in logs {
    every record in log.records {
      if record.timestamp < timestamp { found is some(peak) and beats(peak, record, sender) }
    }
  }
}

spec fn is_rising(peaks: [Peak]) -> Bool {
  every j in 0..peaks.size {
    every i in 0..j {
      peaks[i].record.timestamp <= peaks[j].record.timestamp and rank(peaks[i]) < rank(peaks[j])
    }
  }
}

// Some peak is no later than `record`, and beats it.
spec fn covers(peaks: [Peak], record: Record, sender: Int) -> Bool {
  any peak in peaks {
    peak.record.timestamp <= record.timestamp and beats(peak, record, sender)
  }
}

pub spec fn are_from(peaks: [Peak], logs: [ModuleLog]) -> Bool {
  is_rising(peaks) and (every peak in peaks { is_from(logs, peak) }) and every sender, log in logs {
    every record in log.records { covers(peaks, record, sender) }
  }
}

// Returns the records that outrank all those before them, in order of time.
pub fn find_all(logs: [ModuleLog]) -> List<Peak> {
  claim are_from(result, logs)

  var by_time = List<Peak>()
  for sender, log in logs {
    invariant every peak in by_time { is_from(logs, peak) }
    invariant every done in 0..sender {
      every record in logs[done].records { by_time.has(Peak { record, sender: done }) }
    }

    by_time.append(log.records.map(record => Peak { record, sender }))
  }

  by_time.sort_by_int(peak => peak.record.timestamp)

  var peaks = List<Peak>()
  for at, peak in by_time {
    invariant is_rising(peaks)
    invariant every kept in peaks { by_time[..at].has(kept) }
    invariant every done in by_time[..at] { covers(peaks, done.record, done.sender) }

    if peaks.last() is some(top) and rank(peak) <= rank(top) { continue }
    peaks.push(peak)
  }

  peaks
}

// Returns the highest record before `timestamp`. Ties go to the first-listed module, and then to
// its earliest record.
pub fn highest_before(logs: [ModuleLog], peaks: [Peak], timestamp: Int) -> Peak? {
  proved require are_from(peaks, logs)
  claim is_highest_before(result, logs, timestamp)

  peaks[..peaks.partition_point(peak => peak.record.timestamp < timestamp)].last()
}
