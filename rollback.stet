// Finds the records in a vehicle's mileage logs that contradict each other.

// One entry in a module's log. The numbers have no ranges, because a range would make Rust's
// binding abort the whole call over one module's bad record.
pub data Record {
  // Seconds since the start of 1970, in UTC.
  timestamp: Int,
  // Tenths of a kilometer.
  mileage: Int,
}

// How far a later record may read below an earlier one, in tenths of a kilometer.
pub type Tolerance = Int where it >= 0

// The records that one module sent.
pub data ModuleLog { module: Text, records: List<Record> }

// A record, and the module that sent it.
pub data Reading { module: Text, record: Record }

// A suspect pair: `later` has the later timestamp, and yet reads lower by more than the tolerance.
pub data Finding { earlier: Reading, later: Reading }

// Returns a finding for each record that reads too low and each module that contradicts it. It
// cites that module's highest earlier record, since a list of all the pairs would grow with the
// square of the logs' size.
pub fn find_rollbacks(logs: [ModuleLog], tolerance: Tolerance) -> List<Finding> {
  logs.flat_map(witness => {
    peaks = find_peaks(witness.records)
    logs.flat_map(log => log.records.filter_map(record => {
      peak = try contradicting_peak(peaks, record, tolerance)
      Finding {
        earlier: Reading { module: witness.module, record: peak },
        later: Reading { module: log.module, record },
      }
    }))
  })
}

// Returns the records that set a new highest mileage, in order of time.
fn find_peaks(records: [Record]) -> List<Record> {
  var by_time = copy records
  by_time.sort_by_int(record => record.timestamp)

  var peaks = List<Record>()
  for record in by_time {
    if peaks.last() is some(top) and record.mileage <= top.mileage { continue }
    peaks.push(record)
  }

  peaks
}

// Returns the highest of the peaks before `record`, if it contradicts `record`.
fn contradicting_peak(peaks: [Record], record: Record, tolerance: Tolerance) -> Record? {
  earlier = peaks.partition_point(peak => peak.timestamp < record.timestamp)
  peak = try peaks[..earlier].last()
  if i128(peak.mileage) - record.mileage > tolerance { peak } else { none }
}
