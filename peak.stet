// Looks up the highest record before a given time, in one module's log or in all of them together.
//
// The *peaks* are the records that outrank all those before them, in order of time. They're found
// once, and each lookup is then a binary search.

import ./logbook { ModuleLog, Record }

// A record, and the position of the log that it's from.
pub data Sent { record: Record, sender: Size }

// What can be searched. One log's records are searched as they are, since a `Sent` for each would
// take half as much memory again.
pub trait Entry: Plain {
  record(self) -> Record
  sender(self) -> Size
}

Record is Entry {
  fn record(self) -> Record { self }
  fn sender(self) -> Size { 0 }
}

pub Sent is Entry {
  fn record(self) -> Record { @record }
  fn sender(self) -> Size { @sender }
}

fn Entry.time(self) -> Int { @record().timestamp }

// The highest record has the largest rank, and a tie goes to the first-listed module.
fn Entry.rank(self) -> (Int, Int) { (@record().mileage, -@sender()) }

// `peak` is higher than `other`, or wins the tie, or is the same. The claims use this, and not
// `rank`, so that a slip in one can't change both.
pub spec fn beats<T: Entry>(peak: T, other: T) -> Bool {
  (peak.record().mileage, -peak.sender(), -peak.record().timestamp)
    >= (other.record().mileage, -other.sender(), -other.record().timestamp)
}

// `peak` beats all the entries before `time`, and is one of them.
pub spec fn is_highest_before<T: Entry + Equal>(peak: T, entries: [T], time: Int) -> Bool {
  entries.has(peak) and peak.record().timestamp < time and every other in entries {
    if other.record().timestamp < time { beats(peak, other) }
  }
}

pub spec fn is_rising<T: Entry>(peaks: [T]) -> Bool {
  every j in 0..peaks.size {
    every i in 0..j {
      peaks[i].time() <= peaks[j].time() and peaks[i].rank() < peaks[j].rank()
    }
  }
}

// Some peak is no later than `entry`, and beats it.
spec fn covers<T: Entry>(peaks: [T], entry: T) -> Bool {
  any peak in peaks {
    peak.record().timestamp <= entry.record().timestamp and beats(peak, entry)
  }
}

pub spec fn are_peaks_of<T: Entry + Equal>(peaks: [T], entries: [T]) -> Bool {
  is_rising(peaks)
    and (every peak in peaks { entries.has(peak) })
    and every entry in entries { covers(peaks, entry) }
}

// Returns the peaks among the entries.
pub fn find_all<T: Entry + Equal>(take entries: List<T>) -> List<T> {
  claim are_peaks_of(result, old entries)

  var by_time = entries
  by_time.sort_by_int(entry => entry.time())

  var peaks = List<T>()
  for at, entry in by_time {
    invariant is_rising(peaks)
    invariant every peak in peaks { by_time[..at].has(peak) }
    invariant every done in by_time[..at] { covers(peaks, done) }

    if peaks.last() is some(top) and entry.rank() <= top.rank() { continue }
    peaks.push(entry)
  }

  peaks
}

// `peaks` are those of all the logs together.
pub spec fn are_from(peaks: [Sent], logs: [ModuleLog]) -> Bool {
  is_rising(peaks) and (every peak in peaks { is_from(logs, peak) }) and every sender, log in logs {
    every record in log.records { covers(peaks, Sent { record, sender }) }
  }
}

spec fn is_from(logs: [ModuleLog], sent: Sent) -> Bool {
  sent.sender < logs.size and logs[sent.sender].records.has(sent.record)
}

// Returns the peaks of all the logs together, so that a lookup costs no more with many modules than
// with one.
pub fn find_across(logs: [ModuleLog]) -> List<Sent> {
  claim are_from(result, logs)

  var all = List<Sent>()
  for sender, log in logs {
    invariant every sent in all { is_from(logs, sent) }
    invariant every done in 0..sender {
      every record in logs[done].records { all.has(Sent { record, sender: done }) }
    }

    all.append(log.records.map(record => Sent { record, sender }))
  }

  find_all(all)
}

// Returns the highest record before `time`, of all those that the peaks were found among. Ties go
// to the first-listed module, and then to its earliest record.
pub fn highest_before<T: Entry + Equal>(peaks: [T], time: Int) -> T? {
  proved require is_rising(peaks)
  claim if result is some(peak) { is_highest_before(peak, peaks, time) }
  claim every entry: T {
    if covers(peaks, entry) and entry.record().timestamp < time {
      result is some(peak) and beats(peak, entry)
    }
  }

  peaks[..peaks.partition_point(peak => peak.time() < time)].last()
}
