// The records and logs that every other file works on.

// One entry in a module's log. The numbers have no ranges, because a range would make Rust's
// binding abort the whole call over one module's bad record.
pub data Record {
  // Seconds since the start of 1970, in UTC.
  timestamp: Int,
  // Tenths of a kilometer.
  mileage: Int,
}

// How far a later record may read below an earlier one, or above what a vehicle could have driven
// since then, in tenths of a kilometer.
pub type Tolerance = Int where it >= 0

// One module's records.
pub data ModuleLog { module: Text, records: List<Record> }

// A record, and the module that sent it, now or at an earlier inspection.
pub data Reading { module: Text, record: Record }

pub spec fn is_from(logs: [ModuleLog], reading: Reading) -> Bool {
  any log in logs {
    log.module == reading.module and log.records.has(reading.record)
  }
}

pub spec fn are_distinct(logs: [ModuleLog]) -> Bool {
  every j in 0..logs.size {
    every i in 0..j { logs[i].module != logs[j].module }
  }
}
