// Short ways for the tests to write records and logs.

import ./logbook { ModuleLog, Record }

// A timestamp and a mileage.
pub type Pair = (Int, Int)

pub fn records_of(pairs: [Pair]) -> List<Record> {
  pairs.map(((timestamp, mileage)) => Record { timestamp, mileage })
}

pub fn log_of(module: Str, pairs: [Pair]) -> ModuleLog {
  ModuleLog { module, records: records_of(pairs) }
}

// Each log's module is named for its position.
pub fn logs_of(entries: [List<Pair>]) -> List<ModuleLog> {
  List.filled_by(entries.size, at => log_of("{at}", entries[at]))
}

// For generated tests. With so few values, ties and differences of just the limit are common.
pub type Small = Int where 0 <= it <= 7
pub type SmallLog = List<(Small, Small)>

pub fn small_logs_of(entries: [SmallLog]) -> List<ModuleLog> {
  logs_of(entries.map(log => log.map(((at, tenths)) => (Int(at), Int(tenths)))))
}
