// Says what may really have happened to a vehicle, so that claims can compare a report with it.

import ./logbook { ModuleLog, Record }

// How far the vehicle has gone, and how far short each module was when it
// wrote each record.
pub spec data History { driven: Int, shortfalls: SpecMap<(Text, Record), Int> }

pub spec fn History.shortfall(self, module: Text, record: Record) -> Int {
  opaque
  @shortfalls.get((module, record)) else 0
}

spec fn History.true_mileage(self, module: Text, record: Record) -> Int {
  record.mileage + @shortfall(module, record)
}

// The modules count exactly, on exact clocks, and are only ever wound back. So the true mileage
// never falls, and a module's shortfall never shrinks.
pub spec fn History.fits(self, logs: [ModuleLog]) -> Bool {
  every log in logs {
    every record in log.records {
      @shortfall(log.module, record) >= 0
        and @true_mileage(log.module, record) <= @driven
        and (every before in log.records {
          if (before.timestamp, before.mileage) <= (record.timestamp, record.mileage) {
            @shortfall(log.module, before) <= @shortfall(log.module, record)
          }
        })
        and every other in logs {
          every before in other.records {
            if before.timestamp < record.timestamp {
              @true_mileage(other.module, before) <= @true_mileage(log.module, record)
            }
          }
        }
    }
  }
}
