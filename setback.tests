import ./helpers { Pair, Small, SmallLog, logs_of, small_logs_of }

// Writes each setback as "module when, low records, loss: evidence", where a record is written as
// "module@timestamp".
fn setbacks_in(entries: [List<Pair>], tolerance: Tolerance = 10) -> List<Text> {
  find_setbacks(logs_of(entries), tolerance).all.map(setback => {
    time = if setback.fell_after is some(before) { "fell {before} to" } else { "behind by" }
    evidence = "{show(setback.evidence.earlier)} > {show(setback.evidence.later)}"
    "{setback.module} {time} {setback.behind_by}, {setback.low_records} low, lost {setback.loss}: {evidence}"
  })
}

fn show(reading: Reading) -> Text { "{reading.module}@{reading.record.timestamp}" }

test "logs with no finding have no setback" {
  expect setbacks_in([]).is_empty()
  expect setbacks_in([[], [(0, 500), (1, 490)], [(1, 900)]]).is_empty()
}

test "a fall has to be more than the tolerance" {
  expect setbacks_in([[(0, 900)], [(1, 500), (2, 490)]])
    == ["1 behind by 1, 2 low, lost 410: 0@0 > 1@2"]
  expect setbacks_in([[(0, 900)], [(1, 500), (2, 489)]])
    == ["1 behind by 1, 1 low, lost 400: 0@0 > 1@1", "1 fell 1 to 2, 1 low, lost 411: 0@0 > 1@2"]
}

test "small drops add up to a setback with no fall" {
  expect setbacks_in([[(1, 500), (2, 492), (3, 484)]])
    == ["0 behind by 3, 1 low, lost 16: 0@1 > 0@3"]
}

test "a loss is carried to the next fall, though the module caught up by smaller rises" {
  expect setbacks_in([[(0, 500), (1, 400), (2, 499), (3, 598), (4, 548)]])
    == ["0 fell 0 to 1, 1 low, lost 100: 0@0 > 0@1", "0 fell 3 to 4, 1 low, lost 150: 0@3 > 0@4"]
}

test "a loss that's won back is listed, but not carried to the next fall" {
  expect setbacks_in([[(0, 500), (1, 400), (2, 900), (3, 850)]])
    == ["0 fell 0 to 1, 1 low, lost 100: 0@0 > 0@1", "0 fell 2 to 3, 1 low, lost 50: 0@2 > 0@3"]
}

test "a setback goes on past records that aren't low, and counts repeats" {
  expect setbacks_in([[(1, 100), (1, 100), (2, 500), (4, 500)], [(0, 200), (3, 700)]])
    == ["0 behind by 1, 3 low, lost 200: 1@3 > 0@4"]
}

test "records in one second are taken lowest first" {
  expect setbacks_in([[(1, 105), (1, 100), (0, 500), (0, 495), (2, 94)]])
    == ["0 fell 0 to 1, 2 low, lost 400: 0@0 > 0@1", "0 fell 1 to 2, 1 low, lost 411: 0@0 > 0@2"]
}

test "a tie for the evidence goes to the earliest low record, and then the first-listed module" {
  expect setbacks_in([[(2, 600)], [(0, 500)], [(1, 100), (3, 200)]])
    == ["2 behind by 1, 2 low, lost 400: 1@0 > 2@1"]
  expect setbacks_in([[(2, 500), (1, 500)], [(0, 500)], [(3, 100)]])
    == ["2 behind by 3, 1 low, lost 400: 0@1 > 2@3"]
}

test "a loss stops at the largest number" {
  top = Int.max_value()
  logs = logs_of([[(0, top), (1, 1), (2, top - 1), (3, 0), (4, top - 2), (5, 0)]])
  expect find_setbacks(logs, 10).all.map(setback => setback.loss) == [top - 1, top, top]
}

fn least_in(entries: [List<Pair>]) -> Int? {
  logs = logs_of(entries)
  least_mileage(logs, find_setbacks(logs, 10).lasting)
}

test "there's a least mileage if there's a record" {
  expect least_in([]) is none and least_in([[], []]) is none
  expect least_in([[], [(0, 0)]]) == 0
}

test "the least mileage is the highest record, even if that isn't the last" {
  expect least_in([[(0, 500), (1, 495)], [(1, 490)]]) == 500
}

test "the least mileage adds a module's last loss to its last record" {
  expect least_in([[(4, 860), (4, 870), (0, 500), (1, 400), (2, 900), (3, 850)]]) == 870 + 50
  expect least_in([[(4, 450), (4, 460), (0, 500), (1, 400), (2, 490), (3, 440)]]) == 460 + 150
  expect least_in([[(0, 500), (1, 400), (3, 450)], [(0, 500), (2, 300), (4, 320)]]) == 450 + 100
}

test "the size of a setback with no fall is its loss in the end" {
  // The rise of 100 would win back the loss so far, but not the 300 that it grows to.
  expect least_in([[(1, 400), (2, 500), (4, 510), (5, 520)], [(0, 500), (3, 810)]]) == 520 + 300
}

test "a rise before a setback begins doesn't win it back" {
  expect least_in([[(0, 0), (1, 400), (3, 400), (4, 450)], [(2, 500)]]) == 450 + 100
  expect least_in([[(0, 0), (1, 500), (3, 400), (4, 450)]]) == 450 + 100
}

test "the least mileage stops at the largest number" {
  top = Int.max_value()
  (last, least) = each((1, top - 1), (2, top), (3, top))
  expect least_in([[(0, top - 2), (1, 0), (2, last)]]) == least
}

data PlainSetback { setback: Setback, is_won_back: Bool }

// The setbacks as the rules word them, worked out from the findings.
fn plain_setbacks(logs: [ModuleLog], tolerance: Tolerance) -> List<PlainSetback> {
  findings = rollback.find_rollbacks(logs, tolerance)

  var all = List<PlainSetback>()
  for log in logs {
    records = log.records.sorted_by(record => (record.timestamp, record.mileage))
    own = findings.filter(finding => finding.later.module == log.module)
    is_low = records.map(record => own.any(finding => finding.later.record == record))

    // Each run has the record that it fell from, if any, and the records until the next begins.
    var runs = List<(Record?, List<Record>)>()
    for at, record in records {
      if is_low[at] and at > 0 and record.mileage < records[at - 1].mileage - tolerance {
        runs.push((records[at - 1], []))
      } else if is_low[at] and runs.is_empty() {
        runs.push((none, []))
      }

      if edit runs.last() is some(run) { run.1.push(record) }
    }

    for (fell_from, run) in runs {
      low = run.filter(record => own.any(finding => finding.later.record == record))
      evidence = own.filter(finding => low.has(finding.later.record)).min_by(finding => {
        (-plain_drop(finding), finding.later.record.timestamp, finding.earlier.module[..])
      }) else panic("a low record has a finding")

      fall = fell_from.map(before => before.mileage - low[0].mileage)
      loss = max(plain_drop(evidence), plain_last_loss(log.module, all) + (fall else 0))
      size = fall else loss
      rises = List.filled_by(run.size - 1, at => run[at + 1].mileage - run[at].mileage)
      setback = Setback {
        module: log.module,
        low_records: low.size,
        fell_after: fell_from?.timestamp,
        behind_by: low[0].timestamp,
        evidence,
        loss,
      }

      all.push(PlainSetback { setback, is_won_back: rises.any(rise => rise >= size) })
    }
  }

  all.sorted_by(plain => (plain.setback.behind_by, plain.setback.module[..]))
}

fn plain_last_loss(module: Str, all: [PlainSetback]) -> Int {
  all.last_where(plain => plain.setback.module == module and not plain.is_won_back)?.setback.loss
    else 0
}

fn plain_drop(finding: Finding) -> Int {
  finding.earlier.record.mileage - finding.later.record.mileage
}

fn plain_least_mileage(logs: [ModuleLog], all: [PlainSetback]) -> Int? {
  var figures = logs.flat_map(log => log.records.map(record => record.mileage))
  for log in logs {
    entries = log.records.map(record => (record.timestamp, record.mileage)).sorted()
    if entries.last() is some((_, last)) { figures.push(last + plain_last_loss(log.module, all)) }
  }

  figures.max()
}

test "the setbacks and the least mileage are those of a plain model" (entries: [SmallLog; 3]) {
  logs = small_logs_of(entries)
  for tolerance in 0..=3 {
    setbacks = find_setbacks(logs, tolerance)
    plain = plain_setbacks(logs, tolerance)
    expect setbacks.all == plain.map(it => it.setback)
    expect least_mileage(logs, setbacks.lasting) == plain_least_mileage(logs, plain)
  }
}

// Each day an honest vehicle drives some way, and the cluster may have a stray low reading before
// its true one, as from a glitch or from a second-hand module's own history.
data Day { driven: Small, stray: Small? }

test "stray low readings never make a vehicle seem to have gone further than it has" (
  days: List<Day>,
) {
  var cluster = List<Pair>(), engine: List<Pair> = [(0, 35)], mileage = 35
  for at, day in days {
    if day.stray is some(stray) { cluster.push((2 * at + 1, 5 * stray)) }
    mileage += 5 * day.driven
    cluster.push((2 * at + 2, mileage))
    engine.push((2 * at + 2, mileage))
  }

  expect least_in([cluster, engine]) == mileage
  expect find_setbacks(logs_of([cluster, engine]), 10).all.all(setback => setback.loss <= mileage)
}
