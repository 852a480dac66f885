import sim

import ./helpers { Pair, Small, SmallLog, log_of, records_of }
import ./report { Unanswered }

const window = Window { earliest: 1000, latest: 2000 }

// How long after its deadline a silent module is given up, if the thread is free.
const expected_last_wait = 1ms

// A module of a fake vehicle, which answers after `delay`. If it's interrupted, it answers all the
// same, so the library is what has to throw a late log away.
data FakeModule {
  name: Text,
  delay: Duration,
  deadline: Deadline = 1s,
  answer: Bus.read_log,
  saved: List<Record> = [],
}

type FakeVehicle { modules: List<FakeModule> }

FakeVehicle is Bus {
  fn read_log(self, module: Str, _plausible: Window) -> Bus.read_log {
    fake = @modules.first_where(fake => fake.name == module) else return :unreachable
    _ = tasks.sleep(fake.delay)
    fake.answer
  }
}

fn fake(name: Str, delay: Duration, timestamp: Int, mileage: Int) -> FakeModule {
  FakeModule { name, delay, answer: :records([Record { timestamp, mileage }]) }
}

fn inspect_fakes(fakes: [FakeModule], tolerance: Tolerance = default_tolerance) -> Report {
  modules =
    fakes.map(fake => Module { name: fake.name, deadline: fake.deadline, saved: fake.saved })
  with Bus = FakeVehicle { modules: fakes } { inspect(modules, window, tolerance) }
}

fn names_that_answered(found: Report) -> List<Text> { found.answered.map(log => log.module) }

test "a finding cites what the modules sent" {
  found = inspect_fakes([fake("cluster", 10ms, 1500, 100), fake("engine", 20ms, 1400, 900)])
  expect found.verdict == :rollback
  expect found.findings == [
    rollback.Finding {
      earlier: logbook.Reading {
        module: "engine",
        record: Record { timestamp: 1400, mileage: 900 },
      },
      later: logbook.Reading {
        module: "cluster",
        record: Record { timestamp: 1500, mileage: 100 },
      },
    },
  ]
}

test "an empty log is an answer" {
  found = inspect_fakes([FakeModule { name: "body", delay: 10ms, answer: :records([]) }])
  expect found.answered == [log_of("body", [])]
  expect found.unanswered.is_empty() and found.verdict == :inconclusive
}

test "a log whose mileage falls is used as it came" {
  // The first was wound back. The second is honest, and has its newest record first.
  (first, second, verdict) =
    each<(Int, Int, report.Verdict)>((1400, 1500, :rollback), (2000, 1200, :clean))
  records = records_of([(first, 900), (second, 100)])
  found = inspect_fakes([
    FakeModule { name: "cluster", delay: 10ms, answer: :records(records) },
    fake("engine", 10ms, 1000, 0),
  ])

  expect found.verdict == verdict and found.unanswered.is_empty()
  expect found.answered[0].records == records
}

test "the modules are asked at once" {
  sim.set_max_delay(0ms)
  start = Clock.monotonic()
  found = inspect_fakes(List.filled_by(300, i => fake("module {i}", 900ms, 1000 + i, i)))
  expect found.verdict == :clean and found.answered.size == 300
  expect Clock.monotonic() - start == 900ms
}

test "each module has its own deadline, and a late log is no evidence" {
  sim.set_max_delay(0ms)
  start = Clock.monotonic()
  found = inspect_fakes([
    FakeModule { ..fake("cluster", 300ms, 1900, 1), deadline: 200ms },
    FakeModule { ..fake("engine", 300ms, 1400, 800), deadline: 400ms },
    FakeModule { ..fake("body", 1h, 1900, 2), deadline: 2s },
    fake("brakes", 10ms, 1500, 900),
  ])

  expect found.verdict == :clean and names_that_answered(found) == ["engine", "brakes"]
  expect found.unanswered == [
    Unanswered { module: "cluster", reason: :timed_out },
    Unanswered { module: "body", reason: :timed_out },
  ]
  expect Clock.monotonic() - start == 2s + expected_last_wait
}

test "a deadline of a millisecond or less still ends the wait" {
  sim.set_max_delay(0ms)
  start = Clock.monotonic()
  found = inspect_fakes([FakeModule { ..fake("body", 1h, 1900, 2), deadline: each(1us, 1ms) }])
  expect found.unanswered == [Unanswered { module: "body", reason: :timed_out }]

  // The simulator rounds a sleep up to a whole millisecond.
  expect Clock.monotonic() - start == 1ms + expected_last_wait
}

test "a module that gives no log is listed with the reason" {
  (answer, reason) = each<(Bus.read_log, report.Reason)>(
    (:malformed, :malformed),
    (:unreachable, :unreachable),
    (:timed_out, :timed_out),
    (:canceled, :timed_out),
  )

  Bus.read_log.answer_next(answer)
  found = inspect([Module { name: "body", deadline: 1s }], window, default_tolerance)
  expect found.verdict == :inconclusive
  expect found.unanswered == [Unanswered { module: "body", reason }]
  expect Bus.read_log.calls.size == 1
}

test "each module is asked just once, however it answers"
    with Bus = FakeVehicle {
      modules: [
        fake("cluster", 10ms, 1500, 100),
        fake("body", 1h, 1900, 0),
        FakeModule { name: "brakes", delay: 10ms, answer: :records([]) },
      ],
    } {
  names: List<Text> = ["body", "brakes", "cluster", "trailer"]
  _ = inspect(names.map(name => Module { name, deadline: 1s }), window, default_tolerance)
  expect Bus.read_log.calls.map(call => call.args.module).sorted() == names
  expect Bus.read_log.calls.all(call => call.args.plausible == window)
}

test "names are compared exactly" {
  names: List<Text> = ["body", "Body", "body ", "bod", ""]
  found = inspect_fakes(names.map(name => fake(name, 10ms, 1500, 100)))
  expect names_that_answered(found) == names and found.verdict == :clean
}

test "a vehicle with no modules is inconclusive" {
  expect inspect_fakes([]).verdict == :inconclusive
}

test "a module that's listed twice is refused before any is asked" {
  names = each<List<Text>>(["body", "engine", "body"], ["engine", "body", "body", "cluster"])
  modules = names.map(name => Module { name, deadline: 1s })
  expect inspect(modules, window, default_tolerance) fails :duplicate_module("body")
  expect Bus.read_log never called
}

test "an implausible saved record is refused before any module is asked" {
  (timestamp, mileage) = each((999, 0), (2001, 0), (1500, -1))
  bad = Record { timestamp, mileage }
  edges = records_of([(1000, 0), (2000, 0)])
  modules = [
    Module { name: "cluster", deadline: 1s, saved: edges },
    Module { name: "engine", deadline: 1s, saved: edges + [bad] },
    Module { name: "body", deadline: 1s, saved: [bad] },
  ].list()

  expect inspect(modules, window, default_tolerance) fails :implausible_saved_record("engine")
  expect inspect(modules + [modules[0]], window, default_tolerance) fails :duplicate_module(
    "cluster"
  )
  expect Bus.read_log never called
}

// The cluster gives no log, in each way that it can, and the engine and the body agree.
fn inspect_with_silent_cluster(entries: [Pair]) -> Report {
  (delay, answer) =
    each<(Duration, Bus.read_log)>((1h, :records([])), (10ms, :malformed), (10ms, :unreachable))
  inspect_fakes([
    FakeModule { name: "cluster", delay, answer, saved: records_of(entries) },
    fake("engine", 10ms, 1500, 700),
    fake("body", 10ms, 1500, 700),
  ])
}

test "a silent module's saved records accuse nobody, and change no figure" {
  found = inspect_with_silent_cluster([(1400, 900), (1600, 100)])
  expect found.findings.is_empty() and found.setbacks.is_empty() and found.least_mileage == 700
  expect found.verdict == :inconclusive
}

test "a silent module's saved records can make a jump, and make it erratic" {
  found = inspect_with_silent_cluster([(1500, 695), (1501, 707)])
  expect found.verdict == :inconclusive and found.erratic == ["cluster"]
  expect found.jump.map(it => "{it.lower.module} < {it.higher.module}") == "cluster < cluster"
  expect found.least_mileage == 700
}

test "the caller's own deadline isn't blamed on a module" {
  fakes = [
    fake("cluster", 10ms, 1400, 1),
    fake("engine", 10ms, 1500, 2),
    fake("body", 900ms, 1600, 3),
  ]
  expect tasks.limit_waits(500ms, () => inspect_fakes(fakes)) fails :canceled
}

test "a canceled inspection gives no report, and doesn't wait for the modules" {
  sim.set_max_delay(0ms)
  start = Clock.monotonic()
  fakes = [fake("cluster", 10ms, 1400, 1), fake("body", 900ms, 1600, 3)]
  expect tasks.cancel_when(
    () => inspect_fakes(fakes),
    () => { _ = tasks.sleep(100ms) },
  ) fails :canceled
  expect Clock.monotonic() - start == 100ms
  expect "{Problem.canceled}" == "the inspection was canceled"
}

test "inspections that run at the same time don't mix, in any order of tasks" {
  honest = [
    fake("cluster", 10ms, 1500, 900),
    fake("engine", 10ms, 1400, 800),
    fake("body", 1h, 1900, 0),
  ]
  wound_back = [fake("cluster", 10ms, 1500, 100), fake("engine", 10ms, 1400, 800)]
  sim.set_max_delay(50ms)
  simulate(only: [], () => {
    reports =
      tasks.map([honest.list(), wound_back.list(), honest.list()], fakes => inspect_fakes(fakes))
    expect reports.map(found => found.verdict) == [:clean, :rollback, :clean]
    expect reports.all(found => names_that_answered(found) == ["cluster", "engine"])
  })
}

test "whichever calls are lost or late, the verdict rests on the modules that answered" {
  fakes = [
    fake("cluster", 10ms, 1600, 100),
    fake("engine", 10ms, 1400, 800),
    fake("body", 10ms, 1500, 900),
  ]
  simulate(() => {
    found = inspect_fakes(fakes)
    names = names_that_answered(found)
    expect (names + found.unanswered.map(silent => silent.module)).sorted()
      == ["body", "cluster", "engine"]
    expect found.findings.all(it => names.has(it.earlier.module) and names.has(it.later.module))
    expect found.verdict
      == if names.size < 2 {
        :inconclusive
      } else if names.has("cluster") {
        :rollback
      } else if found.unanswered.any(silent => silent.reason == :malformed) {
        :inconclusive
      } else {
        :clean
      }
  })
}

type Conduct = sends(SmallLog) | garbles | is_absent
data Plan { conduct: Conduct, delay: Small, deadline: Small, saved: SmallLog }
type Plans = List<Plan> where it.size <= 5

fn planned_records(entries: SmallLog) -> List<Record> {
  records_of(entries.map(((time, tenths)) => (window.earliest + time, tenths * 5)))
}

// A delay is an even number of ticks, a deadline is an odd one and a tick is longer than the last
// wait, since either may win a tie. The names fall, so that the order they're listed in isn't their
// sorted order.
fn planned_fake(at: Int, plan: Plan, tick: Duration) -> FakeModule {
  answer: Bus.read_log = match plan.conduct {
    :sends(entries) => :records(planned_records(entries))
    :garbles => :malformed
    :is_absent => :unreachable
  }

  FakeModule {
    name: "module {9 - at}",
    delay: tick * (2 * plan.delay),
    deadline: tick * (2 * plan.deadline + 1),
    answer,
    saved: planned_records(plan.saved),
  }
}

fn planned_fakes(plans: Plans, tick: Duration = 2ms) -> List<FakeModule> {
  List.filled_by(plans.size, at => planned_fake(at, plans[at], tick))
}

fn log_in_time(fake: FakeModule) -> List<Record>? {
  if fake.delay < fake.deadline and fake.answer is :records(records) { records } else { none }
}

fn without_saved(fakes: [FakeModule]) -> List<FakeModule> {
  fakes.map(fake => FakeModule { ..fake, saved: [] })
}

fn contradict(records: [Record]) -> Bool {
  records.any(a => records.any(b => a.timestamp < b.timestamp and b.mileage < a.mileage - 10))
}

test "the report and the time it takes are those of a plain model" (plans: Plans) {
  sim.set_max_delay(0ms)
  tick = each(2ms, 1h)
  all_fakes = planned_fakes(plans, tick)
  fakes = each(without_saved(all_fakes), all_fakes)

  var answered = List<ModuleLog>(), unanswered = List<Unanswered>(), longest = 0s
  var accepted = List<Record>()
  for fake in fakes {
    module = fake.name
    longest = max(longest, min(fake.delay, fake.deadline + expected_last_wait))
    if fake.delay > fake.deadline {
      unanswered.push(Unanswered { module, reason: :timed_out })
    } else if fake.answer is :records(records) {
      answered.push(ModuleLog { module, records })
      accepted.append(records + fake.saved)
    } else {
      reason: report.Reason = if fake.answer is :malformed { :malformed } else { :unreachable }
      unanswered.push(Unanswered { module, reason })
    }
  }

  records = accepted + fakes.flat_map(fake => fake.saved)
  has_jump = records.any(a => records.any(b => {
    a.timestamp <= b.timestamp and b.mileage > a.mileage + 10 + (b.timestamp - a.timestamp)
  }))

  verdict: report.Verdict = if contradict(accepted) {
    :rollback
  } else if contradict(records)
      or has_jump
      or unanswered.any(silent => silent.reason == :malformed) {
    :inconclusive
  } else if answered.count(log => log.records.size > 0) >= 2 {
    :clean
  } else {
    :inconclusive
  }

  start = Clock.monotonic()
  found = inspect_fakes(fakes)
  expect found.answered == answered
  expect found.unanswered == unanswered
  expect found.verdict == verdict
  expect (found.jump is not none) == has_jump
  expect Clock.monotonic() - start == longest
}

// A module that sends at once what `fake` sends in time and what it has saved.
fn sending_everything(fake: FakeModule) -> FakeModule {
  var records = log_in_time(fake) else []
  for record in fake.saved { records.push_unique(record) }
  FakeModule { name: fake.name, delay: 0ms, answer: :records(records) }
}

test "a saved record counts as one that's sent, but a silent module's in no finding" (
  plans: Plans,
) {
  sim.set_max_delay(0ms)
  fakes = planned_fakes(plans)
  found = inspect_fakes(fakes)

  of_all = inspect_fakes(fakes.map(sending_everything))
  expect found.jump == of_all.jump and found.erratic == of_all.erratic

  of_answered =
    inspect_fakes(fakes.filter(fake => log_in_time(fake) is not none).map(sending_everything))
  expect found.findings == of_answered.findings and found.setbacks == of_answered.setbacks
  expect found.least_mileage == of_answered.least_mileage
}

test "saved records that are sent again change nothing" (plans: Plans) {
  sim.set_max_delay(0ms)
  fakes = planned_fakes(plans).map(fake => {
    sent = log_in_time(fake) else []
    FakeModule { ..fake, saved: sent.reversed() + fake.saved.filter(record => sent.has(record)) }
  })

  expect inspect_fakes(fakes) == inspect_fakes(without_saved(fakes))
}

test "saved records never make a vehicle clean, and never undo a rollback" (plans: Plans) {
  sim.set_max_delay(0ms)
  fakes = planned_fakes(plans)
  (before, after) = (inspect_fakes(without_saved(fakes)).verdict, inspect_fakes(fakes).verdict)
  expect after != :clean or before == :clean
  expect before != :rollback or after == :rollback
}

// The records are 100 seconds apart, since a jump would rule out a clean verdict anyway.
test "no vehicle is clean if any two of its records contradict" (entries: SmallLog) {
  cluster = entries.map(((time, tenths)) => (1150 + 100 * time, 680 + 5 * tenths))
  records = records_of(cluster + [(1500, 700)])
  found = inspect_with_silent_cluster(cluster)
  expect found.findings.is_empty() and found.setbacks.is_empty() and found.least_mileage == 700
  if contradict(records) { expect found.verdict == :inconclusive }
}

// README.md's table of how high and how low a module can read, in tenths of a kilometer.
table Rounding      | high: Tolerance | low: Tolerance {
  tenths_down       | 0               | 1
  kilometers_down   | 0               | 10
  nearest_kilometer | 5               | 5
  miles_down        | 0               | 17
}

// What a module sends for a distance. One in miles is converted to tenths, rounding down.
fn Rounding.reading(self, meters: Int) -> Int {
  match self {
    :tenths_down => meters / 100
    :kilometers_down => meters / 1000 * 10
    :nearest_kilometer => (meters + 500) / 1000 * 10
    :miles_down => meters * 1000 / 1_609_344 * 1_609_344 / 100_000
  }
}

// The tolerance that README.md advises.
fn advised_tolerance(a: Rounding, b: Rounding) -> Tolerance {
  max(a.high, b.high) + max(a.low, b.low)
}

test "the advised tolerance clears an honest vehicle whose cluster keeps whole miles" {
  // It stands at 24233.5 km, which the engine rounds up, and the cluster rounds down to 15057
  // miles.
  fakes = [fake("engine", 10ms, 1500, 242_340), fake("cluster", 10ms, 1501, 242_318)]
  expect advised_tolerance(:nearest_kilometer, :miles_down) == 22
  expect inspect_fakes(fakes, 22).verdict == :clean
  expect inspect_fakes(fakes, each(17, 21)).verdict == :rollback
}

type Meters = Int where 0 <= it <= 1_000_000_000

test "the advised tolerance clears an honest vehicle, however its modules round" (meters: Meters) {
  (engine, cluster) = (each(Rounding.all), each(Rounding.all))
  fakes = [
    fake("engine", 10ms, 1500, engine.reading(meters)),
    fake("cluster", 10ms, each(1500, 1501), cluster.reading(meters)),
  ]
  expect inspect_fakes(fakes, advised_tolerance(engine, cluster)).verdict == :clean
  if engine != :miles_down and cluster != :miles_down {
    expect inspect_fakes(fakes).verdict == :clean
  }
}
