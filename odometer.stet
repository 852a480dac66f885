// Asks a vehicle's modules for their mileage logs, and reports whether the odometer was wound back.

part proofs/odometer

import tasks

import ./jump
import ./logbook { ModuleLog, Record, Tolerance }
import ./report { Outcome, Reply, Report }
import ./rollback
import ./saved
import ./setback

// Whatever a module sends, the inspection has to end in a report.
must not panic

// This makes the claims about `read_by_deadline` cover every use of the bus.
claim never uses Bus except [read_by_deadline]

// How long a module has to answer, counted from when it's asked.
pub type Deadline = Duration where it > 0s, "a deadline has to be more than zero"

// A module to ask. Its name is whatever your `Bus` knows it by.
pub data Module {
  name: Text,
  deadline: Deadline,
  // Records that it sent at earlier inspections, in any order.
  saved: List<Record> = [],
}

// The times that a record could really have, such as from the day the vehicle was built until now.
// Both ends are included, and are in seconds since the start of 1970, in UTC.
pub data Window { earliest: Int, latest: Int }
  where earliest <= latest, "the window ends before it begins"

// One kilometer, which covers a module that rounds to whole kilometers.
export const default_tolerance: Tolerance = 10

// The connection to the vehicle, which the diagnostic tool provides.
pub port Bus {
  // Returns a module's whole log, in any order. Don't leave out the records that aren't in
  // `plausible`: the library checks them, and takes such a reply as malformed. Return Malformed for
  // a reply that you can't decode, and Unreachable if the bus fails, since an error ends the whole
  // inspection. The library applies the deadline, so wait as long as it takes, but don't block.
  read_log(module: Str, plausible: Window) readonly within forever
    -> records(List<Record>) | unreachable
    guarded claim if result is :records(records) {
      records.all(record => {
        record.mileage >= 0 and plausible.earliest <= record.timestamp <= plausible.latest
      })
    }
}

pub type Problem =
  // This name was listed twice, which would let one module confirm itself.
  | duplicate_module(Text)
  // This is the first-listed module with a saved record whose mileage is negative, or whose
  // timestamp is outside the window.
  | implausible_saved_record(Text)
  // The call was stopped from outside, so a module's silence would say nothing about that module.
  | canceled

Problem is Shown {
  fn text(self) -> Text {
    match self {
      :duplicate_module(name) => "the module {name} is listed twice"
      :implausible_saved_record(name) => "the module {name} has an implausible saved record"
      :canceled => "the inspection was canceled"
    }
  }
}

spec fn have_distinct_names(modules: [Module]) -> Bool {
  every j in 0..modules.size {
    every i in 0..j { modules[i].name != modules[j].name }
  }
}

spec fn is_listed_twice(name: Str, modules: [Module]) -> Bool {
  any j in 0..modules.size {
    any i in 0..j { modules[i].name == name and modules[j].name == name }
  }
}

spec fn are_plausible(records: [Record], window: Window) -> Bool {
  every record in records {
    record.mileage >= 0 and window.earliest <= record.timestamp <= window.latest
  }
}

spec fn have_plausible_saved(modules: [Module], window: Window) -> Bool {
  every module in modules { are_plausible(module.saved, window) }
}

spec fn is_first_implausible(name: Str, modules: [Module], window: Window) -> Bool {
  any at, module in modules {
    module.name == name
      and not are_plausible(module.saved, window)
      and have_plausible_saved(modules[..at], window)
  }
}

// **Every module is accounted for.** The names are distinct, so with these sizes each is there
// once.
spec fn accounts_for(found: Report, modules: [Module]) -> Bool {
  found.answered.size + found.unanswered.size == modules.size and every module in modules {
    (any log in found.answered { log.module == module.name })
      or (any silent in found.unanswered { silent.module == module.name })
  }
}

// `known` has each module's saved records, with what the report says that it sends now.
spec fn are_merged_from_report(known: [ModuleLog], modules: [Module], found: Report) -> Bool {
  opaque
  known.size == modules.size and every i, module in modules {
    known[i].module == module.name
      and (every log in found.answered {
        if log.module == module.name {
          saved.is_merged(known[i].records, log.records, module.saved)
        }
      })
      and every silent in found.unanswered {
        if silent.module == module.name { saved.is_merged(known[i].records, [], module.saved) }
      }
  }
}

// What the bus answered for one module. It's :cut_short if a deadline or a cancel ended the wait.
type Heard = tasks.Within<Bus.read_log>

// What the report has to say of a module.
spec fn outcome_of(heard: Heard) -> Outcome {
  match heard {
    :whole(:records(records)) => :records(records)
    :whole(:unreachable) => :missing(:unreachable)
    :whole(:malformed) => :missing(:malformed)
    :whole(:timed_out | :canceled) | :cut_short(_) => :missing(:timed_out)
  }
}

// The records that can give a finding: what a module sends now and has saved, or nothing unless its
// log came in time.
spec fn accepted_records_of(module: Module, outcome: Outcome) -> [Record] {
  if outcome is :records(sent) { sent + module.saved } else { [] }
}

// What a module sends now and has saved, whether or not it answered.
spec fn all_records_of(module: Module, outcome: Outcome) -> [Record] {
  if outcome is :records(sent) { sent + module.saved } else { module.saved }
}

// A record in `seconds` is later than one in `firsts`, and too low.
spec fn has_drop(firsts: [Record], seconds: [Record], tolerance: Int) -> Bool {
  opaque
  any a in firsts {
    any b in seconds {
      b.timestamp > a.timestamp and b.mileage + tolerance < a.mileage
    }
  }
}

// Two records are further apart, either way, than the tolerance and a drive at 360 km/h can
// explain.
spec fn has_gap(firsts: [Record], seconds: [Record], tolerance: Int) -> Bool {
  opaque
  any a in firsts {
    any b in seconds {
      (a.mileage - b.mileage).abs() > tolerance + (a.timestamp - b.timestamp).abs()
    }
  }
}

// Asks all the modules at once, and compares the logs that come in time and the saved records. It
// returns when each has answered or been given up. That's after its own deadline and a last wait of
// 1 ms, which is repeated if the thread was held meanwhile, up to eight waits in all.
export fn inspect(modules: [Module], plausible: Window, tolerance: Tolerance) waits -> Report
    fails Problem {
  claim (fails :duplicate_module(_)) == not have_distinct_names(modules)
  claim if fails :duplicate_module(name) { is_listed_twice(name, modules) }
  claim (fails :implausible_saved_record(_))
    == (have_distinct_names(modules) and not have_plausible_saved(modules, plausible))
  claim if fails :implausible_saved_record(name) { is_first_implausible(name, modules, plausible) }

  // A module's silence or nonsense never makes the call fail.
  claim (fails :canceled) == (is_called_off returned true)

  claim if succeeds { accounts_for(result, modules) and result.spares_the_silent() }
  claim if succeeds {
    any known: List<ModuleLog> {
      are_merged_from_report(known, modules, result)
        and rollback.are_founded(result.findings, result.accepted(known), tolerance)
        and rollback.are_complete(result.findings, result.accepted(known), tolerance)
        and jump.is_worst(result.jump, known, tolerance)
        and result.has_right_verdict(known, tolerance)
        and result.overstates_nothing(known)
        and result.explains_findings(known, tolerance)
        and result.counts_only_the_steady(known, tolerance)
        // The figures come from the steady modules' records alone, so no other can change one.
        and logbook.are_distinct(result.steady(known))
        and if setback.find_setbacks(result.steady(known), tolerance) returns searched {
          result.setbacks == searched.all
            and result.least_mileage
              == setback.least_mileage(result.steady(known), searched.lasting)
        }
    }
  }

  claim if succeeds { result.is_no_kinder_than_the_logs(tolerance) }

  // Each log in the report is one that the bus really gave for that module.
  claim if succeeds {
    every log in result.answered {
      are_plausible(log.records, plausible)
        and any Bus.read_log(name, _) returned answer {
          name == log.module and answer is :records(sent) and sent == log.records
        }
    }
  }

  // Each module is asked just once, since there are only as many calls as names.
  claim if succeeds {
    Bus.read_log.calls.size == modules.size
      and every module in modules { Bus.read_log(module.name, plausible) called }
  }

  claim if not have_distinct_names(modules) { Bus.read_log never called }
  claim if not have_plausible_saved(modules, plausible) { Bus.read_log never called }

  // `read_by_deadline` gets each module as the caller gave it, so the claims below cover them all.
  claim before read_by_deadline(module, window) { modules.has(module) and window == plausible }
  claim if succeeds {
    every module in modules { read_by_deadline(module) called }
  }

  // Each answer that came in time is in the report as it came, and any other module timed out.
  claim if succeeds {
    every read_by_deadline(module, _) returned heard {
      result.lists(Reply { module: module.name, outcome: outcome_of(heard) })
    }
  }

  // **No rollback is missed.** The buyer is told of any drop among the modules that answered.
  claim if succeeds and result.verdict != :rollback {
    every read_by_deadline(a, _) returned first {
      every read_by_deadline(b, _) returned second {
        not has_drop(
          accepted_records_of(a, outcome_of(first)),
          accepted_records_of(b, outcome_of(second)),
          tolerance,
        )
      }
    }
  }

  // A buyer is never told "clean" when a reply was thrown away, or two readings can't both be true,
  // whichever modules were silent.
  claim if succeeds and result.verdict == :clean {
    every read_by_deadline(a, _) returned first {
      first is not :whole(:malformed) and every read_by_deadline(b, _) returned second {
        (firsts, seconds) =
          (all_records_of(a, outcome_of(first)), all_records_of(b, outcome_of(second)))
        not has_drop(firsts, seconds, tolerance) and not has_gap(firsts, seconds, tolerance)
      }
    }
  }

  // **Every finding has evidence.** A seller is only accused over a drop among the modules that
  // answered.
  claim if succeeds and (result.verdict == :rollback or not result.findings.is_empty()) {
    any read_by_deadline(a, _) returned first {
      any read_by_deadline(b, _) returned second {
        has_drop(
          accepted_records_of(a, outcome_of(first)),
          accepted_records_of(b, outcome_of(second)),
          tolerance,
        )
      }
    }
  }

  if find_duplicate(modules) is some(name) { fail :duplicate_module(name) }
  if find_implausible(modules, plausible) is some(name) { fail :implausible_saved_record(name) }

  replies =
    tasks.map(modules, module => Reply { module: module.name, outcome: ask(module, plausible) })

  // Each reply is for the module in the same position, so the names are still distinct.
  prove every i, module in modules { replies[i].module == module.name }
  prove every reply in replies {
    if reply.outcome is :records(records) {
      are_plausible(records, plausible)
        and any Bus.read_log(name, _) returned answer {
          name == reply.module and answer is :records(sent) and sent == records
        }
    }
  }

  if is_called_off() { fail :canceled }
  known = List.filled_by(modules.size, i => ModuleLog {
    module: modules[i].name,
    records: saved.merge(replies[i].sent(), modules[i].saved),
  })

  spec all_known = known
  found = report.judge(replies, known, tolerance)

  proof verdict_fits_the_replies(found, modules, replies, all_known, tolerance)

  // That lemma speaks of the replies, and the claims speak of what the bus answered.
  prove every read_by_deadline(asked, _) returned heard {
    any i, module in modules { module == asked and replies[i].outcome == outcome_of(heard) }
  }

  found
}

// This is a function of its own because a claim can't ask what `tasks.is_canceled` returned.
fn is_called_off() -> Bool { tasks.is_canceled() }

fn find_duplicate(modules: [Module]) -> Text? {
  claim (result is none) == have_distinct_names(modules)
  claim if result is some(name) { is_listed_twice(name, modules) }

  for at, module in modules {
    if modules[..at].any(other => other.name == module.name) { return module.name }
  }

  none
}

fn find_implausible(modules: [Module], window: Window) -> Text? {
  claim (result is none) == have_plausible_saved(modules, window)
  claim if result is some(name) { is_first_implausible(name, modules, window) }

  module = try modules.first_where(module => module.saved.any(record => {
    record.mileage < 0 or record.timestamp < window.earliest or record.timestamp > window.latest
  }))

  module.name
}

fn ask(module: Module, plausible: Window) -> Outcome {
  claim if result is :records(records) { are_plausible(records, plausible) }
  claim if result is :records(records) {
    any Bus.read_log(name, _) returned answer {
      name == module.name and answer is :records(sent) and sent == records
    }
  }

  claim every read_by_deadline(asked, _) returned heard {
    asked == module and result == outcome_of(heard)
  }

  // What a provider returns after it's interrupted may be only part of the log.
  :whole(answer) = read_by_deadline(module, plausible) else return :missing(:timed_out)

  match answer {
    :records(records) => :records(records)
    :unreachable => :missing(:unreachable)
    :malformed => :missing(:malformed)
    :timed_out | :canceled => :missing(:timed_out)
  }
}

// This is a function of its own because a claim can't ask what `tasks.within` returned. No proof
// checks the choice between :whole and :cut_short, so put nothing else in it.
fn read_by_deadline(module: Module, plausible: Window) -> Heard {
  claim any Bus.read_log(name, _) returned answer {
    name == module.name and (result == :whole(answer) or result == :cut_short(answer))
  }

  // `wait_out` keeps the deadline, since one given to `within` would drop an answer that's waiting.
  // `within` is here only to say whether the read was interrupted, which `cancel_when` doesn't.
  tasks.cancel_when(
    () => tasks.within(forever, () => Bus.read_log(module.name, plausible)),
    () => wait_out(module.deadline),
  )
}

// The wait after a deadline, in which the host hands over the answers that are waiting.
const last_wait = 1ms

// On a free thread, a sleep takes at most this much more than it asks for.
const max_oversleep = 1ms

// A thread that's never free would otherwise keep a silent module's wait going forever.
const max_last_waits = 8

// Ends once the deadline has passed, and the host has handed over the answers that are waiting. It
// only does that when every task waits, and a timer that runs out while the thread is held comes
// first. So this ends with a last wait, which it repeats if the thread was held meanwhile.
fn wait_out(deadline: Deadline) {
  if tasks.sleep(deadline) is not :woke { return }

  for _ in 0..max_last_waits {
    // The tasks that are ready go first, since checking a log or dropping a read could use up the
    // wait without making it late.
    _ = tasks.sleep(0s)

    start = Clock.monotonic()
    _ = tasks.sleep(last_wait)
    was_held = Clock.monotonic() - start > last_wait + max_oversleep
    if not was_held { return }
  }
}
