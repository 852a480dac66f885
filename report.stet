// Turns the modules' replies into a report with a verdict.
//
// `known` has a log for each module that was asked, with what it sends now and its saved records.

import ./jump { Jump }
import ./logbook { ModuleLog, Record, Tolerance }
import ./rollback { Finding, are_consistent }
import ./setback { Setback, Setbacks }

// Why a module gave no usable log. None of these is evidence of a rollback, but a malformed reply
// rules out a clean verdict, since the log that's left out may have shown one.
pub type Reason = timed_out | malformed | unreachable

// What came of asking one module.
pub data Reply { module: Text, outcome: Outcome }
pub type Outcome = records(List<Record>) | missing(Reason)

// The records that the module sends now, if it gave a usable log.
pub fn Reply.sent(self) -> [Record] {
  if @outcome is :records(records) { records } else { [] }
}

// A module that gave no usable log.
pub data Unanswered { module: Text, reason: Reason }

pub type Verdict =
  // At least two modules send records now, no reply was malformed, and no two records contradict or
  // make a jump.
  | clean
  // There's at least one finding.
  | rollback
  // There's no finding, but fewer than two modules send records now, a reply was malformed, there's
  // a jump, or a silent module's saved record contradicts another record.
  | inconclusive

// Saved records count like any others, but those of a module that didn't answer count only in
// `erratic` and `jump`, and against a clean verdict.
pub data Report {
  verdict: Verdict,
  // The modules with a jump between two of their own records, in the order they were listed. The
  // others that answered are steady.
  erratic: List<Text>,
  // Which module lost distance, when and how much, in order of time. Only steady modules' records
  // count.
  setbacks: List<Setback>,
  // How far the vehicle has gone at least, in tenths of a kilometer, if a steady module has a
  // record. It stops at the largest 64-bit number.
  least_mileage: Int?,
  // The suspect pairs. A record that reads too low is here once for each module that contradicts
  // it, beside that module's highest earlier record.
  findings: List<Finding>,
  // The rise in mileage that passes what a vehicle could drive by the most, whatever the verdict.
  // It rules out a clean verdict, but isn't a finding.
  jump: Jump?,
  // The modules that answered, in the order they were listed, each with just what it sends now.
  answered: List<ModuleLog>,
  // The other modules, in the order they were listed.
  unanswered: List<Unanswered>,
}

// **No silent module is accused.**
pub spec fn Report.spares_the_silent(self) -> Bool {
  every finding in @findings {
    every silent in @unanswered {
      finding.earlier.module != silent.module and finding.later.module != silent.module
    }
  }
}

// Two different modules each send a record now.
spec fn Report.has_two_sources(self) -> Bool {
  any a in @answered {
    any b in @answered {
      a.module != b.module and a.records.size > 0 and b.records.size > 0
    }
  }
}

// The logs of the modules that answered.
pub spec fn Report.accepted(self, known: [ModuleLog]) -> [ModuleLog] {
  known.filter(log => @answered.any(sent => sent.module == log.module))
}

spec fn Report.leaves_no_doubt(self, known: [ModuleLog], tolerance: Int) -> Bool {
  @has_two_sources()
    and are_consistent(known, tolerance)
    and jump.has_none(known, tolerance)
    and every silent in @unanswered { silent.reason != :malformed }
}

// **Clean means checked,** and **no rollback is missed.**
pub spec fn Report.has_right_verdict(self, known: [ModuleLog], tolerance: Int) -> Bool {
  is_consistent = are_consistent(@accepted(known), tolerance)
  match @verdict {
    :clean => is_consistent and @leaves_no_doubt(known, tolerance)
    :rollback => not is_consistent
    :inconclusive => is_consistent and not @leaves_no_doubt(known, tolerance)
  }
}

// **Saved records never clear a vehicle.** What the modules send now is enough for a clean verdict,
// and any contradiction in it is a rollback.
pub spec fn Report.is_no_kinder_than_the_logs(self, tolerance: Int) -> Bool {
  opaque
  (if @verdict == :clean { @leaves_no_doubt(@answered, tolerance) })
    and (@verdict == :rollback or are_consistent(@answered, tolerance))
}

pub spec fn Report.steady(self, known: [ModuleLog]) -> [ModuleLog] {
  @accepted(known).filter(log => not @erratic.has(log.module))
}

// **No figure is overstated.**
pub spec fn Report.overstates_nothing(self, known: [ModuleLog]) -> Bool {
  opaque
  setback.overstate_nothing(@setbacks, @steady(known))
    and setback.is_least_mileage(@least_mileage, @steady(known))
}

// **Every low record is explained.**
pub spec fn Report.explains_findings(self, known: [ModuleLog], tolerance: Int) -> Bool {
  opaque
  setback.are_founded(@setbacks, @steady(known), tolerance)
    and setback.are_complete(@setbacks, @steady(known), tolerance)
    and (every each in @setbacks { @findings.has(each.evidence) })
    and if @verdict == :rollback {
      @setbacks.size > 0 or any log in @answered { @erratic.has(log.module) }
    }
}

spec fn Report.is_set_aside(self, module: Text) -> Bool {
  @erratic.has(module) or any silent in @unanswered { silent.module == module }
}

// **Only steady modules count.**
pub spec fn Report.counts_only_the_steady(self, known: [ModuleLog], tolerance: Int) -> Bool {
  opaque
  jump.are_erratic(@erratic, known, tolerance)
    and (every each in @setbacks {
      not @is_set_aside(each.module) and not @is_set_aside(each.evidence.earlier.module)
    })
}

// The report has this reply as it came.
pub spec fn Report.lists(self, reply: Reply) -> Bool {
  match reply.outcome {
    :records(records) => any log in @answered {
      log.module == reply.module and log.records == records
    }
    :missing(reason) => any silent in @unanswered {
      silent.module == reply.module and silent.reason == reason
    }
  }
}

pub fn judge(replies: [Reply], take known: List<ModuleLog>, tolerance: Tolerance) -> Report {
  proved require every j in 0..replies.size {
    every i in 0..j { replies[i].module != replies[j].module }
  }

  proved require known.size == replies.size and every i, reply in replies {
    known[i].module == reply.module
      and every record in reply.sent() { known[i].records.has(record) }
  }

  claim every reply in replies { result.lists(reply) }
  claim every log in result.answered {
    any reply in replies {
      reply.module == log.module and reply.outcome is :records(sent) and sent == log.records
    }
  }

  claim every silent in result.unanswered {
    any reply in replies {
      reply.module == silent.module and reply.outcome is :missing(_)
    }
  }

  claim result.answered.size + result.unanswered.size == replies.size
  claim result.spares_the_silent()
  claim rollback.are_founded(result.findings, result.accepted(old known), tolerance)
  claim rollback.are_complete(result.findings, result.accepted(old known), tolerance)
  claim jump.is_worst(result.jump, old known, tolerance)
  claim result.has_right_verdict(old known, tolerance)
  claim result.is_no_kinder_than_the_logs(tolerance)
  claim result.overstates_nothing(old known)
  claim result.explains_findings(old known, tolerance)
  claim result.counts_only_the_steady(old known, tolerance)
  claim logbook.are_distinct(result.steady(old known))
  claim if setback.find_setbacks(result.steady(old known), tolerance) returns searched {
    result.setbacks == searched.all
      and result.least_mileage == setback.least_mileage(result.steady(old known), searched.lasting)
  }

  spec all_known = known
  worst_jump = jump.find_worst(known, tolerance)

  // Most vehicles have no jump, and are spared this search.
  erratic: List<Text> = if worst_jump is none { [] } else { jump.find_erratic(known, tolerance) }

  var answered = List<ModuleLog>(), unanswered = List<Unanswered>()
  for reply in replies {
    // This is why no finding or setback can name a silent module.
    invariant every log in answered {
      every silent in unanswered { log.module != silent.module }
    }

    match reply.outcome {
      :records(records) => answered.push(ModuleLog { module: reply.module, records })
      :missing(reason) => unanswered.push(Unanswered { module: reply.module, reason })
    }
  }

  // The findings leave out a silent module's saved records, so those need a search of their own.
  has_silent_records = known.any(log => {
    not log.records.is_empty() and not answered.any(sent => sent.module == log.module)
  })

  is_disputed = has_silent_records and rollback.has_contradiction(known, tolerance)

  // A module that didn't answer is never accused and changes no figure, whatever it has saved.
  accepted = known.into_filtered(log => answered.any(sent => sent.module == log.module))
  findings = rollback.find_rollbacks(accepted, tolerance)
  has_malformed = unanswered.any(silent => silent.reason == :malformed)
  verdict: Verdict = if not findings.is_empty() {
    :rollback
  } else if has_second_source(answered)
      and not has_malformed
      and not is_disputed
      and worst_jump is none {
    :clean
  } else {
    :inconclusive
  }

  spec all_accepted = accepted
  steady = accepted.into_filtered(log => not erratic.has(log.module))

  proof stay_distinct(all_known, answered, erratic)
  prove logbook.are_distinct(steady)

  // Most vehicles have no finding, and are spared this search.
  Setbacks { all: setbacks, lasting } = if findings.is_empty() {
    Setbacks {}
  } else {
    setback.find_setbacks(steady, tolerance)
  }

  prove setback.are_founded(setbacks, steady, tolerance)
      and setback.are_complete(setbacks, steady, tolerance)
      and setback.overstate_nothing(setbacks, steady)
      and setback.are_founded(lasting, steady, tolerance)
      and setback.overstate_nothing(lasting, steady) by {
    if findings.is_empty() { setback.none_are_needed(all_accepted, steady, tolerance) }
  }

  prove if setback.find_setbacks(steady, tolerance) returns searched {
    setbacks == searched.all and lasting == searched.lasting
  }

  least_mileage = setback.least_mileage(steady, lasting)
  prove setback.is_least_mileage(least_mileage, steady)

  found = Report {
    verdict,
    erratic,
    setbacks,
    least_mileage,
    findings,
    jump: worst_jump,
    answered,
    unanswered,
  }

  proof has_explanation(found, all_known, tolerance)

  // The verdict's proof is slow without these steps.
  proof is_consistent_without_findings(found.findings, all_accepted, tolerance)
  prove if found.findings.first() is some(finding) {
    logbook.is_from(all_accepted, finding.earlier)
      and logbook.is_from(all_accepted, finding.later)
      and not are_consistent(all_accepted, tolerance)
  }

  proof more_records_clear_nobody(found, all_known, tolerance)

  found
}

proof fn stay_distinct(known: [ModuleLog], answered: [ModuleLog], erratic: [Text]) {
  require logbook.are_distinct(known)

  spec accepted = known.filter(log => answered.any(sent => sent.module == log.module))
  claim logbook.are_distinct(accepted)
  claim logbook.are_distinct(accepted.filter(log => not erratic.has(log.module)))
}

proof fn is_consistent_without_findings(findings: [Finding], logs: [ModuleLog], tolerance: Int) {
  require rollback.are_complete(findings, logs, tolerance)
  claim if findings.is_empty() { are_consistent(logs, tolerance) }
}

proof fn more_records_clear_nobody(found: Report, known: [ModuleLog], tolerance: Int) {
  require found.has_right_verdict(known, tolerance)
  require every sent in found.answered {
    any log in known {
      log.module == sent.module and every record in sent.records { log.records.has(record) }
    }
  }

  claim found.is_no_kinder_than_the_logs(tolerance)
}

proof fn has_explanation(found: Report, known: [ModuleLog], tolerance: Int) {
  require rollback.are_founded(found.findings, found.accepted(known), tolerance)
  require rollback.are_complete(found.findings, found.accepted(known), tolerance)
  require jump.are_erratic(found.erratic, known, tolerance)
  require setback.are_founded(found.setbacks, found.steady(known), tolerance)
  require setback.are_complete(found.setbacks, found.steady(known), tolerance)
  require if found.verdict == :rollback { found.findings.size > 0 }
  require every log in found.answered {
    every silent in found.unanswered { log.module != silent.module }
  }

  claim found.explains_findings(known, tolerance)
  claim found.counts_only_the_steady(known, tolerance)

  prove every each in found.setbacks { found.findings.has(each.evidence) } by {
    rollback.is_reported(each.evidence, found.findings, found.accepted(known), tolerance)
  }

  are_all_steady = every log in found.answered { not found.erratic.has(log.module) }
  prove if are_all_steady and found.findings.first() is some(finding) {
    logbook.is_from(found.steady(known), finding.earlier)
      and logbook.is_from(found.steady(known), finding.later)
      and found.setbacks.size > 0
  } by {
    if found.findings.first() is some(first) {
      setback.has_one(first, found.setbacks, found.steady(known), tolerance)
    }
  }
}

// An empty log confirms nothing, so it isn't a source.
fn has_second_source(logs: [ModuleLog]) -> Bool {
  first = logs.first_where(log => not log.records.is_empty()) else return false
  logs.any(log => log.module != first.module and not log.records.is_empty())
}
