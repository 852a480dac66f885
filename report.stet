// Turns the modules' replies into a report with a verdict.

import ./jump { Jump }
import ./rollback { Finding, ModuleLog, Record, Tolerance }
import ./setback { Setback }

// Why a module gave no usable log. None of these is evidence of a rollback, but a malformed reply
// rules out a clean verdict, since the log that's left out may have shown one.
pub type Reason = timed_out | malformed | unreachable

// What came of asking one module.
pub data Reply { module: Text, outcome: Outcome }
pub type Outcome = records(List<Record>) | missing(Reason)

// A module that gave no usable log.
pub data Unanswered { module: Text, reason: Reason }

pub type Verdict =
  // At least two modules sent records, no reply was malformed, and no two records contradict or
  // make a jump.
  | clean
  // There's at least one finding.
  | rollback
  // Nothing contradicts, but fewer than two modules sent records, a reply was malformed, or there's
  // a jump.
  | inconclusive

pub data Report {
  verdict: Verdict,
  // The modules with a jump between two of their own records, in the order they were listed. The
  // others that answered are steady.
  erratic: List<Text>,
  // Which module lost distance, when and how much, in order of time. Only steady modules' records
  // count.
  setbacks: List<Setback>,
  // How far the vehicle has gone at least, in tenths of a kilometer, if a steady module sent a
  // record. It stops at the largest 64-bit number.
  least_mileage: Int?,
  // The suspect pairs. A record that reads too low is here once for each module that contradicts
  // it, beside that module's highest earlier record.
  findings: List<Finding>,
  // The rise in mileage that passes what a vehicle could drive by the most, whatever the verdict.
  // It rules out a clean verdict, but isn't a finding.
  jump: Jump?,
  // The modules that answered, in the order they were listed, each with the log that it sent.
  answered: List<ModuleLog>,
  // The other modules, in the order they were listed.
  unanswered: List<Unanswered>,
}

// **No silent module is accused.**
pub spec fn Report.spares_the_silent(self) -> Bool {
  every finding in @findings {
    every silent in @unanswered {
      finding.earlier.module != silent.module and finding.later.module != silent.module
    }
  }
}

// Two different modules each sent a record.
spec fn Report.has_two_sources(self) -> Bool {
  any a in @answered {
    any b in @answered {
      a.module != b.module and a.records.size > 0 and b.records.size > 0
    }
  }
}

spec fn Report.is_consistent(self, tolerance: Int) -> Bool {
  every a in @answered {
    every b in @answered {
      every earlier in a.records {
        every later in b.records { not rollback.contradicts(earlier, later, tolerance) }
      }
    }
  }
}

spec fn Report.leaves_no_doubt(self, tolerance: Int) -> Bool {
  @has_two_sources()
    and jump.has_none(@answered, tolerance)
    and every silent in @unanswered { silent.reason != :malformed }
}

// **Clean means checked,** and **no rollback is missed.**
pub spec fn Report.has_right_verdict(self, tolerance: Int) -> Bool {
  match @verdict {
    :clean => @is_consistent(tolerance) and @leaves_no_doubt(tolerance)
    :rollback => not @is_consistent(tolerance)
    :inconclusive => @is_consistent(tolerance) and not @leaves_no_doubt(tolerance)
  }
}

pub spec fn Report.steady(self) -> [ModuleLog] {
  @answered.filter(log => not @erratic.has(log.module))
}

// **No figure is overstated.**
pub spec fn Report.overstates_nothing(self) -> Bool {
  opaque
  setback.overstate_nothing(@setbacks, @steady())
    and setback.is_least_mileage(@least_mileage, @steady())
}

// **Every low record is explained.**
pub spec fn Report.explains_findings(self, tolerance: Int) -> Bool {
  opaque
  setback.are_founded(@setbacks, @steady(), tolerance)
    and setback.are_complete(@setbacks, @steady(), tolerance)
    and (every each in @setbacks { @findings.has(each.evidence) })
    and if @verdict == :rollback { @setbacks.size > 0 or @erratic.size > 0 }
}

spec fn Report.is_set_aside(self, module: Text) -> Bool {
  @erratic.has(module) or any silent in @unanswered { silent.module == module }
}

// **Only steady modules count.**
pub spec fn Report.counts_only_the_steady(self, tolerance: Int) -> Bool {
  opaque
  jump.are_erratic(@erratic, @answered, tolerance)
    and (every each in @setbacks {
      not @is_set_aside(each.module) and not @is_set_aside(each.evidence.earlier.module)
    })
}

// The report has this reply as it came.
pub spec fn Report.lists(self, reply: Reply) -> Bool {
  match reply.outcome {
    :records(records) => any log in @answered {
      log.module == reply.module and log.records == records
    }
    :missing(reason) => any silent in @unanswered {
      silent.module == reply.module and silent.reason == reason
    }
  }
}

pub fn judge(replies: [Reply], tolerance: Tolerance) -> Report {
  proved require every j in 0..replies.size {
    every i in 0..j { replies[i].module != replies[j].module }
  }

  claim every reply in replies { result.lists(reply) }
  claim every log in result.answered {
    any reply in replies {
      reply.module == log.module and reply.outcome is :records(sent) and sent == log.records
    }
  }

  claim result.answered.size + result.unanswered.size == replies.size
  claim result.spares_the_silent()
  claim rollback.are_founded(result.findings, result.answered, tolerance)
  claim rollback.are_complete(result.findings, result.answered, tolerance)
  claim jump.is_worst(result.jump, result.answered, tolerance)
  claim result.has_right_verdict(tolerance)
  claim result.overstates_nothing()
  claim result.explains_findings(tolerance)
  claim result.counts_only_the_steady(tolerance)
  claim rollback.are_distinct(result.steady())
    and result.setbacks == setback.find_setbacks(result.steady(), tolerance)
    and result.least_mileage == setback.least_mileage(result.steady(), result.setbacks)

  var answered = List<ModuleLog>(), unanswered = List<Unanswered>()
  for reply in replies {
    invariant rollback.are_distinct(answered)

    // This is why no finding or setback can name a silent module.
    invariant every log in answered {
      every silent in unanswered { log.module != silent.module }
    }

    match reply.outcome {
      :records(records) => answered.push(ModuleLog { module: reply.module, records })
      :missing(reason) => unanswered.push(Unanswered { module: reply.module, reason })
    }
  }

  findings = rollback.find_rollbacks(answered, tolerance)
  worst_jump = jump.find_worst(answered, tolerance)
  has_malformed = unanswered.any(silent => silent.reason == :malformed)
  verdict: Verdict = if not findings.is_empty() {
    :rollback
  } else if has_second_source(answered) and not has_malformed and worst_jump is none {
    :clean
  } else {
    :inconclusive
  }

  // Most vehicles have no jump and no finding, and are spared these two searches.
  erratic: List<Text> = if worst_jump is none { [] } else { jump.find_erratic(answered, tolerance) }
  steady = answered.filter(log => not erratic.has(log.module))
  setbacks: List<Setback> = if findings.is_empty() {
    []
  } else {
    setback.find_setbacks(steady, tolerance)
  }

  prove setback.are_founded(setbacks, steady, tolerance)
      and setback.are_complete(setbacks, steady, tolerance)
      and setback.overstate_nothing(setbacks, steady) by {
    if findings.is_empty() { setback.none_are_needed(answered, steady, tolerance) }
  }

  prove setbacks == setback.find_setbacks(steady, tolerance)

  least_mileage = setback.least_mileage(steady, setbacks)
  prove setback.is_least_mileage(least_mileage, steady)

  found = Report {
    verdict,
    erratic,
    setbacks,
    least_mileage,
    findings,
    jump: worst_jump,
    answered,
    unanswered,
  }

  proof has_explanation(found, tolerance)

  // The verdict's proof is slow without these steps.
  proof is_consistent_without_findings(found, tolerance)
  prove if found.findings.first() is some(finding) {
    rollback.is_from(found.answered, finding.earlier)
      and rollback.is_from(found.answered, finding.later)
      and not found.is_consistent(tolerance)
  }

  found
}

proof fn is_consistent_without_findings(found: Report, tolerance: Int) {
  require rollback.are_complete(found.findings, found.answered, tolerance)
  claim if found.findings.is_empty() { found.is_consistent(tolerance) }
}

proof fn has_explanation(found: Report, tolerance: Int) {
  require rollback.are_founded(found.findings, found.answered, tolerance)
  require rollback.are_complete(found.findings, found.answered, tolerance)
  require jump.are_erratic(found.erratic, found.answered, tolerance)
  require setback.are_founded(found.setbacks, found.steady(), tolerance)
  require setback.are_complete(found.setbacks, found.steady(), tolerance)
  require if found.verdict == :rollback { found.findings.size > 0 }
  require every log in found.answered {
    every silent in found.unanswered { log.module != silent.module }
  }

  claim found.explains_findings(tolerance)
  claim found.counts_only_the_steady(tolerance)

  prove every each in found.setbacks { found.findings.has(each.evidence) } by {
    rollback.is_reported(each.evidence, found.findings, found.answered, tolerance)
  }

  prove if found.erratic.size == 0 { found.steady() == found.answered }
  prove if found.erratic.size == 0 and found.findings.first() is some(finding) {
    rollback.is_from(found.steady(), finding.earlier)
      and rollback.is_from(found.steady(), finding.later)
      and found.setbacks.size > 0
  }
}

// An empty log confirms nothing, so it isn't a source.
fn has_second_source(logs: [ModuleLog]) -> Bool {
  first = logs.first_where(log => not log.records.is_empty()) else return false
  logs.any(log => log.module != first.module and not log.records.is_empty())
}
