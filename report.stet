// Turns the modules' replies into a report with a verdict.
//
// `known` has a log for each module that was asked, with what it sends now and its saved records.

part proofs/report

import ./jump { Jump }
import ./logbook { ModuleLog, Record, Tolerance }
import ./rollback { Finding, are_consistent }
import ./setback { Setback, Setbacks }

// Why a module gave no usable log. None of these is evidence of a rollback, but a malformed reply
// rules out a clean verdict, since the log that's left out may have shown one.
pub type Reason = timed_out | malformed | unreachable

// What came of asking one module.
pub data Reply { module: Text, outcome: Outcome }
pub type Outcome = records(List<Record>) | missing(Reason)

// The records that the module sends now, if it gave a usable log.
pub fn Reply.sent(self) -> [Record] {
  if @outcome is :records(records) { records } else { [] }
}

// A module that gave no usable log.
pub data Unanswered { module: Text, reason: Reason }

pub type Verdict =
  // At least two modules send records now, no reply was malformed, and no two records contradict or
  // make a jump.
  | clean
  // There's at least one finding.
  | rollback
  // There's no finding, but fewer than two modules send records now, a reply was malformed, there's
  // a jump, or a silent module's saved record contradicts another record.
  | inconclusive

// Saved records count like any others, but those of a module that didn't answer count only in
// `erratic` and `jump`, and against a clean verdict.
pub data Report {
  verdict: Verdict,
  // The modules with a jump between two of their own records, in the order they were listed. The
  // others that answered are steady.
  erratic: List<Text>,
  // Which module lost distance, when and how much, in order of time. Only steady modules' records
  // count.
  setbacks: List<Setback>,
  // How far the vehicle has gone at least, in tenths of a kilometer, if a steady module has a
  // record. It stops at the largest 64-bit number.
  least_mileage: Int?,
  // The suspect pairs. A record that reads too low is here once for each module that contradicts
  // it, beside that module's highest earlier record.
  findings: List<Finding>,
  // The rise in mileage that passes what a vehicle could drive by the most, whatever the verdict.
  // It rules out a clean verdict, but isn't a finding.
  jump: Jump?,
  // The modules that answered, in the order they were listed, each with just what it sends now.
  answered: List<ModuleLog>,
  // The other modules, in the order they were listed.
  unanswered: List<Unanswered>,
}

// **No silent module is accused.**
pub spec fn Report.spares_the_silent(self) -> Bool {
  every finding in @findings {
    every silent in @unanswered {
      finding.earlier.module != silent.module and finding.later.module != silent.module
    }
  }
}

// Two different modules each send a record now.
spec fn Report.has_two_sources(self) -> Bool {
  any a in @answered {
    any b in @answered {
      a.module != b.module and a.records.size > 0 and b.records.size > 0
    }
  }
}

// The logs of the modules that answered. This doesn't call `has_answered`, so that a slip there
// can't change the claims too.
pub spec fn Report.accepted(self, known: [ModuleLog]) -> [ModuleLog] {
  known.filter(log => @answered.any(sent => sent.module == log.module))
}

spec fn Report.leaves_no_doubt(self, known: [ModuleLog], tolerance: Int) -> Bool {
  @has_two_sources()
    and are_consistent(known, tolerance)
    and jump.has_none(known, tolerance)
    and every silent in @unanswered { silent.reason != :malformed }
}

// **Clean means checked,** and **no rollback is missed.**
pub spec fn Report.has_right_verdict(self, known: [ModuleLog], tolerance: Int) -> Bool {
  is_consistent = are_consistent(@accepted(known), tolerance)
  match @verdict {
    :clean => is_consistent and @leaves_no_doubt(known, tolerance)
    :rollback => not is_consistent
    :inconclusive => is_consistent and not @leaves_no_doubt(known, tolerance)
  }
}

// **Saved records never clear a vehicle.** What the modules send now is enough for a clean verdict,
// and any contradiction in it is a rollback.
pub spec fn Report.is_no_kinder_than_the_logs(self, tolerance: Int) -> Bool {
  opaque
  (if @verdict == :clean { @leaves_no_doubt(@answered, tolerance) })
    and (@verdict == :rollback or are_consistent(@answered, tolerance))
}

pub spec fn Report.steady(self, known: [ModuleLog]) -> [ModuleLog] {
  @accepted(known).filter(log => not @erratic.has(log.module))
}

// **No figure is overstated.**
pub spec fn Report.overstates_nothing(self, known: [ModuleLog]) -> Bool {
  opaque
  setback.overstate_nothing(@setbacks, @steady(known))
    and setback.is_least_mileage(@least_mileage, @steady(known))
}

// **Every low record is explained.**
pub spec fn Report.explains_findings(self, known: [ModuleLog], tolerance: Int) -> Bool {
  opaque
  setback.are_founded(@setbacks, @steady(known), tolerance)
    and setback.are_complete(@setbacks, @steady(known), tolerance)
    and (every each in @setbacks { @findings.has(each.evidence) })
    and if @verdict == :rollback {
      @setbacks.size > 0 or any log in @answered { @erratic.has(log.module) }
    }
}

spec fn Report.is_set_aside(self, module: Text) -> Bool {
  @erratic.has(module) or any silent in @unanswered { silent.module == module }
}

// **Only steady modules count.**
pub spec fn Report.counts_only_the_steady(self, known: [ModuleLog], tolerance: Int) -> Bool {
  opaque
  jump.are_erratic(@erratic, known, tolerance)
    and (every each in @setbacks {
      not @is_set_aside(each.module) and not @is_set_aside(each.evidence.earlier.module)
    })
}

// The report has this reply as it came.
pub spec fn Report.lists(self, reply: Reply) -> Bool { is_listed(reply, @answered, @unanswered) }

spec fn is_listed(reply: Reply, answered: [ModuleLog], unanswered: [Unanswered]) -> Bool {
  match reply.outcome {
    :records(records) => any log in answered {
      log.module == reply.module and log.records == records
    }
    :missing(reason) => any silent in unanswered {
      silent.module == reply.module and silent.reason == reason
    }
  }
}

// The two lists have each reply as it came, and nothing else.
pub spec fn are_sorted(replies: [Reply], answered: [ModuleLog], unanswered: [Unanswered]) -> Bool {
  answered.size + unanswered.size == replies.size
    and (every reply in replies { is_listed(reply, answered, unanswered) })
    and (every log in answered {
      any reply in replies {
        reply.module == log.module and reply.outcome is :records(sent) and sent == log.records
      }
    })
    and every silent in unanswered {
      any reply in replies {
        reply.module == silent.module and reply.outcome is :missing(_)
      }
    }
}

pub fn judge(replies: [Reply], take known: List<ModuleLog>, tolerance: Tolerance) -> Report {
  proved require every j in 0..replies.size {
    every i in 0..j { replies[i].module != replies[j].module }
  }

  proved require known.size == replies.size and every i, reply in replies {
    known[i].module == reply.module
      and every record in reply.sent() { known[i].records.has(record) }
  }

  claim are_sorted(replies, result.answered, result.unanswered)
  claim result.spares_the_silent()
  claim rollback.are_founded(result.findings, result.accepted(old known), tolerance)
  claim rollback.are_complete(result.findings, result.accepted(old known), tolerance)
  claim jump.is_worst(result.jump, old known, tolerance)
  claim result.has_right_verdict(old known, tolerance)
  claim result.is_no_kinder_than_the_logs(tolerance)
  claim result.overstates_nothing(old known)
  claim result.explains_findings(old known, tolerance)
  claim result.counts_only_the_steady(old known, tolerance)
  claim logbook.are_distinct(result.steady(old known))
  claim if setback.find_setbacks(result.steady(old known), tolerance) returns searched {
    result.setbacks == searched.all
      and result.least_mileage == setback.least_mileage(result.steady(old known), searched.lasting)
  }

  spec all_known = known
  worst_jump = jump.find_worst(known, tolerance)

  // Most vehicles have no jump, and are spared this search.
  erratic: List<Text> = if worst_jump is none { [] } else { jump.find_erratic(known, tolerance) }

  // This copies the logs, so it comes after the searches above have freed their own copies.
  Attendance { answered, unanswered } = sort_replies(replies)
  has_doubt = worst_jump is not none or leaves_doubt(answered, unanswered, known, tolerance)

  // A module that didn't answer is never accused and changes no figure, whatever it has saved.
  accepted = known.into_filtered(log => has_answered(log.module, answered))
  findings = rollback.find_rollbacks(accepted, tolerance)
  Figures { setbacks, least_mileage } = sum_up(findings, accepted, erratic, tolerance)

  found = Report {
    verdict: decide(not findings.is_empty(), has_doubt),
    erratic,
    setbacks,
    least_mileage,
    findings,
    jump: worst_jump,
    answered,
    unanswered,
  }

  proof keeps_the_rules(found, all_known, has_doubt, tolerance)

  found
}

table decide(has_finding: Bool, has_doubt: Bool) -> Verdict {
  true  | _     => :rollback
  false | true  => :inconclusive
  false | false => :clean
}

data Attendance { answered: List<ModuleLog>, unanswered: List<Unanswered> }

fn sort_replies(replies: [Reply]) -> Attendance {
  proved require every j in 0..replies.size {
    every i in 0..j { replies[i].module != replies[j].module }
  }

  claim are_sorted(replies, result.answered, result.unanswered)

  // This is why no finding or setback can name a silent module.
  claim every log in result.answered {
    every silent in result.unanswered { log.module != silent.module }
  }

  var answered = List<ModuleLog>(), unanswered = List<Unanswered>()
  for reply in replies {
    match reply.outcome {
      :records(records) => answered.push(ModuleLog { module: reply.module, records })
      :missing(reason) => unanswered.push(Unanswered { module: reply.module, reason })
    }
  }

  Attendance { answered, unanswered }
}

fn has_answered(module: Str, answered: [ModuleLog]) -> Bool {
  answered.any(log => log.module == module)
}

// Says whether anything rules out a clean verdict, other than a finding or a jump.
fn leaves_doubt(
  answered: [ModuleLog],
  unanswered: [Unanswered],
  known: [ModuleLog],
  tolerance: Tolerance,
) -> Bool {
  if not has_second_source(answered) { return true }
  if unanswered.any(silent => silent.reason == :malformed) { return true }

  // The findings show any contradiction unless a silent module has saved records, so only then are
  // all the records searched.
  known.any(log => not log.records.is_empty() and not has_answered(log.module, answered))
    and rollback.has_contradiction(known, tolerance)
}

// An empty log confirms nothing, so it isn't a source.
fn has_second_source(logs: [ModuleLog]) -> Bool {
  first = logs.first_where(log => not log.records.is_empty()) else return false
  logs.any(log => log.module != first.module and not log.records.is_empty())
}

data Figures { setbacks: List<Setback>, least_mileage: Int? }

// Works out the figures from the steady modules' logs.
fn sum_up(
  findings: [Finding],
  take accepted: List<ModuleLog>,
  erratic: [Text],
  tolerance: Tolerance,
) -> Figures {
  spec steady_logs = (old accepted).filter(log => not erratic.has(log.module))

  proved require logbook.are_distinct(accepted)
    and rollback.are_complete(findings, accepted, tolerance)
  claim logbook.are_distinct(steady_logs)
  claim setback.are_founded(result.setbacks, steady_logs, tolerance)
  claim setback.are_complete(result.setbacks, steady_logs, tolerance)
  claim setback.overstate_nothing(result.setbacks, steady_logs)
  claim setback.is_least_mileage(result.least_mileage, steady_logs)
  claim if setback.find_setbacks(steady_logs, tolerance) returns searched {
    result.setbacks == searched.all
      and result.least_mileage == setback.least_mileage(steady_logs, searched.lasting)
  }

  spec all_accepted = accepted
  steady = accepted.into_filtered(log => not erratic.has(log.module))
  proof if findings.is_empty() { setback.none_are_needed(all_accepted, steady, tolerance) }

  // Most vehicles have no finding, and are spared this search.
  Setbacks { all, lasting } = if findings.is_empty() {
    Setbacks {}
  } else {
    setback.find_setbacks(steady, tolerance)
  }

  Figures { setbacks: all, least_mileage: setback.least_mileage(steady, lasting) }
}
