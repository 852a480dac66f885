// Shows that the parts which `judge` works out make a report that keeps the rules.

part of report

proof fn keeps_the_rules(found: Report, known: [ModuleLog], has_doubt: Bool, tolerance: Int) {
  require rollback.are_founded(found.findings, found.accepted(known), tolerance)
  require rollback.are_complete(found.findings, found.accepted(known), tolerance)
  require found.verdict == decide(not found.findings.is_empty(), has_doubt)
  require if are_consistent(found.accepted(known), tolerance) {
    has_doubt == not found.leaves_no_doubt(known, tolerance)
  }

  require jump.are_erratic(found.erratic, known, tolerance)
  require setback.are_founded(found.setbacks, found.steady(known), tolerance)
  require setback.are_complete(found.setbacks, found.steady(known), tolerance)
  require every log in found.answered {
    every silent in found.unanswered { log.module != silent.module }
  }

  require every sent in found.answered {
    any log in known {
      log.module == sent.module and every record in sent.records { log.records.has(record) }
    }
  }

  claim found.has_right_verdict(known, tolerance)
  claim found.is_no_kinder_than_the_logs(tolerance)
  claim found.explains_findings(known, tolerance)
  claim found.counts_only_the_steady(known, tolerance)

  // The verdict's proof is slow without these steps.
  is_consistent_without_findings(found.findings, found.accepted(known), tolerance)
  prove if found.findings.first() is some(finding) {
    logbook.is_from(found.accepted(known), finding.earlier)
      and logbook.is_from(found.accepted(known), finding.later)
      and not are_consistent(found.accepted(known), tolerance)
  }

  more_records_clear_nobody(found, known, tolerance)
  has_explanation(found, known, tolerance)
}

proof fn is_consistent_without_findings(findings: [Finding], logs: [ModuleLog], tolerance: Int) {
  require rollback.are_complete(findings, logs, tolerance)
  claim if findings.is_empty() { are_consistent(logs, tolerance) }
}

proof fn more_records_clear_nobody(found: Report, known: [ModuleLog], tolerance: Int) {
  require found.has_right_verdict(known, tolerance)
  require every sent in found.answered {
    any log in known {
      log.module == sent.module and every record in sent.records { log.records.has(record) }
    }
  }

  claim found.is_no_kinder_than_the_logs(tolerance)
}

proof fn has_explanation(found: Report, known: [ModuleLog], tolerance: Int) {
  require rollback.are_founded(found.findings, found.accepted(known), tolerance)
  require rollback.are_complete(found.findings, found.accepted(known), tolerance)
  require jump.are_erratic(found.erratic, known, tolerance)
  require setback.are_founded(found.setbacks, found.steady(known), tolerance)
  require setback.are_complete(found.setbacks, found.steady(known), tolerance)
  require if found.verdict == :rollback { found.findings.size > 0 }
  require every log in found.answered {
    every silent in found.unanswered { log.module != silent.module }
  }

  claim found.explains_findings(known, tolerance)
  claim found.counts_only_the_steady(known, tolerance)

  prove every each in found.setbacks { found.findings.has(each.evidence) } by {
    rollback.is_reported(each.evidence, found.findings, found.accepted(known), tolerance)
  }

  are_all_steady = every log in found.answered { not found.erratic.has(log.module) }
  prove if are_all_steady and found.findings.first() is some(finding) {
    logbook.is_from(found.steady(known), finding.earlier)
      and logbook.is_from(found.steady(known), finding.later)
      and found.setbacks.size > 0
  } by {
    if found.findings.first() is some(first) {
      setback.has_one(first, found.setbacks, found.steady(known), tolerance)
    }
  }
}
