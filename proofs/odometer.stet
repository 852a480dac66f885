// Carries what `judge` proves of the merged logs over to what each module sent and has saved.

part of odometer

spec fn are_gathered(known: [ModuleLog], modules: [Module], replies: [Reply]) -> Bool {
  known.size == modules.size and replies.size == modules.size and every i, module in modules {
    replies[i].module == module.name
      and known[i].module == module.name
      and saved.is_merged(known[i].records, replies[i].sent(), module.saved)
  }
}

spec fn have_same_records(these: [Record], those: [Record]) -> Bool {
  (every record in these { those.has(record) }) and every record in those { these.has(record) }
}

proof fn follows_the_evidence(
  found: Report,
  modules: [Module],
  replies: [Reply],
  known: [ModuleLog],
  tolerance: Int,
) {
  require have_distinct_names(modules), are_gathered(known, modules, replies), tolerance >= 0
  require every reply in replies { found.lists(reply) }
  require every log in found.answered {
    any reply in replies {
      reply.module == log.module and reply.outcome is :records(sent) and sent == log.records
    }
  }

  require every silent in found.unanswered {
    any reply in replies {
      reply.module == silent.module and reply.outcome is :missing(_)
    }
  }

  require found.has_right_verdict(known, tolerance)
  require rollback.are_founded(found.findings, found.accepted(known), tolerance)

  claim are_known(known, modules, found)
  claim every i, a in modules {
    every j, b in modules {
      (firsts, seconds) = (evidence_of(a, replies[i].outcome), evidence_of(b, replies[j].outcome))
      if found.verdict != :rollback { not has_drop(firsts, seconds, tolerance) }
    }
  } by {
    accepted_is_evidence(found, modules, replies, known)
    no_harm_within(
      evidence_of(a, replies[i].outcome),
      evidence_of(b, replies[j].outcome),
      found,
      known,
      tolerance,
    )
  }

  claim every i, a in modules {
    every j, b in modules {
      (firsts, seconds) = (records_of(a, replies[i].outcome), records_of(b, replies[j].outcome))
      if found.verdict == :clean {
        not has_drop(firsts, seconds, tolerance) and not has_gap(firsts, seconds, tolerance)
      }
    }
  } by {
    records_are_known(modules, replies, known)
    no_doubt_within(
      records_of(a, replies[i].outcome),
      records_of(b, replies[j].outcome),
      found,
      known,
      tolerance,
    )
  }

  claim if found.verdict == :rollback or not found.findings.is_empty() {
    any i, a in modules {
      any j, b in modules {
        has_drop(evidence_of(a, replies[i].outcome), evidence_of(b, replies[j].outcome), tolerance)
      }
    }
  } by {
    accepted_is_evidence(found, modules, replies, known)
    prove not rollback.are_consistent(found.accepted(known), tolerance) by {
      if found.findings.first() is some(first) {
        prove logbook.is_from(found.accepted(known), first.earlier)
      }
    }

    drop_is_in_evidence(found.accepted(known), modules, replies, tolerance)
  }
}

spec fn is_within(records: [Record], logs: [ModuleLog]) -> Bool {
  opaque
  records.is_empty() or any log in logs { have_same_records(log.records, records) }
}

spec fn are_evidence(logs: [ModuleLog], modules: [Module], replies: [Reply]) -> Bool {
  opaque
  replies.size == modules.size and every log in logs {
    any i, module in modules {
      have_same_records(log.records, evidence_of(module, replies[i].outcome))
    }
  }
}

// The logs that the findings come from hold each module's evidence, and nothing else.
proof fn accepted_is_evidence(
  found: Report,
  modules: [Module],
  replies: [Reply],
  known: [ModuleLog],
) {
  require have_distinct_names(modules), are_gathered(known, modules, replies)
  require every reply in replies { found.lists(reply) }
  require every log in found.answered {
    any reply in replies { reply.module == log.module and reply.outcome is :records(_) }
  }

  claim every i, module in modules {
    is_within(evidence_of(module, replies[i].outcome), found.accepted(known))
  }

  claim are_evidence(found.accepted(known), modules, replies)

  prove every i, module in modules {
    if replies[i].outcome is :records(_) {
      have_same_records(known[i].records, evidence_of(module, replies[i].outcome))
    }
  }
}

proof fn drop_is_in_evidence(
  logs: [ModuleLog],
  modules: [Module],
  replies: [Reply],
  tolerance: Int,
) {
  require replies.size == modules.size,
    are_evidence(logs, modules, replies),
    not rollback.are_consistent(logs, tolerance)
  claim any i, a in modules {
    any j, b in modules {
      has_drop(evidence_of(a, replies[i].outcome), evidence_of(b, replies[j].outcome), tolerance)
    }
  }
}

proof fn no_harm_within(
  firsts: [Record],
  seconds: [Record],
  found: Report,
  known: [ModuleLog],
  tolerance: Int,
) {
  require is_within(firsts, found.accepted(known)), is_within(seconds, found.accepted(known))
  require found.has_right_verdict(known, tolerance), tolerance >= 0
  claim if found.verdict != :rollback { not has_drop(firsts, seconds, tolerance) }
}

proof fn records_are_known(modules: [Module], replies: [Reply], known: [ModuleLog]) {
  require are_gathered(known, modules, replies)
  claim every i, module in modules { is_within(records_of(module, replies[i].outcome), known) }
}

proof fn no_doubt_within(
  firsts: [Record],
  seconds: [Record],
  found: Report,
  known: [ModuleLog],
  tolerance: Int,
) {
  require is_within(firsts, known), is_within(seconds, known)
  require found.has_right_verdict(known, tolerance), tolerance >= 0
  claim if found.verdict == :clean {
    not has_drop(firsts, seconds, tolerance) and not has_gap(firsts, seconds, tolerance)
  }
}
