// Carries what `judge` proves of the merged logs over to what each module sent and has saved.

part of odometer

// `known` has each module's saved records, with what its reply says that it sends now.
spec fn are_merged_from_replies(known: [ModuleLog], modules: [Module], replies: [Reply]) -> Bool {
  known.size == modules.size and replies.size == modules.size and every i, module in modules {
    replies[i].module == module.name
      and known[i].module == module.name
      and saved.is_merged(known[i].records, replies[i].sent(), module.saved)
  }
}

spec fn have_same_records(these: [Record], those: [Record]) -> Bool {
  (every record in these { those.has(record) }) and every record in those { these.has(record) }
}

proof fn verdict_fits_the_replies(
  found: Report,
  modules: [Module],
  replies: [Reply],
  known: [ModuleLog],
  tolerance: Int,
) {
  require have_distinct_names(modules),
    are_merged_from_replies(known, modules, replies),
    tolerance >= 0
  require every reply in replies { found.lists(reply) }
  require every log in found.answered {
    any reply in replies {
      reply.module == log.module and reply.outcome is :records(sent) and sent == log.records
    }
  }

  require every silent in found.unanswered {
    any reply in replies {
      reply.module == silent.module and reply.outcome is :missing(_)
    }
  }

  require found.has_right_verdict(known, tolerance)
  require rollback.are_founded(found.findings, found.accepted(known), tolerance)

  claim are_merged_from_report(known, modules, found)
  claim every i, a in modules {
    every j, b in modules {
      (firsts, seconds) =
        (accepted_records_of(a, replies[i].outcome), accepted_records_of(b, replies[j].outcome))
      if found.verdict != :rollback { not has_drop(firsts, seconds, tolerance) }
    }
  } by {
    accepted_logs_match_the_replies(found, modules, replies, known)
    no_drop_unless_rollback(
      accepted_records_of(a, replies[i].outcome),
      accepted_records_of(b, replies[j].outcome),
      found,
      known,
      tolerance,
    )
  }

  claim every i, a in modules {
    every j, b in modules {
      (firsts, seconds) =
        (all_records_of(a, replies[i].outcome), all_records_of(b, replies[j].outcome))
      if found.verdict == :clean {
        not has_drop(firsts, seconds, tolerance) and not has_gap(firsts, seconds, tolerance)
      }
    }
  } by {
    known_logs_hold_all_records(modules, replies, known)
    no_drop_or_gap_if_clean(
      all_records_of(a, replies[i].outcome),
      all_records_of(b, replies[j].outcome),
      found,
      known,
      tolerance,
    )
  }

  claim if found.verdict == :rollback or not found.findings.is_empty() {
    any i, a in modules {
      any j, b in modules {
        has_drop(
          accepted_records_of(a, replies[i].outcome),
          accepted_records_of(b, replies[j].outcome),
          tolerance,
        )
      }
    }
  } by {
    accepted_logs_match_the_replies(found, modules, replies, known)
    prove not rollback.are_consistent(found.accepted(known), tolerance) by {
      if found.findings.first() is some(first) {
        prove logbook.is_from(found.accepted(known), first.earlier)
      }
    }

    contradiction_is_a_drop(found.accepted(known), modules, replies, tolerance)
  }
}

// There are no records, or one of the logs has just these, in any order.
spec fn match_a_log(records: [Record], logs: [ModuleLog]) -> Bool {
  opaque
  records.is_empty() or any log in logs { have_same_records(log.records, records) }
}

spec fn hold_only_accepted_records(logs: [ModuleLog], modules: [Module], replies: [Reply]) -> Bool {
  opaque
  replies.size == modules.size and every log in logs {
    any i, module in modules {
      have_same_records(log.records, accepted_records_of(module, replies[i].outcome))
    }
  }
}

// The logs that the findings come from hold each module's accepted records, and nothing else.
proof fn accepted_logs_match_the_replies(
  found: Report,
  modules: [Module],
  replies: [Reply],
  known: [ModuleLog],
) {
  require have_distinct_names(modules), are_merged_from_replies(known, modules, replies)
  require every reply in replies { found.lists(reply) }
  require every log in found.answered {
    any reply in replies { reply.module == log.module and reply.outcome is :records(_) }
  }

  claim every i, module in modules {
    match_a_log(accepted_records_of(module, replies[i].outcome), found.accepted(known))
  }

  claim hold_only_accepted_records(found.accepted(known), modules, replies)

  prove every i, module in modules {
    if replies[i].outcome is :records(_) {
      have_same_records(known[i].records, accepted_records_of(module, replies[i].outcome))
    }
  }
}

proof fn contradiction_is_a_drop(
  logs: [ModuleLog],
  modules: [Module],
  replies: [Reply],
  tolerance: Int,
) {
  require replies.size == modules.size,
    hold_only_accepted_records(logs, modules, replies),
    not rollback.are_consistent(logs, tolerance)
  claim any i, a in modules {
    any j, b in modules {
      has_drop(
        accepted_records_of(a, replies[i].outcome),
        accepted_records_of(b, replies[j].outcome),
        tolerance,
      )
    }
  }
}

proof fn no_drop_unless_rollback(
  firsts: [Record],
  seconds: [Record],
  found: Report,
  known: [ModuleLog],
  tolerance: Int,
) {
  require match_a_log(firsts, found.accepted(known)), match_a_log(seconds, found.accepted(known))
  require found.has_right_verdict(known, tolerance), tolerance >= 0
  claim if found.verdict != :rollback { not has_drop(firsts, seconds, tolerance) }
}

proof fn known_logs_hold_all_records(modules: [Module], replies: [Reply], known: [ModuleLog]) {
  require are_merged_from_replies(known, modules, replies)
  claim every i, module in modules {
    match_a_log(all_records_of(module, replies[i].outcome), known)
  }
}

proof fn no_drop_or_gap_if_clean(
  firsts: [Record],
  seconds: [Record],
  found: Report,
  known: [ModuleLog],
  tolerance: Int,
) {
  require match_a_log(firsts, known), match_a_log(seconds, known)
  require found.has_right_verdict(known, tolerance), tolerance >= 0
  claim if found.verdict == :clean {
    not has_drop(firsts, seconds, tolerance) and not has_gap(firsts, seconds, tolerance)
  }
}
