// A reply with one record for each mileage, a second apart from `start` on.
fn sent(module: Str, start: Int, mileages: [Int]) -> Reply {
  records =
    List.filled_by(mileages.size, i => Record { timestamp: start + i, mileage: mileages[i] })
  Reply { module, outcome: :records(records) }
}

fn silent(module: Str, reason: Reason) -> Reply { Reply { module, outcome: :missing(reason) } }

// Judges modules that have nothing saved.
fn judge_sent(replies: [Reply], tolerance: Tolerance) -> Report {
  known = replies.map(reply => ModuleLog { module: reply.module, records: reply.sent() })
  judge(replies, known, tolerance)
}

fn verdict_of(replies: [Reply]) -> Verdict { judge_sent(replies, 10).verdict }

test "two modules that agree are clean if a third is silent, but not if it's malformed" {
  (reason, verdict) = each<(Reason, Verdict)>(
    (:timed_out, :clean),
    (:unreachable, :clean),
    (:malformed, :inconclusive),
  )

  report =
    judge_sent([sent("cluster", 1, [100]), silent("body", reason), sent("engine", 101, [200])], 10)
  expect report.verdict == verdict and report.findings.is_empty()
  expect report.answered.map(log => log.module) == ["cluster", "engine"]
  expect report.unanswered == [Unanswered { module: "body", reason }]
}

test "fewer than two answers are inconclusive" {
  expect verdict_of([]) == :inconclusive
  expect verdict_of([silent("cluster", :timed_out), silent("engine", :malformed)]) == :inconclusive
  expect verdict_of([sent("cluster", 1, [100, 200]), silent("engine", :timed_out)]) == :inconclusive
}

test "an empty log is an answer, but confirms nothing" {
  report = judge_sent([sent("engine", 1, []), sent("cluster", 1, [100, 200])], 10)
  expect report.verdict == :inconclusive and report.answered.size == 2
  expect verdict_of([sent("engine", 1, []), sent("cluster", 1, [1]), sent("body", 2, [2])])
    == :clean
}

test "two modules that contradict are a rollback" {
  report = judge_sent([sent("cluster", 2, [100]), sent("engine", 1, [900])], 10)
  expect report.verdict == :rollback
  expect report.findings.map(it => "{it.earlier.module} > {it.later.module}")
    == ["engine > cluster"]
}

test "a module that contradicts itself is a rollback, even if it's the only one that answered" {
  expect verdict_of([sent("cluster", 1, [900, 100]), silent("engine", :timed_out)]) == :rollback
}

test "a malformed reply hides no finding" {
  replies = [sent("engine", 1, [900]), sent("body", 2, [100])]
  report = judge_sent([silent("cluster", :malformed)].list() + replies, 10)
  expect report.verdict == :rollback and report.findings == judge_sent(replies, 10).findings
}

test "a jump rules out clean, but is no finding" {
  report = judge_sent([sent("cluster", 1, [100]), sent("engine", 2, [112])], 10)
  expect report.verdict == :inconclusive and report.findings.is_empty()
  expect report.jump.map(it => "{it.lower.module} < {it.higher.module}") == "cluster < engine"
}

test "a jump is given whatever else decides the verdict" {
  (mileages, verdict) =
    each<(List<Int>, Verdict)>(([100, 900], :inconclusive), ([100, 900, 100], :rollback))
  report = judge_sent([sent("cluster", 1, mileages), silent("engine", each(Reason.all))], 10)
  expect report.verdict == verdict and report.jump is not none
}

test "a module is erratic only if the jump is between its own records" {
  report = judge_sent([sent("cluster", 1, [100, 111]), sent("engine", 1, [900, 100])], 10)
  expect report.jump is not none and report.erratic.is_empty()
  expect judge_sent([sent("cluster", 1, [100, 112])], 10).erratic == ["cluster"]
  expect judge_sent([sent("cluster", 1, [100, 112])], 11).erratic.is_empty()
}

test "every erratic module is given in the order listed, and not just the one with the worst jump" {
  replies = [
    sent("engine", 1, [100, 200]),
    sent("cluster", 1, [100, 101]),
    sent("body", 1, [100, 900]),
  ]
  expect judge_sent(replies, 10).erratic == ["engine", "body"]
}

test "a module that's erratic or silent changes no figure" {
  steady = [sent("cluster", 1, [900, 500, 505]), sent("engine", 2, [700])]
  other = each(sent("body", 0, [5000, 0, 9000]), silent("body", each(Reason.all)))
  (alone, report) = (judge_sent(steady, 10), judge_sent([other].list() + steady, 10))
  expect report.setbacks == alone.setbacks and report.setbacks.size == 2
  expect report.least_mileage == 905
}

test "with only erratic modules, a rollback has no figures" {
  report = judge_sent([sent("cluster", 1, [100, 900, 100])], 10)
  expect report.verdict == :rollback and report.erratic == ["cluster"]
  expect report.setbacks.is_empty() and report.least_mileage is none
}
