//! Tests which vehicles are called clean and which a rollback, across the real binding.
mod common;

use common::{Delivery::*, *};
use stet_odometer::*;

#[test]
fn a_drop_of_more_than_a_kilometer_is_a_rollback() {
    let with_cluster = |mileage| ask([sends(&[(1, mileage)]), sends(&[(0, 900)])]);

    let report = with_cluster(889);
    assert_eq!(report.verdict, Verdict::Rollback);
    assert_eq!(report.findings, [Finding { earlier: engine((0, 900)), later: cluster((1, 889)) }]);

    assert_eq!(with_cluster(890).verdict, Verdict::Clean);
}

#[test]
fn a_second_module_counts_toward_clean_however_old_its_records_are() {
    let report = ask([sends(&[(0, 900_000)]), sends(&[(-1800, 100)])]);
    assert_eq!((report.verdict, report.least_mileage), (Verdict::Clean, Some(900_000)));
}

/// A log that was wound back, and has one record dated 1970.
fn spoiled_log() -> Fake {
    sends_at(&[(T, 1_180_450), (T + 86_400, 905_127), (0, 5)])
}

#[test]
fn a_malformed_reply_rules_out_clean_and_silence_does_not() {
    for (cluster, reason, verdict) in [
        (spoiled_log(), Reason::Malformed, Verdict::Inconclusive),
        (answers(BusReadLog::Malformed), Reason::Malformed, Verdict::Inconclusive),
        (hangs(50.0), Reason::TimedOut, Verdict::Clean),
        (answers(BusReadLog::Unreachable), Reason::Unreachable, Verdict::Clean),
    ] {
        let (engine, body) = (sends_at(&[(T, 1_180_450)]), sends_at(&[(T + 3600, 1_180_900)]));
        let report = ask([cluster, engine, body]);
        assert_eq!(report.unanswered, [unanswered("cluster", reason)]);
        assert_eq!(outcome(report), (verdict, vec![], None));
    }
}

#[test]
fn a_malformed_reply_hides_no_finding_of_the_others() {
    let (engine, body) = (sends_at(&[(T, 1_180_450)]), sends_at(&[(T + 3600, 900_000)]));
    let report = ask([spoiled_log(), engine, body]);
    assert_eq!(report.unanswered, [unanswered("cluster", Reason::Malformed)]);
    let (earlier, later) = (reading("engine", T, 1_180_450), reading("body", T + 3600, 900_000));
    assert_eq!(outcome(report), (Verdict::Rollback, vec![Finding { earlier, later }], None));
}

#[test]
fn only_a_malformed_reply_costs_two_good_modules_the_clean_verdict() {
    for (third, verdict) in [
        (hangs(SHORT), Verdict::Clean),
        (answers(BusReadLog::Canceled), Verdict::Clean),
        (answers(BusReadLog::TimedOut), Verdict::Clean),
        (answers(BusReadLog::Unreachable), Verdict::Clean),
        (answers(BusReadLog::Malformed), Verdict::Inconclusive),
        (sends(&[(1, -1)]), Verdict::Inconclusive),
    ] {
        let good = sends(&[(0, 900)]);
        let report = ask([good.clone(), third.clone().deadline(SHORT), good.delivered(OnNextPoll)]);
        assert_eq!(report.verdict, verdict, "{third:?}");
    }
}
