//! Tests what a report says was wound back, when and by how much, across the real binding.
mod common;

use common::*;
use stet_odometer::*;

fn ask_two(cluster: &[Entry], engine: &[Entry]) -> Report {
    ask([sends(cluster), sends(engine)])
}

#[track_caller]
fn check(report: &Report, erratic: &[&str], setbacks: &[Setback], least_mileage: Option<i64>) {
    assert_eq!(report.erratic, erratic);
    assert_eq!(report.setbacks, setbacks);
    assert_eq!(report.least_mileage, least_mileage);
}

#[test]
fn a_second_fall_adds_to_the_loss_unless_the_evidence_shows_more() {
    let twice = [(0, 100_000), (2, 71_000), (4, 72_000), (5, 72_500), (6, 63_000), (8, 64_000)];
    let first = || fell([0, 2], 3, 29_900, engine((3, 101_900)), cluster((4, 72_000)));

    let second = fell([5, 6], 2, 39_400, engine((3, 101_900)), cluster((6, 63_000)));
    check(&ask_two(&twice, &[(1, 100_500), (3, 101_900)]), &[], &[first(), second], Some(103_400));

    let second = fell([5, 6], 2, 46_000, engine((7, 110_000)), cluster((8, 64_000)));
    let report = ask_two(&twice, &[(1, 100_500), (3, 101_900), (7, 110_000)]);
    check(&report, &[], &[first(), second], Some(110_000));
}

#[test]
fn one_stray_reading_does_not_double_the_least_mileage() {
    let stray = [(0, 1_000_000), (30, 0), (60, 1_020_000)];
    let steady = [(0, 1_000_000), (60, 1_020_000)];
    for (log, setback) in [
        (&stray[..], fell([0, 30], 1, 1_000_000, cluster(stray[0]), cluster(stray[1]))),
        (&stray[1..], behind(30, 1, 1_000_000, engine(steady[0]), cluster(stray[1]))),
    ] {
        let report = ask_two(log, &steady);
        assert_eq!(report.verdict, Verdict::Rollback);
        check(&report, &[], &[setback], Some(1_020_000));
    }
}

#[test]
fn a_setback_is_won_back_by_one_rise_of_its_whole_size() {
    let figures = |rest: &[Entry]| {
        let log = [&[(0, 100_000), (10, 70_000), (20, 71_000)], rest].concat();
        let report = ask([sends(&log)]);
        (losses(&report), report.least_mileage)
    };
    assert_eq!(figures(&[(30, 100_999)]), (vec![30_000], Some(130_999)));
    assert_eq!(figures(&[(30, 101_000)]), (vec![30_000], Some(101_000)));
    assert_eq!(figures(&[(30, 0), (40, 72_000)]), (vec![30_000, 101_000], Some(102_000)));
}

#[test]
fn a_loss_is_carried_past_a_later_setback_that_is_won_back() {
    let log = [(0, 100_000), (10, 70_000), (20, 71_000), (30, 0), (40, 72_000), (50, 62_000)];
    let report = ask([sends(&log)]);
    assert_eq!(losses(&report), [30_000, 101_000, 40_000]);
    assert_eq!((report.verdict, report.least_mileage), (Verdict::Rollback, Some(102_000)));
}

#[test]
fn ties_go_to_the_first_listed_module() {
    let report = ask_two(&[(4, 120_000), (2, 70_000), (0, 100_000)], &[(0, 100_000), (2, 70_000)]);
    let setbacks = [cluster((2, 70_000)), engine((2, 70_000))]
        .map(|later| fell([0, 2], 1, 30_000, cluster((0, 100_000)), later));
    check(&report, &[], &setbacks, Some(120_000));
}

#[test]
fn a_module_that_lags_has_a_setback_with_no_fall() {
    let with_engine = |log| ask_two(&[(0, 100_000), (2, 100_100), (4, 100_200)], log);

    let setback = behind(2, 2, 9800, engine((3, 110_000)), cluster((4, 100_200)));
    check(&with_engine(&[(1, 105_000), (3, 110_000)]), &[], &[setback], Some(110_000));

    // The cluster's next rise wins this one back.
    let setback = behind(2, 1, 11, engine((1, 100_111)), cluster((2, 100_100)));
    check(&with_engine(&[(1, 100_111)]), &[], &[setback], Some(100_200));

    let report = with_engine(&[(1, 100_110)]);
    assert_eq!(report.verdict, Verdict::Clean);
    check(&report, &[], &[], Some(100_200));
}

#[test]
fn an_erratic_module_keeps_its_findings_and_changes_no_figure() {
    let spike = (1, 16_777_215);
    let wild = [(0, 100_000), spike, (3, 101_500)];

    let report = ask_two(&[(0, 100_000), (2, 101_000)], &wild);
    let findings = [cluster((2, 101_000)), engine((3, 101_500))]
        .map(|later| Finding { earlier: engine(spike), later });
    assert_eq!(report.verdict, Verdict::Rollback);
    assert_eq!(report.findings, findings);
    assert_eq!(report.jump, Some(Jump { lower: cluster((0, 100_000)), higher: engine(spike) }));
    check(&report, &["engine"], &[], Some(101_000));

    let setback = fell([0, 2], 1, 29_000, cluster((0, 100_000)), cluster((2, 71_000)));
    check(&ask_two(&[(0, 100_000), (2, 71_000)], &wild), &["engine"], &[setback], Some(100_000));
}

#[test]
fn a_jump_between_modules_makes_neither_erratic() {
    let report = ask_two(&[(0, 900_000)], &[(0, 1_430_000)]);
    assert_eq!((report.verdict, report.jump.is_some()), (Verdict::Inconclusive, true));
    check(&report, &[], &[], Some(1_430_000));
}

#[test]
fn a_malformed_reply_changes_no_figure() {
    let malformed = [(0, 1_430_000), (2, -1)];
    let report = ask_two(&[(0, 900_000)], &malformed);
    assert_eq!(report.unanswered, [unanswered("engine", Reason::Malformed)]);
    check(&report, &[], &[], Some(900_000));
    check(&ask_two(&[], &malformed), &[], &[], None);
}

#[test]
fn a_figure_stops_at_the_largest_number() {
    let setback = behind(1, 2, i64::MAX, engine((0, i64::MAX)), cluster((1, 0)));
    check(&ask_two(&[(1, 0), (2, 5)], &[(0, i64::MAX)]), &[], &[setback], Some(i64::MAX));
}

#[test]
fn a_rollback_in_three_logs_of_a_million_records_is_one_setback() {
    let at = |i, mileage| Record { timestamp: T + i, mileage };
    let log = |lost| {
        (0..1_000_000).map(|i| at(i, 300_000 + i - if i < 500_000 { 0 } else { lost })).collect()
    };
    let report = ask([log(300_000), log(0), log(0)].map(sends_log));

    let [earlier, later] = [at(499_999, 799_999), at(500_000, 500_000)]
        .map(|record| Reading { module: "cluster".into(), record });
    let setback = Setback {
        module: "cluster".into(),
        low_records: 500_000,
        fell_after: Some(1_750_499_999),
        behind_by: 1_750_500_000,
        evidence: Finding { earlier, later },
        loss: 299_999,
    };
    check(&report, &[], &[setback], Some(1_299_999));
}
