//! Tests the records that a caller saved from earlier inspections, across the real binding.
mod common;

use std::time::{Duration, Instant};

use common::*;
use stet_odometer::*;

/// Takes what the cluster and the engine send, and then what they have saved.
fn ask_two(sent: [&[Entry]; 2], saved: [&[Entry]; 2]) -> Report {
    let report = ask([0, 1].map(|at| sends(sent[at]).saved(records(saved[at]))));
    assert!(report.answered.iter().map(|log| log.records.clone()).eq(sent.map(records)));
    report
}

#[test]
fn saved_records_show_that_every_module_was_wound_back_and_wiped() {
    let sent: [&[Entry]; 2] = [&[(10, 70_000)], &[(11, 70_500)]];
    assert_eq!(ask_two(sent, [&[], &[]]).verdict, Verdict::Clean);

    let report = ask_two(sent, [&[(0, 100_000)], &[(1, 100_500)]]);
    assert_eq!((report.verdict, report.findings.len()), (Verdict::Rollback, 4));
    let setbacks = [
        fell([0, 10], 1, 30_500, engine((1, 100_500)), cluster((10, 70_000))),
        fell([1, 11], 1, 30_000, engine((1, 100_500)), engine((11, 70_500))),
    ];
    assert_eq!(report.setbacks, setbacks);
    assert_eq!(report.least_mileage, Some(100_500));
}

#[test]
fn a_second_hand_module_does_not_multiply_the_figures() {
    let report = ask_two(
        [&[(15, 500_000), (45, 510_000), (75, 520_000)], &[(75, 1_025_000)]],
        [&[(0, 1_000_000), (30, 1_010_000), (60, 1_020_000)], &[]],
    );
    assert_eq!((report.verdict, losses(&report)), (Verdict::Rollback, vec![500_000; 3]));
    assert_eq!(report.least_mileage, Some(1_025_000));
}

#[test]
fn a_saved_record_can_win_a_setback_back() {
    for (saved, least) in [(99_999, 129_999), (100_000, 100_000)] {
        let report = ask([sends(&[(0, 100_000), (10, 70_000)]).saved(records(&[(20, saved)]))]);
        assert_eq!(losses(&report), [30_000]);
        assert_eq!((report.verdict, report.least_mileage), (Verdict::Rollback, Some(least)));
    }
}

#[test]
fn old_records_that_were_rewritten_make_their_modules_erratic() {
    for (newest, verdict, findings) in
        [(850_000, Verdict::Rollback, 4), (1_050_000, Verdict::Inconclusive, 0)]
    {
        let report = ask_two([&[(0, 700_000), (365, newest)]; 2], [&[(0, 1_000_000)]; 2]);
        assert_eq!((report.verdict, report.findings.len()), (verdict, findings));
        assert_eq!(report.erratic, ["cluster", "engine"]);
        assert_eq!((report.setbacks, report.least_mileage), (vec![], None));
        let (lower, higher) = (cluster((0, 700_000)), cluster((0, 1_000_000)));
        assert_eq!(report.jump, Some(Jump { lower, higher }));
    }
}

#[test]
fn a_wild_record_that_is_its_modules_oldest_raises_the_figures() {
    let (wild, now) = ((-100, 16_777_215), (0, 1_000_000));
    let report = ask_two([&[now]; 2], [&[wild], &[]]);
    assert_eq!((report.verdict, report.findings.len()), (Verdict::Rollback, 2));
    assert_eq!((report.jump, report.erratic), (None, vec![]));
    let setbacks = [
        fell([-100, 0], 1, 15_777_215, cluster(wild), cluster(now)),
        behind(0, 1, 15_777_215, cluster(wild), engine(now)),
    ];
    assert_eq!(report.setbacks, setbacks);
    assert_eq!(report.least_mileage, Some(16_777_215));
}

#[test]
fn a_saved_record_has_the_same_limits_as_any_other() {
    let with_cluster = |saved| ask_two([&[(1, 100_000)]; 2], [&[(0, saved)], &[]]);

    let report = with_cluster(100_010);
    assert_eq!((report.verdict, report.least_mileage), (Verdict::Clean, Some(100_010)));

    let report = with_cluster(100_011);
    assert_eq!((report.verdict, report.findings.len()), (Verdict::Rollback, 2));
    assert_eq!(report.least_mileage, Some(100_011));

    let report = with_cluster(13_589);
    assert_eq!(report.verdict, Verdict::Inconclusive);
    let (lower, higher) = (cluster((0, 13_589)), cluster((1, 100_000)));
    assert_eq!(report.jump, Some(Jump { lower, higher }));
    assert_eq!(report.erratic, ["cluster"]);
}

#[test]
fn a_saved_record_is_ignored_if_it_is_sent_again_or_was_given_before() {
    let report = ask_two(
        [&[(0, 100_000), (2, 71_000), (2, 71_000)], &[(3, 101_500)]],
        [&[(2, 71_000), (1, 70_500), (0, 100_000), (1, 70_500)], &[]],
    );
    assert_eq!(report.findings.len(), 3);
    let setback = fell([0, 1], 3, 29_500, cluster((0, 100_000)), cluster((1, 70_500)));
    assert_eq!(report.setbacks, [setback]);
}

#[test]
fn a_module_with_only_saved_records_is_a_witness_but_no_source() {
    let with_engine = |sent| ask_two([&[], &[(1, sent)]], [&[(0, 100_000)], &[]]);
    assert_eq!(with_engine(100_500).verdict, Verdict::Inconclusive);

    let report = with_engine(70_000);
    assert_eq!(report.verdict, Verdict::Rollback);
    let (earlier, later) = (cluster((0, 100_000)), engine((1, 70_000)));
    assert_eq!(report.findings, [Finding { earlier, later }]);
}

#[test]
fn unplugging_a_module_does_not_clear_a_vehicle_that_its_saved_records_contradict() {
    let cases: [(&[Entry], _); 5] = [
        (&[(0, 100_000)], Verdict::Inconclusive),
        (&[(0, 70_011)], Verdict::Inconclusive),
        (&[(11, 69_989)], Verdict::Inconclusive),
        (&[(0, 60_000), (1, 50_000)], Verdict::Inconclusive),
        (&[(0, 70_010)], Verdict::Clean),
    ];
    for (saved, verdict) in cases {
        for (cluster, reason) in [
            (hangs(20.0), Reason::TimedOut),
            (answers(BusReadLog::Unreachable), Reason::Unreachable),
        ] {
            let other = sends(&[(10, 70_000)]);
            let report = ask([cluster.saved(records(saved)), other.clone(), other]);
            assert_eq!(report.unanswered, [unanswered("cluster", reason)]);
            assert_eq!(
                (report.verdict, report.least_mileage),
                (verdict, Some(70_000)),
                "{saved:?}"
            );
            assert_eq!((report.findings, report.setbacks, report.jump), (vec![], vec![], None));
        }
    }
}

#[test]
fn two_silent_modules_that_contradict_only_each_other_rule_out_clean() {
    for (saved, verdict) in [(69_994, Verdict::Inconclusive), (69_995, Verdict::Clean)] {
        let first = hangs(20.0).saved(records(&[(0, 70_005)]));
        let second = answers(BusReadLog::Unreachable).saved(records(&[(1, saved)]));
        let report = ask([first, second, sends(&[(10, 70_000)]), sends(&[(10, 70_000)])]);
        assert_eq!(report.least_mileage, Some(70_000));
        assert_eq!(outcome(report), (verdict, vec![], None));
    }
}

#[test]
fn three_logs_of_a_million_records_that_are_all_saved_too_are_clean() {
    let log: Vec<_> = (0..1_000_000).map(|i| Record { timestamp: T + i, mileage: i }).collect();
    let saved = log.iter().rev().cloned().collect();
    let vehicle = Vehicle::new(vec![sends_log(log).saved(saved); 3]);

    let start = Instant::now();
    let report = vehicle.inspect().unwrap();
    let taken = start.elapsed();
    assert_eq!((report.verdict, report.least_mileage), (Verdict::Clean, Some(999_999)));
    assert!(taken < Duration::from_secs(5), "took {taken:?}");
}

#[test]
fn an_implausible_saved_record_is_refused_before_any_module_is_asked() {
    let zero_at = |timestamp| vec![Record { timestamp, mileage: 0 }];
    let saved = [zero_at(WINDOW.earliest), zero_at(WINDOW.earliest - 1), records(&[(0, -1)])];
    let vehicle = Vehicle::new(saved.map(|saved| sends(&[(1, 100_000)]).saved(saved)));
    let refusal = |modules: &[Module]| match inspect_with(modules, &vehicle) {
        Err(stet::Error::Failed(problem)) => problem,
        other => panic!("not refused: {other:?}"),
    };
    let with_cluster_again = |modules: &[Module]| refusal(&[modules, &modules[..1]].concat());
    let duplicate = Problem::DuplicateModule("cluster".into());

    let mut modules = vehicle.modules.clone();
    for at in [1, 2] {
        assert_eq!(refusal(&modules), Problem::ImplausibleSavedRecord(NAMES[at].into()));
        assert_eq!(with_cluster_again(&modules), duplicate);
        modules[at].saved.clear();
    }
    assert_eq!(with_cluster_again(&modules), duplicate);
    assert_eq!(vehicle.asked(), [""; 0]);

    assert_eq!(inspect_with(&modules, &vehicle).unwrap().verdict, Verdict::Clean);
}

#[test]
fn a_bad_deadline_window_or_tolerance_is_refused_first() {
    let vehicle = Vehicle::new([sends(&[]).saved(records(&[(0, -1)]))]);
    let modules = &vehicle.modules;
    let backward = Window { earliest: 1, latest: 0 };
    for result in [
        inspect_with(&[Module { deadline: stet::Micros(0), ..modules[0].clone() }], &vehicle),
        stet::block_on(inspect(modules, &backward, 10, &vehicle)),
        stet::block_on(inspect(modules, &WINDOW, -1, &vehicle)),
    ] {
        let Err(stet::Error::Call(error)) = result else { panic!("not refused: {result:?}") };
        assert_eq!(error.kind, stet::ErrorKind::InvalidArgument);
    }
}
