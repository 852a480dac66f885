//! Tests the rises in mileage that no vehicle could drive, across the real binding.
mod common;

use common::*;
use stet_odometer::*;

const CLEAN: Outcome = (Verdict::Clean, vec![], None);

fn only_a_jump(lower: Reading, higher: Reading) -> Outcome {
    (Verdict::Inconclusive, vec![], Some(Jump { lower, higher }))
}

#[test]
fn current_readings_that_are_far_apart_are_never_clean() {
    let read_at = |time| ask([sends_at(&[(T, 900_000)]), sends_at(&[(time, 1_430_000)])]);
    let cluster = || reading("cluster", T, 900_000);
    let engine = |time| reading("engine", time, 1_430_000);
    for time in [T, T + 1] {
        assert_eq!(outcome(read_at(time)), only_a_jump(cluster(), engine(time)));
    }

    let finding = Finding { earlier: engine(T - 1), later: cluster() };
    assert_eq!(outcome(read_at(T - 1)), (Verdict::Rollback, vec![finding], None));
}

#[test]
fn a_rise_of_just_the_limit_is_clean_and_a_tenth_more_is_a_jump() {
    let with_engine = |entry| outcome(ask([sends_at(&[(T, 1000)]), sends_at(&[entry])]));
    for (time, limit) in [(T, 1010), (T + 60, 1070)] {
        assert_eq!(with_engine((time, limit)), CLEAN);
        assert_eq!(
            with_engine((time, limit + 1)),
            only_a_jump(reading("cluster", T, 1000), reading("engine", time, limit + 1))
        );
    }
}

#[test]
fn a_spike_is_a_jump_and_keeps_its_findings() {
    let cluster = sends_at(&[(T, 1000), (T + 10, 16_777_215), (T + 20, 1002)]);
    let report = ask([cluster, sends_at(&[(T + 30, 1003)])]);
    let spike = || reading("cluster", T + 10, 16_777_215);
    let findings = vec![
        Finding { earlier: spike(), later: reading("cluster", T + 20, 1002) },
        Finding { earlier: spike(), later: reading("engine", T + 30, 1003) },
    ];
    let jump = Jump { lower: reading("cluster", T, 1000), higher: spike() };
    assert_eq!(outcome(report), (Verdict::Rollback, findings, Some(jump)));
}

#[test]
fn a_tie_goes_to_the_earliest_lower_record_and_then_the_first_listed_module() {
    for (first_mileage, lower) in
        [(1000, reading("cluster", T, 1000)), (1001, reading("cluster", T + 100, 1100))]
    {
        let cluster = sends_at(&[(T + 100, 1100), (T, first_mileage)]);
        let report = ask([cluster, sends_at(&[(T + 100, 1100)]), sends_at(&[(T + 200, 5000)])]);
        assert_eq!(outcome(report), only_a_jump(lower, reading("body", T + 200, 5000)));
    }
}

#[test]
fn the_widest_window_and_the_highest_mileage_do_not_overflow() {
    let (min, max) = (i64::MIN, i64::MAX);
    let with_engine = |entry| {
        let mut vehicle = Vehicle::new([sends_at(&[(min, 0)]), sends_at(&[entry])]);
        vehicle.window = Window { earliest: min, latest: max };
        outcome(vehicle.inspect().unwrap())
    };
    assert_eq!(with_engine((max, max)), CLEAN);
    assert_eq!(
        with_engine((min, max)),
        only_a_jump(reading("cluster", min, 0), reading("engine", min, max))
    );
}

/// A comparison of every pair would take hours.
#[test]
fn three_logs_of_a_million_records_at_top_speed_are_clean() {
    let log = sends_at(&(0..1_000_000).map(|i| (T + i, i)).collect::<Vec<_>>());
    assert_eq!(outcome(ask([log.clone(), log.clone(), log])), CLEAN);
}
