//! Tests the modules' deadlines in real time, above all while something holds the thread that the
//! inspection runs on. A fake in Stet can't do that. Times are in milliseconds.
mod common;

use std::future::{poll_fn, Future};
use std::sync::{Mutex, MutexGuard, PoisonError};
use std::thread;

use common::{Conduct::*, Delivery::*, *};
use stet_odometer::*;

/// The tests that keep several cores busy or need exact times take turns, so that they don't make
/// each other's replies late.
fn take_turn() -> MutexGuard<'static, ()> {
    static TURN: Mutex<()> = Mutex::new(());
    TURN.lock().unwrap_or_else(PoisonError::into_inner)
}

/// A module that shows the vehicle's true mileage.
fn honest() -> Fake {
    sends(&[(0, 100_000)])
}

/// A module that makes a rollback beside an honest one, if its log is used.
fn wound_back() -> Fake {
    sends(&[(1, 70_000)])
}

#[test]
fn the_modules_are_asked_at_once() {
    let vehicle = Vehicle::new(vec![honest().delivered(AfterAsking(300.0)); 100]);
    assert_eq!(vehicle.inspect().unwrap().answered.len(), 100);
    assert!(vehicle.start.elapsed() < ms(10_000.0), "one at a time takes 30 s");
}

#[test]
fn each_module_has_its_own_deadline() {
    let slow = honest().delivered(AfterAsking(300.0));
    let silent = wound_back().delivered(Never).deadline(50.0);
    let vehicle = Vehicle::new([slow.clone(), silent, slow, answers(BusReadLog::Unreachable)]);
    let report = vehicle.inspect().unwrap();
    assert!(vehicle.start.elapsed() < ms(LONG / 2.0));
    assert_eq!(report.verdict, Verdict::Clean);
    assert_eq!(
        report.unanswered,
        [unanswered("engine", Reason::TimedOut), unanswered("airbag", Reason::Unreachable)]
    );
}

#[test]
fn a_read_is_dropped_at_its_own_deadline_while_the_others_go_on() {
    let vehicle = Vehicle::new([hangs(SHORT), hangs(LONG)]);
    let mut inspection = vehicle.inspection();
    run_until(&mut inspection, || vehicle.asked().len() == 2 && vehicle.under_way() == ["engine"]);
    assert!((ms(SHORT)..ms(LONG / 2.0)).contains(&vehicle.start.elapsed()));
}

#[test]
fn a_silent_module_is_given_up_though_the_thread_is_never_free() {
    let vehicle = Vehicle::new([hangs(1.0)]);
    let mut inspection = vehicle.inspection();
    let mut polls = 0;
    let report = stet::block_on(poll_fn(|context| {
        polls += 1;
        assert!(polls <= 20, "it's still waiting");
        thread::sleep(ms(5.0));
        inspection.as_mut().poll(context)
    }));
    assert_eq!(report.unwrap().unanswered, [unanswered("cluster", Reason::TimedOut)]);
}

fn blocks_past_a_short_deadline() -> Fake {
    wound_back().then(Blocks(SHORT + 200.0))
}

#[test]
fn a_log_from_a_bus_that_blocked_past_the_deadline_is_used() {
    for delivery in [AtOnce, OnNextPoll] {
        let report =
            ask([blocks_past_a_short_deadline().delivered(delivery).deadline(SHORT), honest()]);
        assert_eq!(
            (report.verdict, report.unanswered),
            (Verdict::Rollback, vec![]),
            "{delivery:?}"
        );
        assert_eq!(report.findings[0].later.module, "cluster");
    }
}

#[test]
fn a_module_that_is_asked_after_a_block_still_gets_its_whole_deadline() {
    let report =
        ask([blocks_past_a_short_deadline(), honest().delivered(OnNextPoll).deadline(SHORT)]);
    assert_eq!((report.verdict, report.unanswered), (Verdict::Rollback, vec![]));
}

#[test]
fn an_answer_that_was_ready_during_a_block_is_used() {
    let report =
        ask([honest().delivered(OnNextPoll).deadline(SHORT), blocks_past_a_short_deadline()]);
    assert_eq!((report.verdict, report.unanswered), (Verdict::Rollback, vec![]));
}

/// The cluster answers in time, while the library is still taking in the airbag's reply.
#[test]
fn a_flood_of_nonsense_from_one_module_hides_no_rollback() {
    let _turn = take_turn();
    let mut flood = vec![record((0, 0)); 10_000_000];
    flood.push(record((0, -1)));
    let cluster = wound_back().delivered(AfterAsking(20.0)).deadline(100.0);
    let report = ask([cluster, honest(), honest(), sends_log(flood).delivered(AfterAsking(5.0))]);
    assert_eq!(report.verdict, Verdict::Rollback);
    assert_eq!(report.unanswered, [unanswered("airbag", Reason::Malformed)]);
}

/// Takes each module with the reason that it should have for giving no log, if any. Returns how
/// many of the replies were delivered in time.
fn check_answers_in_time(cases: [&(Fake, Option<Reason>); 3]) -> usize {
    const DEADLINE: f64 = 100.0;
    let vehicle = Vehicle::new(cases.map(|(fake, _)| fake.clone().deadline(DEADLINE)));
    let report = vehicle.inspect().unwrap();

    let mut in_time = 0;
    for (at, times) in vehicle.times().iter().enumerate() {
        let (fake, expected) = cases[at];
        let silent = report.unanswered.iter().find(|it| it.module == NAMES[at]);
        let is_in_time = times.came.is_some_and(|came| came < vehicle.start + ms(0.9 * DEADLINE));
        if is_in_time || matches!(fake.delivery, AtOnce | Never) {
            assert_eq!(silent.map(|it| it.reason), *expected, "module {at} of {cases:?}");
        }
        in_time += usize::from(is_in_time);
    }
    in_time
}

/// Tries every vehicle with three of these modules.
#[test]
fn no_module_costs_another_an_answer_that_was_ready_in_time() {
    let _turn = take_turn();
    let all = [
        // These two replies come once the others have taken hold of the thread.
        (honest().delivered(AfterAsking(15.0)), None),
        (answers(BusReadLog::Malformed).delivered(AfterAsking(15.0)), Some(Reason::Malformed)),
        (honest().delivered(Never), Some(Reason::TimedOut)),
        (honest().then(Blocks(120.0)), None),
        (honest().delivered(AfterAsking(5.0)).then(Blocks(120.0)), None),
        (honest().delivered(AfterAsking(5.0)).then(Repeats(200_000)), None),
    ];
    let mut in_time = 0;
    for a in &all {
        for b in &all {
            in_time += thread::scope(|scope| {
                let check = |c| scope.spawn(move || check_answers_in_time([a, b, c]));
                all.each_ref().map(check).map(|it| it.join().unwrap()).iter().sum::<usize>()
            });
        }
    }
    assert!(in_time > 100, "only {in_time} of 432 replies came in time, so this tested little");
}

/// The wound-back cluster, whose reply comes at a set time.
fn cluster_at(time: f64, deadline: f64) -> Fake {
    wound_back().delivered(AfterStart(time)).deadline(deadline)
}

/// An honest module, whose reply comes at a set time.
fn other_at(time: f64, deadline: f64, conduct: Conduct) -> Fake {
    honest().delivered(AfterStart(time)).deadline(deadline).then(conduct)
}

/// Returns the report, if the cluster's reply came in time, or was waiting at the end of a block
/// that began before its read was dropped. A block of 2 ms or less doesn't count, since giving up
/// may take that long anyway.
fn inspect_if_cluster_counts(fakes: &[Fake]) -> Option<Report> {
    let vehicle = Vehicle::new(fakes.to_vec());
    let report = vehicle.inspect().unwrap();

    let times = vehicle.times();
    let (came, ended) = (times[0].came?, times[0].ended.unwrap());
    let mut blocks = times.iter().filter_map(|read| read.blocked);
    let was_held =
        blocks.any(|(from, until)| from < ended && came < until && until - from > ms(2.0));
    (came < vehicle.start + ms(fakes[0].deadline) || was_held).then_some(report)
}

/// Inspects the vehicle until the cluster's reply has counted this many times.
fn runs_that_count(times: usize, fakes: &[Fake]) -> Vec<Report> {
    let reports: Vec<_> =
        (0..200).filter_map(|_| inspect_if_cluster_counts(fakes)).take(times).collect();
    assert!(!reports.is_empty(), "{fakes:?} never ran on time, so it wasn't tested");
    reports
}

#[test]
fn an_answer_is_used_though_the_thread_is_taken_just_before_its_deadline() {
    let _turn = take_turn();
    for (time, body) in [(99.9, Blocks(5.0)), (99.9, Repeats(200_000)), (150.0, Blocks(100.0))] {
        let fakes =
            [cluster_at(time, 100.0), other_at(0.0, 1000.0, Returns), other_at(99.6, 1000.0, body)];
        for report in runs_that_count(10, &fakes) {
            assert_eq!(
                (report.verdict, report.unanswered),
                (Verdict::Rollback, vec![]),
                "{body:?}"
            );
        }
    }
}

/// Neither holds the thread for long enough to make a wait seem late.
#[test]
fn an_answer_is_used_though_a_short_block_is_followed_by_a_slow_drop() {
    let _turn = take_turn();
    let silent = other_at(0.0, 8.6, HangsAndBlocksWhenDropped(1.3));
    let fakes = [cluster_at(9.9, 10.0), silent, other_at(9.4, 1000.0, Blocks(1.3))];
    for report in runs_that_count(20, &fakes) {
        assert_eq!(report.verdict, Verdict::Rollback);
    }
}

/// Draws vehicles in which up to three reads take the thread, in any way, around the cluster's
/// deadline of 10 ms.
#[test]
fn a_waiting_answer_is_used_whenever_the_thread_was_taken() {
    let _turn = take_turn();
    let mut seed = 1_u64;
    let mut below = |limit: u64| {
        seed = seed.wrapping_mul(6_364_136_223_846_793_005).wrapping_add(1);
        (seed >> 33) % limit
    };

    let mut counted = 0;
    for _ in 0..400 {
        let mut fakes = vec![cluster_at([9.9, 9.9, 12.0, 16.0][below(4) as usize], 10.0)];
        for _ in 0..=below(3) {
            let time = 8.0 + below(40) as f64 / 10.0;
            fakes.push(match below(4) {
                0 => other_at(time, 1000.0, Blocks(3.0 + below(4) as f64)),
                1 => other_at(time, 20.0, BlocksAndHangs(3.0 + below(4) as f64)),
                2 => other_at(0.0, time - 1.0, HangsAndBlocksWhenDropped(below(40) as f64 / 10.0)),
                _ => other_at(time, 1000.0, Repeats(25_000 << below(6))),
            });
        }
        if let Some(report) = inspect_if_cluster_counts(&fakes) {
            assert!(report.answered.iter().any(|log| log.module == "cluster"), "{fakes:?}");
            counted += 1;
        }
    }
    assert!(counted > 40, "only {counted} of 400 replies counted, so this tested little");
}
