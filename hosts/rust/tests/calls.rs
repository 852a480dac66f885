//! Tests a call as a whole: one that's refused, fails or is dropped, and several at the same time.
mod common;

use std::thread;
use std::time::Instant;

use common::{Conduct::*, Delivery::*, *};
use stet_odometer::*;

#[test]
fn a_callers_mistakes_are_refused() {
    let bus = Vehicle::new([]);
    let twice = inspect_with(&[module("body", 50.0), module("body", 90.0)], &bus);
    assert!(
        matches!(twice, Err(stet::Error::Failed(Problem::DuplicateModule(name))) if name == "body")
    );

    let backward = Window { earliest: 2000, latest: 1999 };
    for result in [
        inspect_with(&[module("body", 0.0)], &bus),
        inspect_with(&[Module { deadline: stet::Micros(i64::MAX), ..module("body", 50.0) }], &bus),
        stet::block_on(inspect(&[], &backward, 10, &bus)),
        stet::block_on(inspect(&[], &WINDOW, -1, &bus)),
    ] {
        let Err(stet::Error::Call(error)) = result else { panic!("not refused: {result:?}") };
        assert_eq!(error.kind, stet::ErrorKind::InvalidArgument);
    }
}

fn unplugged() -> Fake {
    sends(&[]).then(Fails("the adapter is unplugged"))
}

#[test]
fn an_error_from_the_bus_ends_the_inspection() {
    let result = Vehicle::new([unplugged()]).inspect();
    let Err(stet::Error::Call(error)) = result else { panic!("not ended: {result:?}") };
    assert_eq!(error.cause.unwrap().to_string(), "the adapter is unplugged");
}

#[test]
fn an_error_from_the_bus_drops_the_other_reads() {
    let vehicle = Vehicle::new([hangs(LONG), unplugged().delivered(OnNextPoll)]);
    let result = vehicle.inspect();
    let Err(stet::Error::Call(error)) = result else { panic!("not ended: {result:?}") };
    assert_eq!(error.cause.unwrap().to_string(), "the adapter is unplugged");
    assert!(vehicle.start.elapsed() < ms(LONG / 2.0), "it waited for the deadlines");
    assert_eq!(vehicle.under_way(), [""; 0]);
}

#[test]
fn dropping_an_inspection_part_way_drops_its_reads_and_leaves_the_library_usable() {
    let good = sends(&[(0, 900)]);
    let vehicle = Vehicle::new([hangs(LONG), hangs(LONG), good.clone().delivered(OnNextPoll)]);
    let mut inspection = vehicle.inspection();
    run_until(&mut inspection, || {
        vehicle.asked().len() == 3 && vehicle.under_way() == ["cluster", "engine"]
    });

    let start = Instant::now();
    drop(inspection);
    assert!(start.elapsed() < ms(LONG / 2.0), "it waited for the deadlines");
    assert_eq!(vehicle.under_way(), [""; 0]);
    assert_eq!(vehicle.asked(), ["cluster", "engine", "body"]);

    // The log that the dropped call had got would make this one clean.
    let report = ask([good]);
    assert_eq!((report.verdict, report.answered.len()), (Verdict::Inconclusive, 1));
}

#[test]
fn dropping_one_inspection_leaves_another_on_the_same_thread_alone() {
    let dropped_vehicle = Vehicle::new([hangs(LONG)]);
    let kept_vehicle = Vehicle::new([hangs(3.0 * SHORT), sends(&[(0, 900)])]);
    let (mut dropped, mut kept) = (dropped_vehicle.inspection(), kept_vehicle.inspection());
    run_until(&mut dropped, || dropped_vehicle.under_way() == ["cluster"]);
    run_until(&mut kept, || kept_vehicle.under_way() == ["cluster"]);

    drop(dropped);
    assert_eq!(dropped_vehicle.under_way(), [""; 0]);
    assert_eq!(kept_vehicle.under_way(), ["cluster"]);
    let report = stet::block_on(kept).unwrap();
    assert_eq!(report.answered.len(), 1);
    assert_eq!(report.unanswered, [unanswered("cluster", Reason::TimedOut)]);
}

#[test]
fn threads_can_inspect_at_the_same_time() {
    let after = |time, entry| sends(&[entry]).delivered(AfterAsking(time));
    let honest = [after(20.0, (1, 950)), after(10.0, (0, 900))];
    let wound_back = [after(10.0, (1, 100)), after(20.0, (0, 900))];
    thread::scope(|scope| {
        for _ in 0..4 {
            scope.spawn(|| assert_eq!(ask(honest.clone()).verdict, Verdict::Clean));
            scope.spawn(|| assert_eq!(ask(wound_back.clone()).verdict, Verdict::Rollback));
        }
    });
}
