//! Tests what the library makes of each module's reply. Only across the real binding can a module
//! break the check on its records, since a fake in Stet has to keep it.
mod common;

use std::time::Duration;

use common::{Delivery::*, *};
use inspector::{SimulatedModule, SimulatedVehicle};
use stet_odometer::*;

#[test]
fn each_module_is_asked_once_and_listed_with_its_reason() {
    let (fakes, reasons): (Vec<_>, Vec<_>) = [
        (sends(&[(0, 900)]), None),
        (hangs(SHORT), Some(Reason::TimedOut)),
        (answers(BusReadLog::Canceled), Some(Reason::TimedOut)),
        (answers(BusReadLog::Malformed), Some(Reason::Malformed)),
        (answers(BusReadLog::TimedOut), Some(Reason::TimedOut)),
        (answers(BusReadLog::Unreachable), Some(Reason::Unreachable)),
        (sends(&[(1, -1)]), Some(Reason::Malformed)),
        (sends(&[(0, 900)]).delivered(OnNextPoll), None),
    ]
    .into_iter()
    .unzip();
    let vehicle = Vehicle::new(fakes);
    let report = vehicle.inspect().unwrap();

    let names: Vec<_> = vehicle.modules.iter().map(|module| module.name.as_str()).collect();
    let silent = names.iter().zip(reasons).filter_map(|(name, it)| Some(unanswered(name, it?)));
    assert_eq!(vehicle.asked(), names);
    assert_eq!(report.verdict, Verdict::Inconclusive);
    assert_eq!(report.unanswered, silent.collect::<Vec<_>>());
}

/// Asks the cluster, the engine and the body of the command's own vehicle, which decodes these
/// replies from text.
fn ask_simulated(replies: &[String]) -> Report {
    let simulated = NAMES.iter().zip(replies).map(|(&name, reply)| SimulatedModule {
        name: name.into(),
        delay: Duration::ZERO,
        reply: reply.clone(),
    });
    let modules = ["cluster", "engine", "body"].map(|name| module(name, LONG));
    inspect_with(&modules, &SimulatedVehicle { modules: simulated.collect() }).unwrap()
}

#[test]
fn one_bad_record_makes_a_reply_malformed_and_accuses_nobody() {
    for bad in [
        format!("{T} -1"),
        format!("{} 5", WINDOW.earliest - 1),
        format!("{} 5", WINDOW.latest + 1),
        format!("{T}"),
        "?? ??".into(),
        format!("{} 5", i64::MAX),
        format!("{} 5", i64::MIN),
        format!("{T} {}", i64::MIN),
    ] {
        // The good records would be a rollback if they were believed.
        let engine = format!("{} 5\n{bad}\n{} 6", day(2), day(3));
        let report = ask_simulated(&[format!("{T} 900"), engine, format!("{} 950", day(1))]);
        assert_eq!(report.unanswered, [unanswered("engine", Reason::Malformed)], "{bad}");
        assert_eq!((report.verdict, report.findings), (Verdict::Inconclusive, vec![]), "{bad}");
    }
}

#[test]
fn a_module_that_the_simulated_vehicle_lacks_is_unreachable() {
    let report = ask_simulated(&[format!("{T} 900"), format!("{} 950", day(1))]);
    assert_eq!(report.verdict, Verdict::Clean);
    assert_eq!(report.unanswered, [unanswered("body", Reason::Unreachable)]);
}

#[test]
fn records_at_the_edges_of_what_is_plausible_are_accepted() {
    let Window { earliest, latest } = WINDOW;
    let report = ask([sends_at(&[(earliest, 0)]), sends_at(&[(latest, i64::MAX)])]);
    assert_eq!((report.verdict, report.unanswered), (Verdict::Inconclusive, vec![]));
    let (lower, higher) = (reading("cluster", earliest, 0), reading("engine", latest, i64::MAX));
    assert_eq!(report.jump, Some(Jump { lower, higher }));
}

/// The proofs start from what the check on each reply lets through, so they'd all still hold if it
/// refused a good log. This tries every log of up to three records on the edges of that check.
#[test]
fn a_reply_is_malformed_exactly_when_a_record_is_implausible() {
    let Window { earliest, latest } = WINDOW;
    let record = |(timestamp, mileage)| Record { timestamp, mileage };
    let good = [(earliest, 0), (earliest, i64::MAX), (T, 900), (latest, 0), (latest, i64::MAX)]
        .map(record);
    let bad = [(earliest - 1, 900), (latest + 1, 900), (T, -1)].map(record);
    let mut logs = vec![vec![]];
    for size in 0..3 {
        for log in logs.clone().iter().filter(|log| log.len() == size) {
            logs.extend(good.iter().chain(&bad).map(|next| [&log[..], &[next.clone()]].concat()));
        }
    }
    assert_eq!(logs.len(), 1 + 8 + 64 + 512);

    for records in logs {
        let report = ask([sends_log(records.clone())]);
        let expected = if records.iter().any(|record| bad.contains(record)) {
            (vec![], vec![unanswered("cluster", Reason::Malformed)])
        } else {
            (vec![ModuleLog { module: "cluster".into(), records: records.clone() }], vec![])
        };
        assert_eq!((report.answered, report.unanswered), expected, "{records:?}");
    }
}
