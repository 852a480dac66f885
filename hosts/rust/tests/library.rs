//! Tests the library across the real binding, with real time. Only here can a module break the
//! check on its records, since a fake in Stet has to keep it.
use std::thread;
use std::time::Duration;

use inspector::{SimulatedModule, SimulatedVehicle};
use stet_odometer::*;

const WINDOW: Window = Window { earliest: 1000, latest: 2000 };

type Inspection = Result<Report, stet::Error<Problem>>;

fn module(name: &str, deadline_ms: i64) -> Module {
    Module { name: name.into(), deadline: stet::Micros(deadline_ms * 1000), saved: vec![] }
}

/// Each entry is a module's name, its delay in milliseconds and its reply.
fn vehicle(entries: &[(&str, u64, &str)]) -> SimulatedVehicle {
    let modules = entries.iter().map(|&(name, delay_ms, reply)| SimulatedModule {
        name: name.into(),
        delay: Duration::from_millis(delay_ms),
        reply: reply.into(),
    });
    SimulatedVehicle { modules: modules.collect() }
}

fn ask(modules: &[Module], bus: &impl Bus) -> Inspection {
    stet::block_on(inspect(modules, &WINDOW, DEFAULT_TOLERANCE, bus))
}

/// Asks every module, with a deadline that even a busy machine meets.
fn ask_all(vehicle: &SimulatedVehicle) -> Report {
    let modules: Vec<_> = vehicle.modules.iter().map(|it| module(&it.name, 60_000)).collect();
    ask(&modules, vehicle).unwrap()
}

fn unanswered(module: &str, reason: Reason) -> Unanswered {
    Unanswered { module: module.into(), reason }
}

fn reading(module: &str, timestamp: i64, mileage: i64) -> Reading {
    Reading { module: module.into(), record: Record { timestamp, mileage } }
}

#[test]
fn a_drop_of_more_than_a_kilometer_is_a_rollback() {
    let report = ask_all(&vehicle(&[("cluster", 0, "1500 889"), ("engine", 0, "1400 900")]));
    assert_eq!(report.verdict, Verdict::Rollback);
    let (earlier, later) = (reading("engine", 1400, 900), reading("cluster", 1500, 889));
    assert_eq!(report.findings, [Finding { earlier, later }]);

    let report = ask_all(&vehicle(&[("cluster", 0, "1500 890"), ("engine", 0, "1400 900")]));
    assert_eq!(report.verdict, Verdict::Clean);
}

#[test]
fn one_bad_record_makes_a_reply_malformed_and_accuses_nobody() {
    let extremes =
        [format!("{} 5", i64::MAX), format!("{} 5", i64::MIN), format!("1500 {}", i64::MIN)];
    let plain = ["1500 -1", "999 5", "2001 5", "1500", "?? ??"];
    for bad in plain.into_iter().chain(extremes.iter().map(String::as_str)) {
        // The good records would be a rollback if they were believed.
        let reply = format!("1600 5\n{bad}\n1700 6");
        let report = ask_all(&vehicle(&[
            ("cluster", 0, "1400 900"),
            ("body", 0, &reply),
            ("engine", 0, "1500 950"),
        ]));
        assert_eq!(report.unanswered, [unanswered("body", Reason::Malformed)], "{bad}");
        assert_eq!((report.verdict, report.findings), (Verdict::Inconclusive, vec![]), "{bad}");
    }
}

#[test]
fn records_at_the_edges_of_what_is_plausible_are_accepted() {
    let highest = format!("2000 {}", i64::MAX);
    let report = ask_all(&vehicle(&[("cluster", 0, "1000 0"), ("engine", 0, &highest)]));
    assert_eq!((report.verdict, report.unanswered), (Verdict::Inconclusive, vec![]));
    let (lower, higher) = (reading("cluster", 1000, 0), reading("engine", 2000, i64::MAX));
    assert_eq!(report.jump, Some(Jump { lower, higher }));
}

/// The proofs start from what the check on each reply lets through, so they'd all still hold if it
/// refused a good log. This tries every log of up to three records on the edges of that check.
#[test]
fn a_reply_is_malformed_exactly_when_a_record_is_implausible() {
    struct Sends<'a>(&'a [Record]);
    impl Bus for Sends<'_> {
        async fn read_log(&self, _: String, _: Window) -> Result<BusReadLog, stet::BoxError> {
            Ok(BusReadLog::Records(self.0.to_vec()))
        }
    }

    let record = |(timestamp, mileage)| Record { timestamp, mileage };
    let good = [(1000, 0), (1000, i64::MAX), (1500, 900), (2000, 0), (2000, i64::MAX)].map(record);
    let bad = [(999, 900), (2001, 900), (1500, -1)].map(record);
    let mut logs = vec![vec![]];
    for size in 0..3 {
        for log in logs.clone().iter().filter(|log| log.len() == size) {
            logs.extend(good.iter().chain(&bad).map(|next| [&log[..], &[next.clone()]].concat()));
        }
    }
    assert_eq!(logs.len(), 1 + 8 + 64 + 512);

    for records in logs {
        let report = ask(&[module("body", 60_000)], &Sends(&records)).unwrap();
        let expected = if records.iter().any(|record| bad.contains(record)) {
            (vec![], vec![unanswered("body", Reason::Malformed)])
        } else {
            (vec![ModuleLog { module: "body".into(), records: records.clone() }], vec![])
        };
        assert_eq!((report.answered, report.unanswered), expected, "{records:?}");
    }
}

#[test]
fn threads_can_inspect_at_the_same_time() {
    let honest = vehicle(&[("cluster", 20, "1500 950"), ("engine", 10, "1400 900")]);
    let wound_back = vehicle(&[("cluster", 10, "1500 100"), ("engine", 20, "1400 900")]);
    thread::scope(|scope| {
        for _ in 0..4 {
            scope.spawn(|| assert_eq!(ask_all(&honest).verdict, Verdict::Clean));
            scope.spawn(|| assert_eq!(ask_all(&wound_back).verdict, Verdict::Rollback));
        }
    });
}

#[test]
fn a_callers_mistakes_are_refused() {
    let bus = vehicle(&[]);
    let twice = ask(&[module("body", 50), module("body", 90)], &bus);
    assert!(
        matches!(twice, Err(stet::Error::Failed(Problem::DuplicateModule(name))) if name == "body")
    );

    let backward = Window { earliest: 2000, latest: 1999 };
    for result in [
        ask(&[module("body", 0)], &bus),
        ask(&[Module { deadline: stet::Micros(i64::MAX), ..module("body", 50) }], &bus),
        stet::block_on(inspect(&[], &backward, 10, &bus)),
        stet::block_on(inspect(&[], &WINDOW, -1, &bus)),
    ] {
        let Err(stet::Error::Call(error)) = result else { panic!("not refused: {result:?}") };
        assert_eq!(error.kind, stet::ErrorKind::InvalidArgument);
    }
}

#[test]
fn an_error_from_the_bus_ends_the_inspection() {
    struct Unplugged;
    impl Bus for Unplugged {
        async fn read_log(&self, _: String, _: Window) -> Result<BusReadLog, stet::BoxError> {
            Err("the adapter is unplugged".into())
        }
    }

    let result = ask(&[module("body", 60_000)], &Unplugged);
    let Err(stet::Error::Call(error)) = result else { panic!("not ended: {result:?}") };
    assert_eq!(error.cause.unwrap().to_string(), "the adapter is unplugged");
}
