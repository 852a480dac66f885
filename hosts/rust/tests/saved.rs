//! Tests the records that a caller saved from earlier inspections, across the real binding.
use std::sync::atomic::{AtomicUsize, Ordering};

use stet_odometer::*;

const T: i64 = 1_750_000_000;
const WINDOW: Window = Window { earliest: 1_577_836_800, latest: 1_800_000_000 };
const NAMES: [&str; 3] = ["cluster", "engine", "body"];

/// A day, and a mileage in tenths of a kilometer.
type Entry = (i64, i64);

struct Vehicle {
    /// A log for each module, in the order of `NAMES`.
    logs: Vec<Vec<Record>>,
    reads: AtomicUsize,
}

impl Bus for Vehicle {
    async fn read_log(&self, name: String, _: Window) -> Result<BusReadLog, stet::BoxError> {
        self.reads.fetch_add(1, Ordering::Relaxed);
        Ok(BusReadLog::Records(self.logs[NAMES.iter().position(|it| *it == name).unwrap()].clone()))
    }
}

impl Vehicle {
    fn new(logs: Vec<Vec<Record>>) -> Self {
        Vehicle { logs, reads: AtomicUsize::new(0) }
    }

    fn inspect(&self, modules: &[Module]) -> Result<Report, stet::Error<Problem>> {
        stet::block_on(inspect(modules, &WINDOW, 10, self))
    }
}

/// Lists a module for each list of saved records, in the order of `NAMES`.
fn with_saved(saved: impl IntoIterator<Item = Vec<Record>>) -> Vec<Module> {
    let deadline = stet::Micros(60_000_000);
    let module = |(name, saved): (&str, _)| Module { name: name.into(), deadline, saved };
    NAMES.into_iter().zip(saved).map(module).collect()
}

fn day(n: i64) -> i64 {
    T + 86_400 * n
}

fn record((n, mileage): Entry) -> Record {
    Record { timestamp: day(n), mileage }
}

#[test]
fn an_implausible_saved_record_is_refused_before_any_module_is_asked() {
    let vehicle = Vehicle::new(vec![vec![record((1, 100_000))]; 3]);
    let refusal = |modules: &[Module]| match vehicle.inspect(modules) {
        Err(stet::Error::Failed(problem)) => problem,
        other => panic!("not refused: {other:?}"),
    };
    let with_cluster_again = |modules: &[Module]| refusal(&[modules, &modules[..1]].concat());
    let duplicate = Problem::DuplicateModule("cluster".into());

    let zero_at = |timestamp| vec![Record { timestamp, mileage: 0 }];
    let mut modules =
        with_saved([zero_at(1_577_836_800), zero_at(1_577_836_799), vec![record((0, -1))]]);
    for at in [1, 2] {
        assert_eq!(refusal(&modules), Problem::ImplausibleSavedRecord(NAMES[at].into()));
        assert_eq!(with_cluster_again(&modules), duplicate);
        modules[at].saved.clear();
    }
    assert_eq!(with_cluster_again(&modules), duplicate);
    assert_eq!(vehicle.reads.load(Ordering::Relaxed), 0);

    assert_eq!(vehicle.inspect(&modules).unwrap().verdict, Verdict::Clean);
}

#[test]
fn a_bad_deadline_window_or_tolerance_is_refused_first() {
    let vehicle = Vehicle::new(vec![]);
    let modules = with_saved([vec![record((0, -1))]]);
    let backward = Window { earliest: 1, latest: 0 };
    for result in [
        vehicle.inspect(&[Module { deadline: stet::Micros(0), ..modules[0].clone() }]),
        stet::block_on(inspect(&modules, &backward, 10, &vehicle)),
        stet::block_on(inspect(&modules, &WINDOW, -1, &vehicle)),
    ] {
        let Err(stet::Error::Call(error)) = result else { panic!("not refused: {result:?}") };
        assert_eq!(error.kind, stet::ErrorKind::InvalidArgument);
    }
}
