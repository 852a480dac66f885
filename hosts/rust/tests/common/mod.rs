//! What the library's tests share: a fake vehicle, and short ways to write a report's parts.

// Each file of tests is a program of its own, and uses only some of this.
#![allow(dead_code)]

mod vehicle;

use stet_odometer::*;
pub use vehicle::*;

pub const WINDOW: Window = Window { earliest: 1_577_836_800, latest: 1_800_000_000 };

/// The timestamp of day 0.
pub const T: i64 = 1_750_000_000;

/// A day, and a mileage in tenths of a kilometer.
pub type Entry = (i64, i64);

pub fn day(n: i64) -> i64 {
    T + 86_400 * n
}

pub fn record((n, mileage): Entry) -> Record {
    Record { timestamp: day(n), mileage }
}

pub fn records(entries: &[Entry]) -> Vec<Record> {
    entries.iter().copied().map(record).collect()
}

pub fn reading(module: &str, timestamp: i64, mileage: i64) -> Reading {
    Reading { module: module.into(), record: Record { timestamp, mileage } }
}

pub fn cluster((n, mileage): Entry) -> Reading {
    reading("cluster", day(n), mileage)
}

pub fn engine((n, mileage): Entry) -> Reading {
    reading("engine", day(n), mileage)
}

pub type Outcome = (Verdict, Vec<Finding>, Option<Jump>);

pub fn outcome(report: Report) -> Outcome {
    (report.verdict, report.findings, report.jump)
}

pub fn losses(report: &Report) -> Vec<i64> {
    report.setbacks.iter().map(|setback| setback.loss).collect()
}

pub fn unanswered(module: &str, reason: Reason) -> Unanswered {
    Unanswered { module: module.into(), reason }
}

/// A setback of the module that has `later`, with no fall.
pub fn behind(by: i64, low_records: i64, loss: i64, earlier: Reading, later: Reading) -> Setback {
    let module = later.module.clone();
    let evidence = Finding { earlier, later };
    Setback { module, low_records, fell_after: None, behind_by: day(by), evidence, loss }
}

/// A setback of the module that has `later`, which fell between these days.
pub fn fell(days: [i64; 2], low: i64, loss: i64, earlier: Reading, later: Reading) -> Setback {
    Setback { fell_after: Some(day(days[0])), ..behind(days[1], low, loss, earlier, later) }
}
