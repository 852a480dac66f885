//! Tests that a vehicle isn't called clean on doubtful evidence, across the real binding.
use std::future::pending;

use stet_odometer::*;

const T: i64 = 1_750_000_000;
const WINDOW: Window = Window { earliest: 1_577_836_800, latest: 1_800_000_000 };
const NAMES: [&str; 3] = ["cluster", "engine", "body"];

/// What a module answers. With `None` it hangs.
type Answer = Option<BusReadLog>;

/// Has an answer for each module, in the order of `NAMES`.
struct Vehicle<'a>(&'a [Answer]);

impl Bus for Vehicle<'_> {
    async fn read_log(&self, name: String, _: Window) -> Result<BusReadLog, stet::BoxError> {
        match &self.0[NAMES.iter().position(|it| *it == name).unwrap()] {
            Some(answer) => Ok(answer.clone()),
            None => pending().await,
        }
    }
}

fn sends(entries: &[(i64, i64)]) -> Answer {
    let records = entries.iter().map(|&(timestamp, mileage)| Record { timestamp, mileage });
    Some(BusReadLog::Records(records.collect()))
}

fn ask(window: &Window, answers: &[Answer]) -> Report {
    let modules = NAMES.iter().zip(answers).map(|(&name, answer)| Module {
        name: name.into(),
        deadline: stet::Micros(if answer.is_some() { 60_000_000 } else { 50_000 }),
    });
    stet::block_on(inspect(&modules.collect::<Vec<_>>(), window, 10, &Vehicle(answers))).unwrap()
}

fn reading(module: &str, timestamp: i64, mileage: i64) -> Reading {
    Reading { module: module.into(), record: Record { timestamp, mileage } }
}

/// A log that was wound back, and has one record dated 1970.
fn spoiled_log() -> Answer {
    sends(&[(T, 1_180_450), (T + 86_400, 905_127), (0, 5)])
}

#[test]
fn a_malformed_reply_rules_out_clean_and_silence_does_not() {
    for (cluster, reason, verdict) in [
        (spoiled_log(), Reason::Malformed, Verdict::Inconclusive),
        (Some(BusReadLog::Malformed), Reason::Malformed, Verdict::Inconclusive),
        (None, Reason::TimedOut, Verdict::Clean),
        (Some(BusReadLog::Unreachable), Reason::Unreachable, Verdict::Clean),
    ] {
        let (engine, body) = (sends(&[(T, 1_180_450)]), sends(&[(T + 3600, 1_180_900)]));
        let report = ask(&WINDOW, &[cluster, engine, body]);
        assert_eq!(report.unanswered, [Unanswered { module: "cluster".into(), reason }]);
        assert_eq!((report.verdict, report.findings), (verdict, vec![]));
    }
}

#[test]
fn a_malformed_reply_hides_no_finding_of_the_others() {
    let (engine, body) = (sends(&[(T, 1_180_450)]), sends(&[(T + 3600, 900_000)]));
    let report = ask(&WINDOW, &[spoiled_log(), engine, body]);
    let cluster = Unanswered { module: "cluster".into(), reason: Reason::Malformed };
    assert_eq!((report.verdict, report.unanswered), (Verdict::Rollback, vec![cluster]));
    let (earlier, later) = (reading("engine", T, 1_180_450), reading("body", T + 3600, 900_000));
    assert_eq!(report.findings, [Finding { earlier, later }]);
}
