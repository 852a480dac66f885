//! Tests what happens to each `read_log` future: when it's made, and when it's dropped. Stet's
//! simulated time can't show that, and a fake in Stet can't block.
mod common;

use std::future::{pending, poll_fn};
use std::sync::Mutex;
use std::task::Poll;
use std::time::{Duration, Instant};

use common::run_until;
use stet_odometer::*;

const WINDOW: Window = Window { earliest: 1000, latest: 2000 };
/// Deadlines in milliseconds. Even a busy machine meets `SHORT` for a module that answers at once.
const SHORT: i64 = 1_000;
const LONG: i64 = 60_000;

/// Each module does what its name says.
#[derive(Default)]
struct WatchedBus {
    asked: Mutex<Vec<String>>,
    under_way: Mutex<Vec<String>>,
}

/// Lists a read as under way until its future ends or is dropped.
struct Read<'a>(&'a WatchedBus, &'a str);

impl Drop for Read<'_> {
    fn drop(&mut self) {
        self.0.under_way.lock().unwrap().retain(|name| name != self.1);
    }
}

impl Bus for WatchedBus {
    async fn read_log(&self, name: String, window: Window) -> Result<BusReadLog, stet::BoxError> {
        assert_eq!(window, WINDOW);
        self.asked.lock().unwrap().push(name.clone());
        self.under_way.lock().unwrap().push(name.clone());
        let _read = Read(self, &name);

        let log = |timestamp, mileage| BusReadLog::Records(vec![Record { timestamp, mileage }]);
        if name.starts_with("waits") {
            wait_briefly().await;
        }
        Ok(match name.as_str() {
            "answers" | "waits and answers" => log(1400, 900),
            "hangs" | "hangs too" => pending().await,
            "sends nonsense" => log(1500, -1),
            "says malformed" => BusReadLog::Malformed,
            "says unreachable" => BusReadLog::Unreachable,
            "says timed out" => BusReadLog::TimedOut,
            "says canceled" => BusReadLog::Canceled,
            "waits and fails" => return Err("the adapter is unplugged".into()),
            _ => panic!("no module is named {name}"),
        })
    }
}

impl WatchedBus {
    fn asked(&self) -> Vec<String> {
        sorted(&self.asked)
    }

    fn under_way(&self) -> Vec<String> {
        sorted(&self.under_way)
    }

    async fn inspect(&self, entries: &[(&str, i64)]) -> Result<Report, stet::Error<Problem>> {
        let modules: Vec<_> = entries
            .iter()
            .map(|&(name, ms)| Module {
                name: name.into(),
                deadline: stet::Micros(ms * 1000),
                saved: vec![],
            })
            .collect();
        inspect(&modules, &WINDOW, DEFAULT_TOLERANCE, self).await
    }
}

fn sorted(names: &Mutex<Vec<String>>) -> Vec<String> {
    let mut names = names.lock().unwrap().clone();
    names.sort();
    names
}

/// Is pending once, and asks to be polled again at once.
async fn wait_briefly() {
    let mut has_waited = false;
    poll_fn(|context| {
        if std::mem::replace(&mut has_waited, true) {
            return Poll::Ready(());
        }
        context.waker().wake_by_ref();
        Poll::Pending
    })
    .await
}

fn reasons(report: &Report) -> Vec<(&str, Reason)> {
    report.unanswered.iter().map(|silent| (silent.module.as_str(), silent.reason)).collect()
}

#[test]
fn each_module_is_asked_once_and_listed_with_its_reason() {
    let bus = WatchedBus::default();
    let modules = [
        ("answers", LONG),
        ("hangs", SHORT),
        ("says canceled", LONG),
        ("says malformed", LONG),
        ("says timed out", LONG),
        ("says unreachable", LONG),
        ("sends nonsense", LONG),
        ("waits and answers", LONG),
    ];
    let report = stet::block_on(bus.inspect(&modules)).unwrap();
    assert_eq!(bus.asked(), modules.map(|(name, _)| name));
    assert_eq!(report.verdict, Verdict::Inconclusive);
    assert_eq!(
        reasons(&report),
        [
            ("hangs", Reason::TimedOut),
            ("says canceled", Reason::TimedOut),
            ("says malformed", Reason::Malformed),
            ("says timed out", Reason::TimedOut),
            ("says unreachable", Reason::Unreachable),
            ("sends nonsense", Reason::Malformed),
        ]
    );
}

#[test]
fn only_a_malformed_reply_costs_two_good_modules_the_clean_verdict() {
    for (third, verdict) in [
        ("hangs", Verdict::Clean),
        ("says canceled", Verdict::Clean),
        ("says timed out", Verdict::Clean),
        ("says unreachable", Verdict::Clean),
        ("says malformed", Verdict::Inconclusive),
        ("sends nonsense", Verdict::Inconclusive),
    ] {
        let modules = [("answers", LONG), (third, SHORT), ("waits and answers", LONG)];
        let report = stet::block_on(WatchedBus::default().inspect(&modules)).unwrap();
        assert_eq!(report.verdict, verdict, "{third}");
    }
}

#[test]
fn dropping_an_inspection_part_way_drops_its_reads_and_leaves_the_library_usable() {
    let bus = WatchedBus::default();
    let modules = [("hangs", LONG), ("hangs too", LONG), ("waits and answers", LONG)];
    let mut inspection = Box::pin(bus.inspect(&modules));
    run_until(&mut inspection, || {
        bus.asked().len() == 3 && bus.under_way() == ["hangs", "hangs too"]
    });

    let start = Instant::now();
    drop(inspection);
    assert!(start.elapsed() < Duration::from_secs(30), "it waited for the deadlines");
    assert_eq!(bus.under_way(), [""; 0]);
    assert_eq!(bus.asked(), modules.map(|(name, _)| name));

    // The log that the dropped call had got would make this one clean.
    let report = stet::block_on(bus.inspect(&[("answers", LONG)])).unwrap();
    assert_eq!((report.verdict, report.answered.len()), (Verdict::Inconclusive, 1));
}

#[test]
fn dropping_one_inspection_leaves_another_on_the_same_thread_alone() {
    let (dropped_bus, kept_bus) = (WatchedBus::default(), WatchedBus::default());
    let mut dropped = Box::pin(dropped_bus.inspect(&[("hangs", LONG)]));
    let mut kept = Box::pin(kept_bus.inspect(&[("answers", LONG), ("hangs", 3 * SHORT)]));
    run_until(&mut dropped, || dropped_bus.under_way() == ["hangs"]);
    run_until(&mut kept, || kept_bus.under_way() == ["hangs"]);

    drop(dropped);
    assert_eq!(dropped_bus.under_way(), [""; 0]);
    assert_eq!(kept_bus.under_way(), ["hangs"]);
    let report = stet::block_on(kept).unwrap();
    assert_eq!((report.answered.len(), reasons(&report)), (1, vec![("hangs", Reason::TimedOut)]));
}

#[test]
fn an_error_from_the_bus_drops_the_other_reads() {
    let bus = WatchedBus::default();
    let start = Instant::now();
    let result = stet::block_on(bus.inspect(&[("hangs", LONG), ("waits and fails", LONG)]));
    let Err(stet::Error::Call(error)) = result else { panic!("not ended: {result:?}") };
    assert_eq!(error.cause.unwrap().to_string(), "the adapter is unplugged");
    assert!(start.elapsed() < Duration::from_secs(30), "it waited for the deadlines");
    assert_eq!(bus.under_way(), [""; 0]);
}
