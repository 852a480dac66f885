//! Tests replies that come close to a deadline, while another module's read holds the thread. Other
//! threads deliver them, at times that count from just before the call.
use std::future::poll_fn;
use std::sync::Mutex;
use std::task::{Poll, Waker};
use std::thread;
use std::time::{Duration, Instant};

use stet_odometer::*;

const T: i64 = 1_750_000_000;
const WINDOW: Window = Window { earliest: 1_577_836_800, latest: 1_800_000_000 };

/// What a read does once its reply has come. Times are in milliseconds.
#[derive(Clone, Copy, Debug)]
enum Conduct {
    Returns,
    Blocks(f64),
    SendsALongLog,
}
use Conduct::*;

/// A module's deadline, when its reply comes, and what its read does then.
type Plan = (f64, f64, Conduct);

fn ms(count: f64) -> Duration {
    Duration::from_secs_f64(count / 1000.0)
}

#[derive(Default)]
struct Delivery {
    at: Option<Instant>,
    waker: Option<Waker>,
}

/// Each module is named for its position. The first is the cluster, which was wound back.
struct Vehicle<'a> {
    plans: &'a [Plan],
    deliveries: Vec<Mutex<Delivery>>,
    /// When a read was blocking.
    blocks: Mutex<Vec<(Instant, Instant)>>,
}

impl Vehicle<'_> {
    fn deliver(&self, index: usize, at: Instant) {
        // A sleep alone isn't exact enough.
        thread::sleep(at.saturating_duration_since(Instant::now() + ms(0.5)));
        while Instant::now() < at {}

        let mut delivery = self.deliveries[index].lock().unwrap();
        if let Some(waker) = delivery.waker.take() {
            waker.wake();
        }
        delivery.at = Some(Instant::now());
    }

    fn block(&self, time: f64) {
        let start = Instant::now();
        thread::sleep(ms(time));
        self.blocks.lock().unwrap().push((start, Instant::now()));
    }
}

impl Bus for Vehicle<'_> {
    async fn read_log(&self, name: String, _: Window) -> Result<BusReadLog, stet::BoxError> {
        let index: usize = name.parse()?;
        poll_fn(|context| {
            let mut delivery = self.deliveries[index].lock().unwrap();
            delivery.waker = Some(context.waker().clone());
            delivery.at.map_or(Poll::Pending, |_| Poll::Ready(()))
        })
        .await;

        let (timestamp, mileage) = if index == 0 { (T + 86_400, 70_000) } else { (T, 100_000) };
        let mut records = vec![Record { timestamp, mileage }];
        match self.plans[index].2 {
            Returns => {}
            Blocks(time) => self.block(time),
            SendsALongLog => records.resize(200_000, records[0].clone()),
        }
        Ok(BusReadLog::Records(records))
    }
}

/// Returns the report, if the cluster's reply came in time or during a block that began in time. A
/// busy machine may run any of it late, so this goes by when things really happened.
fn inspect_if_cluster_counts(plans: &[Plan]) -> Option<Report> {
    let deliveries = plans.iter().map(|_| Mutex::default()).collect();
    let vehicle = &Vehicle { plans, deliveries, blocks: Mutex::default() };
    let module = |(index, plan): (usize, &Plan)| Module {
        name: index.to_string(),
        deadline: ms(plan.0).into(),
        saved: vec![],
    };
    let modules: Vec<_> = plans.iter().enumerate().map(module).collect();

    let start = Instant::now();
    let report = thread::scope(|scope| {
        for (index, plan) in plans.iter().enumerate() {
            scope.spawn(move || vehicle.deliver(index, start + ms(plan.1)));
        }
        stet::block_on(inspect(&modules, &WINDOW, DEFAULT_TOLERANCE, vehicle)).unwrap()
    });

    let came = vehicle.deliveries[0].lock().unwrap().at.unwrap();
    let deadline = start + ms(plans[0].0);
    let blocks = vehicle.blocks.lock().unwrap();
    let was_held = blocks.iter().any(|&(from, until)| from < deadline && came < until);
    (came < deadline || was_held).then_some(report)
}

/// Inspects the vehicle until the cluster's reply has counted `times` times.
fn check_rollback(times: usize, plans: &[Plan]) {
    let reports = (0..100).filter_map(|_| inspect_if_cluster_counts(plans)).take(times);
    let checked = reports.map(|report| {
        assert_eq!((report.verdict, report.unanswered), (Verdict::Rollback, vec![]), "{plans:?}");
    });
    assert!(checked.count() > 0, "{plans:?} never ran on time, so it wasn't tested");
}

#[test]
fn an_answer_is_used_though_the_thread_is_taken_just_before_its_deadline() {
    for (cluster_at, body) in [(99.9, Blocks(5.0)), (99.9, SendsALongLog), (150.0, Blocks(100.0))] {
        let plans = [(100.0, cluster_at, Returns), (1000.0, 0.0, Returns), (1000.0, 99.6, body)];
        check_rollback(10, &plans);
    }
}
