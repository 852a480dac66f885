//! Tests replies that come close to a deadline, while another module's read holds the thread. Other
//! threads deliver them, at times that count from just before the call.
use std::future::{pending, poll_fn};
use std::sync::Mutex;
use std::task::{Poll, Waker};
use std::thread;
use std::time::{Duration, Instant};

use stet_odometer::*;

const T: i64 = 1_750_000_000;
const WINDOW: Window = Window { earliest: 1_577_836_800, latest: 1_800_000_000 };

/// What a read does once its reply has come. Times are in milliseconds.
#[derive(Clone, Copy, Debug)]
enum Conduct {
    Returns,
    Blocks(f64),
    BlocksAndHangs(f64),
    HangsAndBlocksWhenDropped(f64),
    Sends(usize),
}
use Conduct::*;

/// A module's deadline, when its reply comes, and what its read does then.
type Plan = (f64, f64, Conduct);

fn ms(count: f64) -> Duration {
    Duration::from_secs_f64(count / 1000.0)
}

#[derive(Default)]
struct Delivery {
    at: Option<Instant>,
    waker: Option<Waker>,
    read_ended: Option<Instant>,
}

/// Notes when a read ends, whether it returns or is dropped.
struct Read<'a>(&'a Vehicle<'a>, usize);

impl Drop for Read<'_> {
    fn drop(&mut self) {
        let Read(vehicle, index) = *self;
        vehicle.deliveries[index].lock().unwrap().read_ended = Some(Instant::now());
        if let HangsAndBlocksWhenDropped(time) = vehicle.plans[index].2 {
            thread::sleep(ms(time));
        }
    }
}

/// Each module is named for its position. The first is the cluster, which was wound back.
struct Vehicle<'a> {
    plans: &'a [Plan],
    deliveries: Vec<Mutex<Delivery>>,
    /// When a read was blocking, other than as it was dropped.
    blocks: Mutex<Vec<(Instant, Instant)>>,
}

impl Vehicle<'_> {
    fn deliver(&self, index: usize, at: Instant) {
        // A sleep alone isn't exact enough.
        thread::sleep(at.saturating_duration_since(Instant::now() + ms(0.5)));
        while Instant::now() < at {}

        let mut delivery = self.deliveries[index].lock().unwrap();
        if let Some(waker) = delivery.waker.take() {
            waker.wake();
        }
        delivery.at = Some(Instant::now());
    }

    fn block(&self, time: f64) {
        let start = Instant::now();
        thread::sleep(ms(time));
        self.blocks.lock().unwrap().push((start, Instant::now()));
    }
}

impl Bus for Vehicle<'_> {
    async fn read_log(&self, name: String, _: Window) -> Result<BusReadLog, stet::BoxError> {
        let index: usize = name.parse()?;
        let _read = Read(self, index);
        poll_fn(|context| {
            let mut delivery = self.deliveries[index].lock().unwrap();
            delivery.waker = Some(context.waker().clone());
            delivery.at.map_or(Poll::Pending, |_| Poll::Ready(()))
        })
        .await;

        let (timestamp, mileage) = if index == 0 { (T + 86_400, 70_000) } else { (T, 100_000) };
        let mut records = vec![Record { timestamp, mileage }];
        match self.plans[index].2 {
            Returns => {}
            Blocks(time) => self.block(time),
            BlocksAndHangs(time) => {
                self.block(time);
                pending().await
            }
            HangsAndBlocksWhenDropped(_) => pending().await,
            Sends(count) => records.resize(count, records[0].clone()),
        }
        Ok(BusReadLog::Records(records))
    }
}

/// Returns the report, if the cluster's reply came in time, or was waiting at the end of a block
/// that began before its read was dropped. A block of 2 ms or less doesn't count, since giving up
/// may take that long anyway. A busy machine may run any of it late, so this goes by when things
/// really happened.
fn inspect_if_cluster_counts(plans: &[Plan]) -> Option<Report> {
    let deliveries = plans.iter().map(|_| Mutex::default()).collect();
    let vehicle = &Vehicle { plans, deliveries, blocks: Mutex::default() };
    let module = |(index, plan): (usize, &Plan)| Module {
        name: index.to_string(),
        deadline: ms(plan.0).into(),
        saved: vec![],
    };
    let modules: Vec<_> = plans.iter().enumerate().map(module).collect();

    let start = Instant::now();
    let report = thread::scope(|scope| {
        for (index, plan) in plans.iter().enumerate() {
            scope.spawn(move || vehicle.deliver(index, start + ms(plan.1)));
        }
        stet::block_on(inspect(&modules, &WINDOW, DEFAULT_TOLERANCE, vehicle)).unwrap()
    });

    let cluster = vehicle.deliveries[0].lock().unwrap();
    let (came, ended) = (cluster.at.unwrap(), cluster.read_ended.unwrap());
    let blocks = vehicle.blocks.lock().unwrap();
    let was_held =
        blocks.iter().any(|&(from, until)| from < ended && came < until && until - from > ms(2.0));
    (came < start + ms(plans[0].0) || was_held).then_some(report)
}

/// Inspects the vehicle until the cluster's reply has counted this many times.
fn runs_that_count(times: usize, plans: &[Plan]) -> Vec<Report> {
    let reports: Vec<_> =
        (0..200).filter_map(|_| inspect_if_cluster_counts(plans)).take(times).collect();
    assert!(!reports.is_empty(), "{plans:?} never ran on time, so it wasn't tested");
    reports
}

#[test]
fn an_answer_is_used_though_the_thread_is_taken_just_before_its_deadline() {
    for (cluster_at, body) in [(99.9, Blocks(5.0)), (99.9, Sends(200_000)), (150.0, Blocks(100.0))]
    {
        let plans = [(100.0, cluster_at, Returns), (1000.0, 0.0, Returns), (1000.0, 99.6, body)];
        for report in runs_that_count(10, &plans) {
            assert_eq!(
                (report.verdict, report.unanswered),
                (Verdict::Rollback, vec![]),
                "{body:?}"
            );
        }
    }
}

/// Neither holds the thread for long enough to make a wait seem late.
#[test]
fn an_answer_is_used_though_a_short_block_is_followed_by_a_slow_drop() {
    let silent = (8.6, 0.0, HangsAndBlocksWhenDropped(1.3));
    let plans = [(10.0, 9.9, Returns), silent, (1000.0, 9.4, Blocks(1.3))];
    for report in runs_that_count(20, &plans) {
        assert_eq!(report.verdict, Verdict::Rollback);
    }
}

/// Draws vehicles in which up to three reads take the thread, in any way, around the cluster's
/// deadline of 10 ms.
#[test]
fn a_waiting_answer_is_used_whenever_the_thread_was_taken() {
    let mut seed = 1_u64;
    let mut below = |limit: u64| {
        seed = seed.wrapping_mul(6_364_136_223_846_793_005).wrapping_add(1);
        (seed >> 33) % limit
    };

    let mut counted = 0;
    for _ in 0..400 {
        let mut plans = vec![(10.0, [9.9, 9.9, 12.0, 16.0][below(4) as usize], Returns)];
        for _ in 0..=below(3) {
            let at = 8.0 + below(40) as f64 / 10.0;
            plans.push(match below(4) {
                0 => (1000.0, at, Blocks(3.0 + below(4) as f64)),
                1 => (20.0, at, BlocksAndHangs(3.0 + below(4) as f64)),
                2 => (at - 1.0, 0.0, HangsAndBlocksWhenDropped(below(40) as f64 / 10.0)),
                _ => (1000.0, at, Sends(25_000 << below(6))),
            });
        }
        if let Some(report) = inspect_if_cluster_counts(&plans) {
            assert!(report.answered.iter().any(|log| log.module == "0"), "{plans:?}");
            counted += 1;
        }
    }
    assert!(counted > 40, "only {counted} of 400 replies counted, so this tested little");
}
