//! Tests that an answer that's ready in time is in the report, whatever the other modules do to the
//! thread that the inspection runs on. It tries every vehicle of three modules.
use std::future::{pending, poll_fn};
use std::sync::{Arc, Mutex};
use std::task::{Poll, Waker};
use std::thread;
use std::time::{Duration, Instant};

use stet_odometer::*;

const WINDOW: Window = Window { earliest: 1000, latest: 2000 };
const DEADLINE: Duration = Duration::from_millis(100);
const HOLD: Duration = Duration::from_millis(120);

#[derive(Clone, Copy, Debug)]
enum Conduct {
    Answers,
    Garbles,
    Hangs,
    BlocksWhenAsked,
    BlocksAfterAWait,
    SendsALongLog,
}
use Conduct::*;

/// A reply that another thread delivers, as an adapter's would.
#[derive(Default)]
struct Delivery {
    at: Option<Instant>,
    waker: Option<Waker>,
}

struct Vehicle {
    conducts: [Conduct; 3],
    deliveries: [Arc<Mutex<Delivery>>; 3],
}

impl Vehicle {
    async fn wait_for_delivery(&self, index: usize, delay_ms: u64) {
        let delivery = Arc::clone(&self.deliveries[index]);
        thread::spawn(move || {
            thread::sleep(Duration::from_millis(delay_ms));
            let mut delivery = delivery.lock().unwrap();
            if let Some(waker) = delivery.waker.take() {
                waker.wake();
            }
            delivery.at = Some(Instant::now());
        });
        poll_fn(|context| {
            let mut delivery = self.deliveries[index].lock().unwrap();
            delivery.waker = Some(context.waker().clone());
            delivery.at.map_or(Poll::Pending, |_| Poll::Ready(()))
        })
        .await
    }
}

impl Bus for Vehicle {
    async fn read_log(&self, name: String, _: Window) -> Result<BusReadLog, stet::BoxError> {
        let index: usize = name.parse()?;
        let conduct = self.conducts[index];
        match conduct {
            // These come once the others have taken hold of the thread.
            Answers | Garbles => self.wait_for_delivery(index, 15).await,
            Hangs => pending().await,
            BlocksWhenAsked => thread::sleep(HOLD),
            BlocksAfterAWait => {
                self.wait_for_delivery(index, 5).await;
                thread::sleep(HOLD);
            }
            SendsALongLog => self.wait_for_delivery(index, 5).await,
        }
        let record = Record { timestamp: 1500, mileage: 900 };
        Ok(match conduct {
            Garbles => BusReadLog::Malformed,
            SendsALongLog => BusReadLog::Records(vec![record; 200_000]),
            _ => BusReadLog::Records(vec![record]),
        })
    }
}

/// Returns how many of the vehicle's answers were delivered in time.
fn check(conducts: [Conduct; 3]) -> usize {
    let vehicle = Vehicle { conducts, deliveries: Default::default() };
    let modules =
        [0, 1, 2].map(|i| Module { name: i.to_string(), deadline: DEADLINE.into(), saved: vec![] });
    let start = Instant::now();
    let report = stet::block_on(inspect(&modules, &WINDOW, DEFAULT_TOLERANCE, &vehicle)).unwrap();

    let mut in_time = 0;
    for (index, conduct) in conducts.into_iter().enumerate() {
        let silent = report.unanswered.iter().find(|it| it.module == modules[index].name);
        let expected = match conduct {
            Hangs => Some(Reason::TimedOut),
            Garbles => Some(Reason::Malformed),
            _ => None,
        };
        // A busy machine may deliver late, so this goes by when the reply really came.
        let delivered = vehicle.deliveries[index].lock().unwrap().at;
        let is_in_time = delivered.is_some_and(|at| at < start + DEADLINE * 9 / 10);
        if is_in_time || matches!(conduct, Hangs | BlocksWhenAsked) {
            assert_eq!(silent.map(|it| it.reason), expected, "module {index} of {conducts:?}");
        }
        in_time += usize::from(is_in_time);
    }
    in_time
}

#[test]
fn no_module_costs_another_an_answer_that_was_ready_in_time() {
    let all = [Answers, Garbles, Hangs, BlocksWhenAsked, BlocksAfterAWait, SendsALongLog];
    let mut in_time = 0;
    for a in all {
        for b in all {
            in_time += thread::scope(|scope| {
                let checks = all.map(|c| scope.spawn(move || check([a, b, c])));
                checks.map(|check| check.join().unwrap()).iter().sum::<usize>()
            });
        }
    }
    assert!(in_time > 100, "only {in_time} of 432 replies came in time, so this tested little");
}
