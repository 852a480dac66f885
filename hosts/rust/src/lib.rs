//! A simulated vehicle. A real tool would implement `Bus` over its diagnostic adapter instead.
use std::future::poll_fn;
use std::sync::{Arc, Mutex};
use std::task::{Poll, Waker};
use std::thread;
use std::time::{Duration, Instant};

use stet_odometer::{stet, Bus, BusReadLog, Record, Window};

pub struct SimulatedModule {
    pub name: String,
    /// How long it takes to answer.
    pub delay: Duration,
    /// What it sends: a line for each record, with the timestamp and then the mileage.
    pub reply: String,
}

pub struct SimulatedVehicle {
    pub modules: Vec<SimulatedModule>,
}

impl Bus for SimulatedVehicle {
    async fn read_log(&self, name: String, _: Window) -> Result<BusReadLog, stet::BoxError> {
        let Some(module) = self.modules.iter().find(|module| module.name == name) else {
            return Ok(BusReadLog::Unreachable);
        };
        sleep(module.delay).await;
        let records: Option<Vec<Record>> = module.reply.lines().map(decode_record).collect();
        Ok(records.map_or(BusReadLog::Malformed, BusReadLog::Records))
    }
}

/// Only decodes. Whether the numbers make sense is for the library to check.
fn decode_record(line: &str) -> Option<Record> {
    let (timestamp, mileage) = line.trim().split_once(' ')?;
    Some(Record { timestamp: timestamp.parse().ok()?, mileage: mileage.trim().parse().ok()? })
}

/// Stands in for an async runtime's timer, so that this crate needs no other.
async fn sleep(delay: Duration) {
    let start = Instant::now();
    let waiting = Arc::new(Mutex::new(None::<Waker>));
    let to_wake = Arc::clone(&waiting);
    thread::spawn(move || {
        thread::sleep(delay);
        let waker = to_wake.lock().unwrap().take();
        if let Some(waker) = waker {
            waker.wake();
        }
    });
    poll_fn(|context| {
        // The waker is stored before the time is read, so that the wake can't fall in between.
        *waiting.lock().unwrap() = Some(context.waker().clone());
        if start.elapsed() >= delay {
            Poll::Ready(())
        } else {
            Poll::Pending
        }
    })
    .await
}
