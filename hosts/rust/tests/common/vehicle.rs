//! A vehicle whose modules do what a test says. Times are in milliseconds.
use std::future::{pending, poll_fn, Future};
use std::pin::Pin;
use std::sync::{Arc, Mutex, MutexGuard};
use std::task::{Poll, Waker};
use std::thread;
use std::time::{Duration, Instant};

use stet_odometer::*;

use super::{records, Entry, WINDOW};

/// A deadline that even a busy machine meets.
pub const LONG: f64 = 60_000.0;

/// One that it meets for a module that answers at once.
pub const SHORT: f64 = 1000.0;

pub fn ms(count: f64) -> Duration {
    Duration::from_secs_f64(count / 1000.0)
}

/// When a module's reply comes.
#[derive(Clone, Copy, Debug)]
pub enum Delivery {
    AtOnce,
    /// The read is pending once, and asks to be polled again at once.
    OnNextPoll,
    /// Another thread delivers it, as an adapter's would, this long after the module is asked.
    AfterAsking(f64),
    /// The same, but counted from when the vehicle is made, just before the call.
    AfterStart(f64),
    Never,
}
use Delivery::*;

/// What a read does once its reply has come.
#[derive(Clone, Copy, Debug)]
pub enum Conduct {
    Returns,
    /// It returns an `Err` with this message.
    Fails(&'static str),
    /// It makes a log with this many copies of its first record.
    Repeats(usize),
    Blocks(f64),
    BlocksAndHangs(f64),
    HangsAndBlocksWhenDropped(f64),
}
use Conduct::*;

/// One module, and how the caller lists it.
#[derive(Clone, Debug)]
pub struct Fake {
    answer: BusReadLog,
    pub delivery: Delivery,
    conduct: Conduct,
    pub deadline: f64,
    saved: Vec<Record>,
}

pub fn answers(answer: BusReadLog) -> Fake {
    Fake { answer, delivery: AtOnce, conduct: Returns, deadline: LONG, saved: vec![] }
}

pub fn sends_log(log: Vec<Record>) -> Fake {
    answers(BusReadLog::Records(log))
}

pub fn sends(entries: &[Entry]) -> Fake {
    sends_log(records(entries))
}

/// Takes timestamps in place of days.
pub fn sends_at(entries: &[(i64, i64)]) -> Fake {
    sends_log(entries.iter().map(|&(timestamp, mileage)| Record { timestamp, mileage }).collect())
}

pub fn hangs(deadline: f64) -> Fake {
    sends(&[]).delivered(Never).deadline(deadline)
}

impl Fake {
    pub fn delivered(self, delivery: Delivery) -> Fake {
        Fake { delivery, ..self }
    }

    pub fn then(self, conduct: Conduct) -> Fake {
        Fake { conduct, ..self }
    }

    pub fn deadline(self, deadline: f64) -> Fake {
        Fake { deadline, ..self }
    }

    pub fn saved(self, saved: Vec<Record>) -> Fake {
        Fake { saved, ..self }
    }
}

/// Modules are named for their position, and any after these are "module 4" and so on.
pub const NAMES: [&str; 4] = ["cluster", "engine", "body", "airbag"];

pub type Inspection = Result<Report, stet::Error<Problem>>;

/// When things really happened to a read, since a busy machine may run any of them late.
#[derive(Clone, Copy, Default)]
pub struct Times {
    /// When another thread delivered its reply.
    pub came: Option<Instant>,
    /// When it began and stopped blocking, other than as it was dropped.
    pub blocked: Option<(Instant, Instant)>,
    /// When it returned or was dropped.
    pub ended: Option<Instant>,
}

/// Each module hands its answer over once, so an inspection fails if one is asked again.
pub struct Vehicle {
    pub modules: Vec<Module>,
    pub window: Window,
    pub start: Instant,
    reads: Vec<Read>,
}

impl Vehicle {
    pub fn new(fakes: impl IntoIterator<Item = Fake>) -> Vehicle {
        let (mut modules, mut reads) = (vec![], vec![]);
        for (at, fake) in fakes.into_iter().enumerate() {
            let Fake { answer, delivery, conduct, deadline, saved } = fake;
            let name = NAMES.get(at).map_or(format!("module {at}"), |name| name.to_string());
            modules.push(Module { saved, ..module(&name, deadline) });
            let state = State { answer: Some(answer), waker: None, times: Times::default() };
            reads.push(Read { delivery, conduct, state: Arc::new(Mutex::new(state)) });
        }

        let start = Instant::now();
        for read in &reads {
            if let AfterStart(time) = read.delivery {
                read.deliver_at(start + ms(time));
            }
        }
        Vehicle { modules, window: WINDOW, start, reads }
    }

    pub fn inspect(&self) -> Inspection {
        stet::block_on(self.inspection())
    }

    /// Returns the inspection's future, for a test to poll or drop.
    pub fn inspection(&self) -> Pin<Box<impl Future<Output = Inspection> + '_>> {
        Box::pin(inspect(&self.modules, &self.window, DEFAULT_TOLERANCE, self))
    }

    pub fn asked(&self) -> Vec<&str> {
        self.names_where(|state| state.answer.is_none())
    }

    /// The modules whose reads have begun, and have neither returned nor been dropped.
    pub fn under_way(&self) -> Vec<&str> {
        self.names_where(|state| state.answer.is_none() && state.times.ended.is_none())
    }

    fn names_where(&self, is_chosen: impl Fn(&State) -> bool) -> Vec<&str> {
        let chosen = self.modules.iter().zip(&self.reads).filter(|(_, it)| is_chosen(&it.state()));
        chosen.map(|(module, _)| module.name.as_str()).collect()
    }

    /// Each module's times, in the order they're listed.
    pub fn times(&self) -> Vec<Times> {
        self.reads.iter().map(|read| read.state().times).collect()
    }
}

impl Bus for Vehicle {
    async fn read_log(&self, name: String, window: Window) -> Result<BusReadLog, stet::BoxError> {
        assert_eq!(window, self.window);
        let read = &self.reads[self.modules.iter().position(|it| it.name == name).unwrap()];
        let answer = read.state().answer.take();
        let mut answer = answer.expect("a module was asked twice");
        let _under_way = UnderWay(read);

        read.wait_for_reply().await;
        match read.conduct {
            Returns => {}
            Fails(message) => return Err(message.into()),
            Repeats(count) => {
                let BusReadLog::Records(log) = &mut answer else { panic!("there's no log") };
                log.resize(count, log[0].clone());
            }
            Blocks(time) => read.block(time),
            BlocksAndHangs(time) => {
                read.block(time);
                pending().await
            }
            HangsAndBlocksWhenDropped(_) => pending().await,
        }
        Ok(answer)
    }
}

struct Read {
    delivery: Delivery,
    conduct: Conduct,
    state: Arc<Mutex<State>>,
}

struct State {
    /// It's gone once the module has been asked.
    answer: Option<BusReadLog>,
    waker: Option<Waker>,
    times: Times,
}

impl Read {
    fn state(&self) -> MutexGuard<'_, State> {
        self.state.lock().unwrap()
    }

    async fn wait_for_reply(&self) {
        match self.delivery {
            AtOnce => return,
            OnNextPoll => return wait_briefly().await,
            AfterAsking(time) => self.deliver_at(Instant::now() + ms(time)),
            AfterStart(_) | Never => {}
        }
        poll_fn(|context| {
            let mut state = self.state();
            state.waker = Some(context.waker().clone());
            state.times.came.map_or(Poll::Pending, |_| Poll::Ready(()))
        })
        .await
    }

    fn deliver_at(&self, at: Instant) {
        let state = Arc::clone(&self.state);
        thread::spawn(move || {
            // A sleep alone isn't exact enough.
            thread::sleep(at.saturating_duration_since(Instant::now() + ms(0.5)));
            while Instant::now() < at {}

            let mut state = state.lock().unwrap();
            if let Some(waker) = state.waker.take() {
                waker.wake();
            }
            state.times.came = Some(Instant::now());
        });
    }

    fn block(&self, time: f64) {
        let start = Instant::now();
        thread::sleep(ms(time));
        self.state().times.blocked = Some((start, Instant::now()));
    }
}

async fn wait_briefly() {
    let mut has_waited = false;
    poll_fn(|context| {
        if std::mem::replace(&mut has_waited, true) {
            return Poll::Ready(());
        }
        context.waker().wake_by_ref();
        Poll::Pending
    })
    .await
}

/// Notes when a read ends, whether it returns or is dropped.
struct UnderWay<'a>(&'a Read);

impl Drop for UnderWay<'_> {
    fn drop(&mut self) {
        self.0.state().times.ended = Some(Instant::now());
        if let HangsAndBlocksWhenDropped(time) = self.0.conduct {
            thread::sleep(ms(time));
        }
    }
}

pub fn module(name: &str, deadline: f64) -> Module {
    Module { name: name.into(), deadline: ms(deadline).into(), saved: vec![] }
}

pub fn inspect_with(modules: &[Module], bus: &impl Bus) -> Inspection {
    stet::block_on(inspect(modules, &WINDOW, DEFAULT_TOLERANCE, bus))
}

pub fn ask(fakes: impl IntoIterator<Item = Fake>) -> Report {
    Vehicle::new(fakes).inspect().unwrap()
}

/// Runs `future` until `is_far_enough`, which has to come before it ends.
pub fn run_until(future: &mut (impl Future + Unpin), is_far_enough: impl Fn() -> bool) {
    stet::block_on(poll_fn(|context| {
        assert!(Pin::new(&mut *future).poll(context).is_pending(), "it ended first");
        if is_far_enough() {
            Poll::Ready(())
        } else {
            Poll::Pending
        }
    }))
}
