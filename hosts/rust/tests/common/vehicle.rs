//! A vehicle whose modules do what a test says. Times are in milliseconds.
use std::future::pending;
use std::sync::Mutex;
use std::time::Duration;

use stet_odometer::*;

use super::{records, Entry, WINDOW};

/// A deadline that even a busy machine meets.
pub const LONG: f64 = 60_000.0;

pub fn ms(count: f64) -> Duration {
    Duration::from_secs_f64(count / 1000.0)
}

/// When a module's reply comes.
#[derive(Clone, Copy, Debug)]
pub enum Delivery {
    AtOnce,
    Never,
}
use Delivery::*;

/// One module, and how the caller lists it.
#[derive(Clone, Debug)]
pub struct Fake {
    answer: BusReadLog,
    delivery: Delivery,
    deadline: f64,
    saved: Vec<Record>,
}

pub fn answers(answer: BusReadLog) -> Fake {
    Fake { answer, delivery: AtOnce, deadline: LONG, saved: vec![] }
}

pub fn sends_log(log: Vec<Record>) -> Fake {
    answers(BusReadLog::Records(log))
}

pub fn sends(entries: &[Entry]) -> Fake {
    sends_log(records(entries))
}

/// Takes timestamps in place of days.
pub fn sends_at(entries: &[(i64, i64)]) -> Fake {
    sends_log(entries.iter().map(|&(timestamp, mileage)| Record { timestamp, mileage }).collect())
}

pub fn hangs(deadline: f64) -> Fake {
    sends(&[]).delivered(Never).deadline(deadline)
}

impl Fake {
    pub fn delivered(self, delivery: Delivery) -> Fake {
        Fake { delivery, ..self }
    }

    pub fn deadline(self, deadline: f64) -> Fake {
        Fake { deadline, ..self }
    }

    pub fn saved(self, saved: Vec<Record>) -> Fake {
        Fake { saved, ..self }
    }
}

/// Modules are named for their position, and any after these are "module 4" and so on.
pub const NAMES: [&str; 4] = ["cluster", "engine", "body", "airbag"];

pub type Inspection = Result<Report, stet::Error<Problem>>;

/// Each module hands its answer over once, so an inspection fails if one is asked again.
pub struct Vehicle {
    pub modules: Vec<Module>,
    reads: Vec<Read>,
}

struct Read {
    delivery: Delivery,
    /// It's gone once the module has been asked.
    answer: Mutex<Option<BusReadLog>>,
}

impl Vehicle {
    pub fn new(fakes: impl IntoIterator<Item = Fake>) -> Vehicle {
        let (mut modules, mut reads) = (vec![], vec![]);
        for (at, Fake { answer, delivery, deadline, saved }) in fakes.into_iter().enumerate() {
            let name = NAMES.get(at).map_or(format!("module {at}"), |name| name.to_string());
            modules.push(Module { name, deadline: ms(deadline).into(), saved });
            reads.push(Read { delivery, answer: Mutex::new(Some(answer)) });
        }
        Vehicle { modules, reads }
    }

    pub fn inspect(&self) -> Inspection {
        inspect_with(&self.modules, self)
    }

    /// The modules that have been asked, in the order they're listed.
    pub fn asked(&self) -> Vec<&str> {
        let all = self.modules.iter().zip(&self.reads);
        let asked = all.filter(|(_, read)| read.answer.lock().unwrap().is_none());
        asked.map(|(module, _)| module.name.as_str()).collect()
    }
}

impl Bus for Vehicle {
    async fn read_log(&self, name: String, _: Window) -> Result<BusReadLog, stet::BoxError> {
        let read = &self.reads[self.modules.iter().position(|it| it.name == name).unwrap()];
        let answer = read.answer.lock().unwrap().take().expect("a module was asked twice");
        match read.delivery {
            AtOnce => Ok(answer),
            Never => pending().await,
        }
    }
}

pub fn inspect_with(modules: &[Module], bus: &impl Bus) -> Inspection {
    stet::block_on(inspect(modules, &WINDOW, DEFAULT_TOLERANCE, bus))
}

pub fn ask(fakes: impl IntoIterator<Item = Fake>) -> Report {
    Vehicle::new(fakes).inspect().unwrap()
}
