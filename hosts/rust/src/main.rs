//! Inspects the simulated vehicle that a file describes, and prints the report.
//!
//! The file has a line `window EARLIEST LATEST`, and for each module a line
//! `module NAME DEADLINE_MS DELAY_MS`, followed by the lines of its reply. A record is a timestamp,
//! a space and a mileage, and any other line makes that reply malformed. Blank lines and those that
//! begin with `#` are skipped.
//!
//! A line `saved TIMESTAMP MILEAGE`, anywhere among a module's lines, gives it a record from an
//! earlier inspection, and is no part of its reply.
//!
//! Every line ends with a line feed or CR LF. Bytes that aren't UTF-8 make a reply malformed, are
//! skipped in a comment, and are an error in a `window`, `module` or `saved` line.
use std::error::Error;
use std::io::{self, BufWriter, Write};
use std::process::ExitCode;
use std::time::Duration;
use std::{env, fs, str};

use inspector::{SimulatedModule, SimulatedVehicle};
use stet_odometer::{
    inspect, stet, Module, Reading, Reason, Record, Report, Setback, Verdict, Window,
    DEFAULT_TOLERANCE,
};

type Result<T> = std::result::Result<T, Box<dyn Error>>;

fn main() -> ExitCode {
    ExitCode::from(match run() {
        Ok(Verdict::Clean) => 0,
        Ok(Verdict::Rollback) => 1,
        Ok(Verdict::Inconclusive) => 2,
        Err(error) => {
            eprintln!("inspector: {error}");
            3
        }
    })
}

fn run() -> Result<Verdict> {
    let args: Vec<_> = env::args_os().skip(1).collect();
    let [path] = &args[..] else { return Err("usage: inspector VEHICLE_FILE".into()) };
    let file = fs::read(path).map_err(|error| format!("can't read {path:?}: {error}"))?;
    let (window, modules, vehicle) = parse(&file)?;

    let report = stet::block_on(inspect(&modules, &window, DEFAULT_TOLERANCE, &vehicle))?;

    let mut out = BufWriter::new(io::stdout().lock());
    write_report(&mut out, &report)?;
    out.flush()?;
    Ok(report.verdict)
}

fn parse(file: &[u8]) -> Result<(Window, Vec<Module>, SimulatedVehicle)> {
    if file.last().is_some_and(|&byte| byte != b'\n') {
        return Err("the last line has no line feed, so the file may have been cut off".into());
    }

    let mut window = None;
    let mut modules = Vec::new();
    let mut simulated = Vec::new();
    for (index, bytes) in file.split_inclusive(|&byte| byte == b'\n').enumerate() {
        // A bad byte becomes U+FFFD, which no number has. So only a name has to be checked for one.
        let line = String::from_utf8_lossy(bytes);
        let bad_line = || format!("can't understand line {}", index + 1);
        match line.split_whitespace().collect::<Vec<_>>()[..] {
            [] => {}
            [first, ..] if first.starts_with('#') => {}
            ["window", earliest, latest] if window.is_none() => {
                let time = |word: &str| word.parse().map_err(|_| bad_line());
                window = Some(Window { earliest: time(earliest)?, latest: time(latest)? });
            }
            ["module", name, deadline, delay] if str::from_utf8(bytes).is_ok() => {
                let ms = |word: &str| word.parse::<u32>().map_err(|_| bad_line());
                let deadline = stet::Micros(i64::from(ms(deadline)?) * 1000);
                let delay = Duration::from_millis(ms(delay)?.into());
                modules.push(Module { name: name.into(), deadline, saved: Vec::new() });
                simulated.push(SimulatedModule { name: name.into(), delay, reply: String::new() });
            }
            ["saved", timestamp, mileage] => {
                let number = |word: &str| word.parse().map_err(|_| bad_line());
                let record = Record { timestamp: number(timestamp)?, mileage: number(mileage)? };
                modules.last_mut().ok_or_else(bad_line)?.saved.push(record);
            }
            ["window" | "module" | "saved", ..] => return Err(bad_line().into()),
            _ => simulated.last_mut().ok_or_else(bad_line)?.reply.push_str(&line),
        }
    }
    let window = window.ok_or("the file has no window line")?;
    Ok((window, modules, SimulatedVehicle { modules: simulated }))
}

fn write_report(out: &mut impl Write, report: &Report) -> io::Result<()> {
    let verdict = match report.verdict {
        Verdict::Clean => "clean",
        Verdict::Rollback => "rollback",
        Verdict::Inconclusive => "inconclusive",
    };
    writeln!(out, "verdict: {verdict}")?;
    for module in &report.erratic {
        writeln!(out, "erratic: {module}")?;
    }
    for setback in &report.setbacks {
        write_setback(out, setback)?;
    }
    if let Some(least) = report.least_mileage {
        writeln!(out, "least mileage: {}", distance(least))?;
    }
    for finding in &report.findings {
        writeln!(out, "suspect: {}, then {}", show(&finding.earlier), show(&finding.later))?;
    }
    if let Some(jump) = &report.jump {
        writeln!(out, "jump: {}, then {}", show(&jump.lower), show(&jump.higher))?;
    }
    for log in &report.answered {
        writeln!(out, "answered: {} (records: {})", log.module, log.records.len())?;
    }
    for silent in &report.unanswered {
        let reason = match silent.reason {
            Reason::TimedOut => "timed out",
            Reason::Malformed => "malformed reply",
            Reason::Unreachable => "unreachable",
        };
        writeln!(out, "no answer: {} ({reason})", silent.module)?;
    }
    Ok(())
}

fn write_setback(out: &mut impl Write, setback: &Setback) -> io::Result<()> {
    let Setback { module, low_records, fell_after, behind_by, evidence, loss } = setback;
    let when = match fell_after {
        Some(before) => format!("fell between {before} and {behind_by}"),
        None => format!("was behind by {behind_by}"),
    };
    let loss = distance(*loss);
    writeln!(
        out,
        "setback: {module} {when}, short by at least {loss} (low records: {low_records})"
    )?;
    writeln!(out, "evidence: {}, then {}", show(&evidence.earlier), show(&evidence.later))
}

fn show(Reading { module, record }: &Reading) -> String {
    format!("{module} {} at {}", distance(record.mileage), record.timestamp)
}

fn distance(tenths: i64) -> String {
    format!("{}.{} km", tenths / 10, tenths % 10)
}
