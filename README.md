# Odometer rollback detector
This library tells a used-vehicle inspector or a fleet auditor whether an odometer was wound back. Several modules in a vehicle, such as the instrument cluster and the engine controller, each keep a log of mileage with timestamps. The library asks them all at once, each with its own deadline, and looks for a later record that shows less distance than an earlier one. It can also compare them with records that you saved at earlier inspections. It never accuses a module that doesn't answer.

It's written in Stet, for a diagnostic tool in Rust to call. A small command, `inspector`, comes with it and inspects a simulated vehicle.

## Run an inspection
You need `stet` and `cargo`. In this folder, build the library and then inspect a vehicle that was wound back:

    stet release odometer.stet --lib rust -o dist/rust
    cargo run --quiet --manifest-path hosts/rust/Cargo.toml -- hosts/rust/vehicles/wound-back.txt

The second command prints this report:

    verdict: rollback
    setback: cluster fell between 1704067200 and 1751328000, short by at least 52674.9 km (low records: 1)
    evidence: engine 143187.6 km at 1735689600, then cluster 90512.7 km at 1751328000
    least mileage: 143187.6 km
    suspect: cluster 118045.0 km at 1704067200, then cluster 90512.7 km at 1751328000
    suspect: engine 143187.6 km at 1735689600, then cluster 90512.7 km at 1751328000
    answered: cluster (records: 3)
    answered: engine (records: 2)
    no answer: body (timed out)

It exits with 0 for clean, 1 for rollback, 2 for inconclusive and 3 for an error. To see a clean report, give it hosts/rust/vehicles/honest.txt.

### Describe a vehicle of your own
The command's one argument is a file like this. Mileage is always in tenths of a kilometer, and timestamps are in seconds since 1970.

    window 1577836800 1800000000
    module cluster 5000 0
    1750000000 69000
    module engine 5000 0
    1750864000 70000
    saved 1750000000 100000

- The one `window` line, which may be anywhere, gives the earliest and the latest timestamp that a record could really have.
- A `module` line gives a module's name, its deadline and how long it takes to answer, both in milliseconds. The lines below it are its reply, and each is a record: a timestamp and then a mileage.
- A `saved` line among a module's lines gives it a record from an earlier inspection.
- Blank lines and those that begin with `#` are skipped.
- Any other line makes its module's reply malformed. **So a line with a mistyped keyword is part of the reply above it,** and isn't an error. With `Saved` in place of `saved`, this vehicle is inconclusive and not a rollback.
- Bytes that aren't UTF-8 make just their own module's reply malformed. They're skipped in a comment, and are an error after the keyword of a `window`, `module` or `saved` line.
- A file whose last line has no line feed may have been cut off, so it's refused with no report. **A cut at the end of a line can't be seen,** and what's left is inspected as if it were the whole file.

### Call it from Rust
Add `stet_odometer = { path = "dist/rust" }` to your dependencies, and implement `Bus` over your adapter. `inspect` is async, and runs on any executor.

```rust
use stet_odometer::*;

struct Adapter;

impl Bus for Adapter {
    async fn read_log(&self, module: String, _: Window) -> Result<BusReadLog, stet::BoxError> {
        let log = |timestamp, mileage| BusReadLog::Records(vec![Record { timestamp, mileage }]);
        Ok(match module.as_str() {
            "engine" => log(1_735_689_600, 1_431_876),
            "cluster" => log(1_751_328_000, 905_127),
            _ => BusReadLog::Unreachable,
        })
    }
}

fn main() -> Result<(), Box<dyn std::error::Error>> {
    let modules = ["cluster", "engine", "body"]
        .map(|name| Module { name: name.into(), deadline: stet::Micros(500_000), saved: vec![] });
    // From the day the vehicle was built until now, with some room for a clock that runs fast.
    let now = std::time::UNIX_EPOCH.elapsed()?.as_secs() as i64;
    let plausible = Window { earliest: 1_577_836_800, latest: now + 86_400 };

    let report = stet::block_on(inspect(&modules, &plausible, DEFAULT_TOLERANCE, &Adapter))?;
    println!("{:?}", report.verdict); // Rollback
    Ok(())
}
```

- Return `Malformed` for a reply that you can't decode, and `Unreachable` for a module that you can't reach. An `Err` ends the whole inspection with no report.
- Don't block in `read_log`. A deadline works by dropping its future, so blocking holds up every module and every deadline. An answer that's waiting afterward is used, even if it came late, but a read that had more to do may time out.
- Giving up on a silent module takes up to 2 ms longer than its deadline, besides the timer's own rounding to a millisecond, and an answer that comes meanwhile is used. That *last wait* is repeated if it took more than 2 ms because the thread was held, whether by a `Bus`, your other work or hundreds of modules timing out together. It's made at most eight times, so an answer that's both late and behind more holds than that is lost.
- Dropping the inspection's future cancels it, and drops the reads that are under way.
- A module that's listed twice, a deadline that isn't positive, a window that ends before it begins and a negative tolerance are refused. Any of those comes before an implausible saved record.

### Choose a tolerance
The *tolerance* is how far two records may disagree before that counts against the vehicle. The command always uses the default, and a Rust caller can pass another.

**The tolerance has to cover rounding.** To work it out, add the most that any one module can read too high to the most that any can read too low:

| A module that keeps | Can read high by | Can read low by |
|-|-|-|
| Tenths of a kilometer, rounded down | 0 | 0.1 km |
| Whole kilometers, rounded down | 0 | 1.0 km |
| The nearest kilometer | 0.5 km | 0.5 km |
| Whole miles, rounded down, and again when converted to tenths | 0 | 1.7 km |

So a cluster that keeps whole miles and an engine that rounds to the nearest kilometer can differ by 0.5 + 1.7 = **2.2 km**, and you pass 22. The default is 1.0 km. That's enough for any mix of the first three rows, since two readings in whole kilometers differ by a whole number of them, but not for whole miles.

**Clocks are taken as exact.** So a module whose clock is off can have an honest vehicle accused, or keep it from being clean. To allow for that, widen the tolerance further: add the distance that the vehicle could cover in the time that its clocks may differ. For two minutes at up to 180 km/h that's 6.0 km, so pass 70 in place of the default. The same goes for modules that give only dates, where that time is a day. A rollback that's within the wider tolerance is then missed.

### Use saved records
A vehicle whose modules were all wound back and wiped agrees with itself. To catch it, put the records that a module sent at earlier inspections in its `saved`, in any order. Each is compared with all the others, saved or new, and is shown like any other record of its module.

- One is ignored if it has the same timestamp and mileage as a record that its module sends now, or as one given before it.
- The log that the report lists for a module is just what it sends now.
- One with a negative mileage, or a timestamp outside the window, is refused with `ImplausibleSavedRecord` before any module is asked. So have the window reach back to your oldest.
- **A module that doesn't answer is never accused.** Its saved records give no finding and change no figure, though they count in the jump and the erratic modules, which are explained below. If they contradict each other or any other record, the vehicle isn't `Clean`, so unplugging a module doesn't clear it. The report doesn't cite that pair, so look at `unanswered`, and ask again.

### Allow enough time and memory
Three logs of a million records each take under a second and 300 MB if they're clean and in order of time, or about 1.5 s if they're shuffled. If half of those records read too low, the 4.5 million findings take about 2 s and 1.3 GB. If every record is a fall, the 9 million findings and 3 million setbacks take about 5 s and 3.7 GB. Clean logs with a million saved records each take under a second and 400 MB if those are all sent again, or about 2 s and 500 MB if none is.

Memory grows with the low records times the modules that contradict them. A million low records beside 20 modules take about 5 GB.

About 15,000 modules can be waited for at once in one process. Beyond that an inspection ends with an error.

## Read the report
The command prints a report's parts in this order, and leaves out those that are empty. A Rust caller gets them as the fields of `Report`.

| Line | Field | What it says |
|-|-|-|
| `verdict` | `verdict` | The vehicle is clean, was wound back or can't be judged. |
| `erratic` | `erratic` | This module's own records rise faster than a vehicle can drive. |
| `setback` and `evidence` | `setbacks` | This module lost distance, at this time and by this much. |
| `least mileage` | `least_mileage` | The vehicle has gone at least this far. |
| `suspect` | `findings` | These two records contradict. |
| `jump` | `jump` | No vehicle could drive from the first of these records to the second. |
| `answered` | `answered` | This module sent a log. |
| `no answer` | `unanswered` | This module timed out, sent a malformed reply or was unreachable. |

In the first example, the cluster read 52674.9 km less than the engine had half a year before. The body timed out, so nothing is held against it.

### The verdict
| Verdict | When |
|-|-|
| `Rollback` | Two records of modules that answered *contradict*: the later one is lower than the earlier one by more than the tolerance. |
| `Clean` | At least two modules send records now, no reply was malformed, and no two records contradict or make a jump, whether or not their modules answered. |
| `Inconclusive` | It's no rollback, but fewer than two modules send records now, a reply was malformed, there's a jump, or a silent module's saved record contradicts another record. |

`Clean` speaks only for the logs that came and the records that you saved. A module that timed out or was unreachable doesn't prevent it, so look at `unanswered` too.

### Findings and jumps
A *finding* is a pair of records that contradict. Only records of modules that answered give findings, saved ones included. A record that reads too low is listed once for each module that contradicts it, beside that module's highest earlier record.

A *jump* is a rise that no vehicle could drive: one record has the same or a later timestamp than another, and is higher by more than the tolerance plus a tenth of a kilometer for each second between them (360 km/h). It isn't a finding. The report gives the one that passes that limit by the most, whatever the verdict. Ties go to the earliest lower record, then the earliest higher record, then the first-listed module for the lower, and then for the higher.

The command prints the lower record first:

    jump: cluster 90000.0 km at 1750000000, then engine 143000.0 km at 1750000001

### What was wound back
One rollback can give thousands of findings, so every report sums them up, whatever its verdict:

- `erratic` lists the modules with a jump between two of their own records. The others that answered are *steady*. So that one wild record can't add a million kilometers, the rest uses only steady modules' records, and only findings that name no erratic module.
- `setbacks` says which module lost distance, when and how much, in order of time. A record is *low* if it's the later record of a finding, and a *fall* if it's also below its module's record just before by more than the tolerance. A setback begins at a module's first low record and at each later fall, and holds its low records until the next begins. Its `evidence` is the finding with the largest drop among those. Its `loss` is how far the module is short in all by then, so don't add losses up: it's that drop or, if more, the module's previous loss plus the size of this fall.
- `least_mileage` is how far the vehicle has gone at least. It's the highest record or, if more, the most that a module's last record and its last loss add up to. With no record there's none.

A setback's *size* is its fall or, if it begins with none, its loss. It's *won back* if, from its first low record until its module's next setback begins, the module rises from one record to the next by at least that size, as it does after one stray reading. Such a setback is still listed, with its own loss, but later losses and the least mileage skip it. So a module's "previous" and "last" loss above are those of its latest setback that isn't won back, if any.

Records in one second are taken lowest first. A loss or a least mileage above 9223372036854775807 is given as that number.

The command prints a setback that doesn't begin with a fall in another form:

    setback: airbag was behind by 1750172800, short by at least 170.0 km (low records: 2)
    evidence: engine 10190.0 km at 1750259200, then airbag 10020.0 km at 1750345600

### What logs can't settle
- A second module counts toward clean however old its records are.
- A real rollback that's driven off between two records counts as won back, so later losses and the least mileage are understated.
- A replaced module looks like a wound-back one, and can still raise the figures. So can a reading that's too low, unless a single rise wins it back.
- A reading that's too high raises the figures, unless it makes its module erratic. So a wild record that's its module's oldest still raises them, since nothing rises to it. Rounding or a wrong clock can raise them too.
- Two records in one second have no order, so it's taken that no module is wound back between them. If one was, the figures can be too high by that much, which is within the tolerance unless the module is erratic.
- An erratic module gets no setback, even if it really was wound back. Its findings are still listed. A saved record can make a module erratic too.
- Old records that were rewritten make their module erratic when they meet the ones that you saved. So it gets no figures, and the verdict may be only inconclusive.

NOTES.md has the rules that must always hold, and the finer ones that this page leaves out.

## What's proved and what's only tested
`stet prove --thorough` checks the proofs, and `stet test --thorough --scripts` runs the tests in Stet and in Rust.

Two terms are used throughout:
- A module's *records* are its log in the report, if it has one, and each of its saved records that isn't in that log, once. So a saved record that's sent again adds nothing.
- An answer is *in time* if the library took it in before it stopped waiting for that module. When it stops isn't proved: see "Where the proofs stop".

### What's proved
The rules below are proved for every report that `inspect` returns, whatever the modules send and whatever you saved.

**The modules**
- Each module that you listed was asked exactly once, with your window, and is in the report exactly once, as having answered or not.
- Each log that came in time and passed the check on every reply (below) is in the report, exactly as your `Bus` returned it for that module. No other log is.
- Each other module has the right reason: malformed or unreachable if that was its answer in time, and otherwise timed out.

**The verdict and the findings**
- The verdict is the one that the table above gives. It's a rollback exactly when two records of modules that answered contradict, even if there's also a malformed reply or a jump.
- It's never clean if a reply that came in time was malformed. Nor is it if any two records contradict, or are further apart, either way, than the tolerance and a drive at 360 km/h can explain, whether or not their modules answered.
- Saved records never clear a vehicle. It's clean only if the logs alone are, and it's a rollback whenever they alone contradict.
- No finding names a module that didn't answer.
- Each finding cites two records of modules that answered, and the later one is lower by more than the tolerance.
- If any two records of modules that answered contradict, a finding names both modules, cites the later record, and shows at least as large a drop.

**Jumps.** Every module's records count here, whether or not it answered.
- The report gives a jump exactly when two records make one. That jump is the worst, with ties broken as above, and cites two records of the named modules.
- The erratic modules are exactly those with a jump between two of their own records.

**Setbacks and the least mileage**
- They depend only on the steady modules' records and the tolerance. No setback or its evidence names a module that's erratic or didn't answer.
- A rollback always has a setback, or an erratic module that answered.
- Each setback's evidence is one of the report's findings, with that module's record as the later one, and its loss is at least that drop.
- A steady module's setbacks count, in all, exactly as many low records as it has. Each low record is covered by a setback that began no later, and whose evidence shows at least as large a drop.
- There's a least mileage exactly when a steady module has a record, and it's no lower than any steady module's record.
- No figure is overstated: each module is short by at least its loss by the time of the evidence, and the vehicle has gone at least the least mileage. This holds if the steady modules count exactly, on exact clocks, and are only ever wound back, though never between two records of one second. One false record in a steady module, too high or too low, can make the figures far too high.

The following is also proved of every call that passes the check on its arguments (below):
- A list of modules is refused for a duplicate exactly when it has one, and then none is asked. The error names a module that's listed twice.
- A list with no duplicate is refused for a saved record exactly when one has a negative mileage or a timestamp outside the window, and then no module is asked. The error names the first-listed module that has one.
- Its only other failure is `Canceled`, and that comes only when Stet's runtime says that the call was canceled. An `Err` or a panic from your `Bus` ends the call from outside, where no proof reaches.
- The library's own code never panics. It can still run out of memory, since a log may be of any size.

### Where the proofs stop
The proofs say nothing about how long anything takes. It's only tested that the call ends, that each module gets its whole deadline and then only the last wait, that a timeout or a cancel is passed on as Stet's runtime reports it, and that an answer isn't lost because the thread was busy when it came.

The proofs assume that Stet's standard library and its Rust binding are right, that the search for setbacks ends, and that your `Bus` doesn't call `inspect` itself.

### What's checked as it runs
Every call checks the deadlines, the window and the tolerance that you pass.

Every reply is checked to have no negative mileage, and no timestamp outside the window. A reply that fails is listed as malformed and its whole log is left out, and it's proved that no such record gets into the report. It's only tested that this check refuses no good log.

### What's only tested
- The modules are asked at once, so the call waits only as long as the slowest one, and they're reported in the order you listed them. Generated vehicles are compared with a plain model for these.
- A record that reads too low is listed no more than once for each module that contradicts it.
- Each setback begins where the rules say and so holds the right low records, gives the right times, breaks the ties for its evidence rightly, and comes in the right order. A loss and the least mileage include all that the rules above add to them, and nothing from a setback that's won back. Generated logs are compared with a plain model for these.
- The whole report, down to the order of its findings, is the same with saved records that are all sent again as with none.
- The tolerance that's advised for rounding leaves an honest vehicle clean.
- The erratic modules are in the order you listed them.
- A bad deadline, window or tolerance is refused before a saved record is.
- The tests in hosts/rust/tests try a `Bus` that blocks, floods the library or returns an `Err`, a read that's dropped at its deadline, an inspection that's dropped part way, inspections on several threads, and the command.
