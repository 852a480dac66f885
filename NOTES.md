# Notes

## Open questions
- **How long may a busy thread put off giving up on a silent module?** An answer that's waiting is to be used whenever the thread was taken, and giving up may take only 2 ms more. Those clash if the thread is taken again and again after a deadline, and the library can't tell a `Bus` that blocks from the caller's other work. So the answer comes first: the last wait of 1 ms is repeated whenever it took over 2 ms, but made at most eight times, so that the call ends. An executor that polls every 10 ms therefore gives up about 80 ms after the deadline.

## Rules that must always hold
A module's *records* are those that it sends now, and those that the caller saved from earlier inspections.

1. **No silent module is accused.** A module that timed out, sent a malformed reply or couldn't be reached is never named in a finding, even if it has saved records.
2. **Every finding has evidence.** It cites two records that the named modules sent, now or earlier, and the later one is lower than the earlier one by more than the tolerance.
3. **Clean means checked.** The verdict is clean exactly when at least two different modules send records now, no module is listed as malformed, and no two records contradict or make a jump, whether or not their modules answered.
4. **No rollback is missed.** If two records of modules that answered contradict, the verdict is rollback and the later record is cited, however few modules answered.
5. **Every module is accounted for.** Each one that was asked is listed once, as having answered or not.
6. **One bad module doesn't spoil the inspection.** The modules are asked at once. One that hangs costs only its own answer and its own deadline. One that sends nonsense also costs the clean verdict, but never another module's answer or a finding. The limit is that an inspection runs on the caller's thread, which a `Bus` that blocks, a huge log or the caller's other work can hold past a deadline. An answer that's waiting when the thread comes free is used, whenever the thread was taken and even if the answer came late, within the bounds in the open question. A read that needed the thread meanwhile may time out.
7. **The worst jump is shown.** The report gives a jump exactly when there is one, whatever the verdict. It's the worst, and cites two records that the named modules sent, now or earlier.
8. **Doubt is no accusation.** Neither a malformed reply nor a jump ever causes or hides a finding. The findings are those of the logs that were accepted and of those modules' saved records, and with none the verdict isn't rollback.
9. **No figure is overstated.** If the steady modules count exactly, on exact clocks, and are only ever wound back, then each is short by at least its loss, and the vehicle has gone at least the least mileage. It's taken that no module is wound back between two of its records in one second.
10. **Every low record is explained.** Each is in exactly one setback, and each setback's evidence is one of the report's findings. So a rollback always has a setback or an erratic module.
11. **Only steady modules count.** A module that's erratic or didn't answer is never named in a setback, and never changes a figure.
12. **Old news changes nothing.** With no saved records, or only ones that their modules send again, the report is that of the logs alone.
13. **Saved records never clear a vehicle.** They never make it clean if it isn't without them, and never undo a rollback.
14. **What's won back isn't carried.** A setback that's won back never adds to a later loss or the least mileage.

## Other rules
- A saved record is ignored if it has the same timestamp and mileage as one that its module sends now, or as one given before it for that module. Repeats in what a module sends still count.
- The log that a report lists for a module is just what it sends now.
- If each pair of records that contradicts has a silent module's saved record, the verdict is inconclusive, with no finding and no change in any figure.
- A saved record with a negative mileage, or a timestamp outside the window, has the call refused before any module is asked. The error names the first-listed module that has one. Every other refusal comes first.
- A lower and a higher record make a *jump* if the higher has the same or a later timestamp, and is higher by more than the tolerance plus a tenth of a kilometer for each second between them (360 km/h). They may be from one module or two.
- The worst jump is the one that passes its limit by the most. Ties go to the earliest lower record, then the earliest higher record, then the first-listed module for the lower, and then for the higher.
- A module is *erratic* if two of its own records make a jump, and the others that answered are *steady*. Setbacks and the least mileage use only steady modules' records, and only findings that name no erratic module.
- A module's records are taken in order of time, lowest first within one second. One is *low* if it's the later record of a finding, and also a *fall* if it's below the record just before it by more than the tolerance.
- A *setback* begins at a module's first low record and at each later fall, and holds its low records, counting repeats, until the next begins. Setbacks come in order of their first low record's timestamp, and ties go to the first-listed module.
- A setback's *evidence* is the finding with the largest drop among its low records. Ties go to the earliest low record, then the first-listed module for the earlier record.
- A setback's *loss* is its evidence's drop or, if more, its own fall plus the loss of the module's latest earlier setback that isn't won back, if any.
- A setback's *size* is its fall or, if it begins with none, its loss. It's *won back* if, from its first low record until its module's next setback begins, the module rises from one record to the next by at least that size. It's still listed, with its own loss.
- The *least mileage* is the highest record or, if more, the most that a module's last record and the loss of its latest setback that isn't won back add up to. With no record there's none.
- A loss or a least mileage above 9223372036854775807 is given as that number.
- One implausible record makes a reply malformed, and its whole log is left out. So none of its records is in a finding or a jump, and none makes a saved record a repeat.
- Clocks are taken as exact, and the tolerance is only for distance.
- Records with the same timestamp never contradict, but they can make a jump.
- An empty log is an answer, but no source: it doesn't count toward the two modules that a clean verdict needs, even if the module has saved records.
- A record that reads too low gets one finding for each module that contradicts it, beside that module's highest earlier record. A list of every pair could have millions.
- Two records from the same module can contradict, and get the same tolerance.
- A log may come in any order. Only its timestamps say which record is later.
- A deadline only interrupts a wait. If the caller's `Bus` blocks past it and then returns a log, that log is used.
- Each module is asked once, and never again after a bad answer or none.
- A `Bus` that answers `TimedOut` or `Canceled` has that module listed as timed out, and the inspection goes on.
- A deadline beyond Stet's range of times, such as `Micros(i64::MAX)`, is refused.
- The modules are reported in the order they were listed, and their names are compared exactly.
- Asking no modules gives an inconclusive report.
- In the command's file, a line's first word says what kind it is. So one whose keyword is itself damaged or mistyped is part of the reply above it, and makes that malformed.
