# Notes
README.md explains the terms that are used here.

## Rules that must always hold
A module's *records* are those that it sends now, and those that the caller saved from earlier inspections.

1. **Every module is accounted for.** Each is asked once, however it answers, and is listed once, as having answered or not.
2. **One bad module doesn't spoil the inspection.** The modules are asked at once. One that hangs costs only its own answer and its own deadline. One that sends nonsense also costs the clean verdict, but never another module's answer. The limit is that an inspection runs on the caller's thread, which a `Bus` that blocks, a huge log or the caller's other work can hold past a deadline. A read that needed the thread meanwhile may time out. But an answer that's waiting when the thread comes free is used, even if it came late or from the read that blocked, and that comes before giving up on time. So a deadline is followed by a last wait of 1 ms, which is repeated whenever it took over 2 ms, and is made at most eight times so that the call ends.
3. **No silent module is accused.** A module that timed out, sent a malformed reply or couldn't be reached is never named in a finding, even if it has saved records.
4. **Every finding has evidence, and no rollback is missed.** A finding cites two records of the named modules, and the later one is lower than the earlier one by more than the tolerance. The verdict is rollback exactly when the modules that answered have two such records, however few answered, and the later record is then cited. So neither a malformed reply nor a jump ever causes or hides a finding.
5. **Clean means checked.** The verdict is clean exactly when at least two different modules send records now, no module is listed as malformed, and no two records contradict or make a jump, whether or not their modules answered.
6. **Saved records never clear a vehicle.** They never make it clean if it isn't without them, and never undo a rollback. Those that their modules send again change nothing at all.
7. **The worst jump is shown.** The report gives a jump exactly when there is one, whatever the verdict. It's the worst, and cites two records of the named modules.
8. **Only steady modules count.** A module that's erratic or didn't answer is never named in a setback, and never changes a figure.
9. **Every low record is explained.** Each is in exactly one setback, and each setback's evidence is one of the report's findings. So a rollback always has a setback or an erratic module.
10. **No figure is overstated.** A setback that's won back never adds to a later loss or the least mileage. If the steady modules count exactly, on exact clocks, and are only ever wound back, then each is short by at least its loss, and the vehicle has gone at least the least mileage. It's taken that no module is wound back between two of its records in one second.

## Other rules
- A log may come in any order. Only its timestamps say which record is later, so records with the same timestamp never contradict.
- Two records of one module can contradict or make a jump, and get the same tolerance as those of two.
- A record that a module sends twice counts twice, in the findings and among a setback's low records.
- An empty log is an answer, but it doesn't count toward the two modules that a clean verdict needs, even if the module has saved records.
- A saved record still counts if it's sent again in a malformed reply, since that log is left out.
- Setbacks come in order of their first low record's timestamp, and ties go to the first-listed module.
- Ties for a setback's evidence go to the earliest low record, and then to the first-listed module for the earlier record.
- A `Bus` that answers `TimedOut` or `Canceled` has that module listed as timed out, and the inspection goes on.
- A deadline beyond Stet's range of times, such as `Micros(i64::MAX)`, is refused.
- Modules' names are compared exactly.
