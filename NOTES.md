# Notes

## Open questions
- **Should one implausible record throw away a module's whole log?** A plausible timestamp is one inside a window that the caller gives, such as from the day the vehicle was built until now. One record outside it makes the whole reply malformed. So a cluster that was wound back, and also has one record dated 1970, gives no evidence, and the vehicle is clean if two other modules agree. Someone could plant such a record. The alternative is to call a vehicle inconclusive whenever a reply is malformed.
- **Should records with the same timestamp be compared?** SPEC.md only speaks of a later record, so they never contradict. A cluster at 90,000 km and an engine at 143,000 km in the same second are clean. That matters if modules give only a date, or only their current reading. The alternative is to flag such a pair when it differs by more than the tolerance.
- **Should the modules' clocks be allowed to differ?** Timestamps are taken as exact, and the tolerance is only for distance. At 100 km/h, a clock that's two minutes fast makes an honest record read 3.3 km too low, which is a rollback. The caller can raise the tolerance. The alternative is a second tolerance, for time.
- **What should a deadline mean while the thread is busy?** An inspection runs on the caller's thread, which a `Bus` that blocks, a huge log (about 20 ms for a million records) or the caller's other work can hold past a deadline. The library can't tell when an answer came during that time, so it uses any that's waiting once the thread is free. So a module that really answered late can be listed as having answered, and be named in a finding. Throwing those answers away would let one module hide a rollback that another had shown in time. The held time still counts against a read that needs the thread for more exchanges with its module. That read can time out, which falls short of rule 6.
- **Does an empty log count toward a clean verdict?** SPEC.md says that clean needs two modules that answered, but not that two are enough. A wiped log confirms nothing, so here it takes two modules that each sent at least one record. A module with an empty log is still listed as having answered.
- **Should the report list every contradicting pair?** One rollback in ten years of daily records makes millions of them. So each record that reads too low is reported once for each module that contradicts it, beside that module's highest earlier reading. The report has the whole logs too.
- **How small is the tolerance?** It's 1.0 km unless the caller gives another. That covers a module that keeps whole kilometers. One that keeps whole miles needs 1.7 km.

## Rules that must always hold
1. **No silent module is accused.** A module that timed out, sent a malformed reply or couldn't be reached is never named in a finding.
2. **Every finding has evidence.** It cites two records that the named modules sent, and the later one is lower than the earlier one by more than the tolerance.
3. **Clean means checked.** The verdict is clean only if at least two different modules answered, and no pair of their records contradicts.
4. **No rollback is missed.** If two records contradict, the verdict is rollback and the later record is cited, however few modules answered.
5. **Every module is accounted for.** Each one that was asked is listed once, as having answered or not.
6. **One bad module doesn't spoil the inspection.** The modules are asked at once, and one that hangs or sends nonsense costs only its own answer and its own deadline.

## Other rules
- Two records from the same module can contradict, and get the same tolerance.
- A log may come in any order. Only its timestamps say which record is later.
- A deadline only interrupts a wait. If the caller's `Bus` blocks past it and then returns a log, that log is used. So is one that's waiting when a held thread comes free.
- Each module is asked once, and never again after a bad answer or none.
- A `Bus` that answers `TimedOut` or `Canceled` has that module listed as timed out, and the inspection goes on.
- A deadline beyond Stet's range of times, such as `Micros(i64::MAX)`, is refused.
- The modules are reported in the order they were listed, and their names are compared exactly.
- Asking no modules gives an inconclusive report.
