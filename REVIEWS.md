# Reviews

## 2027-01-07, at 0db83fc
One bug was found, and it's rare. A record below is (day, tenths of a kilometer), where day n is the timestamp 1750000000 + 86400 n. The window is 1577836800 to 1800000000 and the tolerance is 10.

### Bug: an answer that came in time is lost if the thread is taken in the last millisecond before its deadline
**Input.** Call `inspect` from Rust with `stet::block_on`, and nothing saved. Other threads deliver the replies and wake the reads, spinning until these times, which count from just before the call:

| Module | Deadline | Reply |
|-|-|-|
| cluster | 100 ms | (1, 70000), at 99.9 ms |
| engine | 1 s | (0, 100000), at once |
| body | 1 s | (0, 100000) at 99.6 ms, and then its `read_log` blocks for 5 ms before it returns |

**Right answer.** `Rollback`, with all three modules answered. The cluster answered before its deadline, and rule 6 in NOTES.md says that an answer that's waiting when the thread comes free is used, and that one module never costs another its answer or a finding.

**What it did.** `Clean`, with the cluster listed as timed out, in 19 of 20 runs. In all 20 the cluster's reply was delivered, and its read woken, before 100 ms. It's the same if the body doesn't block but sends 200,000 copies of its record (19 of 20, though with a million copies none was lost). If the body blocks for 100 ms, a cluster that answers at 150 ms is dropped too, though rule 6 says that it's used. With the body's reply at 50 ms or 98 ms, it was `Rollback` every time.

### For the owner to decide
README.md or NOTES.md allows each of these, but each could hurt a user.

1. **Should a vehicle be clean when a silent module's saved records contradict the others?** This is the open question in NOTES.md. The cluster has (0, 100000) saved and times out, and the engine and the body send (10, 70000). It's `Clean`, with a least mileage of 7000.0 km, and the command exits with 0. If the cluster sends an empty log, it's `Rollback`. So a seller who silences that module beats the audit, and the ticket asked that every saved record be compared. It's also uneven: with the saved record dated day 10, it's a jump and `Inconclusive`. `Inconclusive` for both would accuse nobody.
2. **Should one wild record still be able to add a million kilometers?** It can if it's its module's oldest, since nothing then rises to it. The cluster and the engine send (0, 1000000), and the cluster has (-100, 16777215) saved. Neither is erratic, both are "short by at least 1577721.5 km", and the least mileage is 1677721.5 km.
3. **Should one record that's too low double the least mileage?** The cluster sends (0, 1000000), (30, 0) and (60, 1020000), and the engine (0, 1000000) and (60, 1020000). Both now read 102000.0 km, and the least mileage is 202000.0 km, since a month is long enough to drive back up at 360 km/h. README.md's limits warn only of a reading that's too high.
4. **Should one wild saved record wipe out a real setback?** The cluster sends (0, 1000000) and (10, 700000), and the engine 900000 at the timestamp 1740000000. The cluster is short by 30000.0 km, and the least mileage is 100000.0 km. With a mileage of 0 saved for the cluster at 1749999000, it's erratic, there's no setback, and the least mileage is 90000.0 km. It's still `Rollback`.
5. **Should a bad reply in the command's file ever stop the inspection?** One whose bytes aren't UTF-8 makes the command exit with 3 and no report, where the reply `??` is listed as malformed and the other modules' rollback is shown. And a file that's cut off inside its last mileage, with `700` left of `70000`, gives `Rollback` with no warning.

### What was tried, and held
- 400,000 random vehicles through the released crate, against a brute-force model of the rules in NOTES.md. They had saved records, repeats, many ties, silent and malformed modules, odd names, the smallest and largest numbers, and tolerances from 0 to the largest. Every field of every report matched.
- Three logs of a million records in a dozen shapes, sent and saved (3.4 s at worst), one log of 30 million, 150 modules of 10,000 records, and 20,000 modules (under 5 s each).
- Deadlines from a microsecond to the largest, 2,000 answers waiting behind a `Bus` that blocks, several blocks in a row, 3,000 modules that hang, an executor that polls rarely or from a new thread each time, 5,000 inspections at once, and 50,000 dropped part way, with no growth in memory.
- The command with CR LF, tabs, a byte order mark, the same content twice, a pipe, a module named `saved`, and six million lines.

## 2027-01-07, second review, at a90e67e
No new bug was found. The code hasn't changed, so the bug and the five questions above are still open. Records, the window and the tolerance are as above, unless given.

### For the owner to decide
In each of these the program follows its rules or fails with an error, but each could hurt a user.

1. **Should a second-hand module multiply the figures?** The old cluster's saved records are (0, 1000000), (30, 1010000) and (60, 1020000). Its replacement sends its own true history, (15, 500000), (45, 510000) and (75, 520000), and the engine sends (75, 1025000). The vehicle has gone 102500.0 km, and the cluster is 50500.0 km short. But the two histories alternate, and each turn counts as a new fall. So the cluster has three setbacks and is "short by at least 150000.0 km", and the least mileage is 202000.0 km. With a year of such records it's 661000.0 km, for a vehicle that has gone 111500.0 km. README.md says only that a replaced module looks like a wound-back one.
2. **Is 1.7 km the right advice for a module that keeps whole miles?** NOTES.md gives it, but it's too little beside a module that rounds to the nearest kilometer. An honest vehicle stands at 24186.7 km. The engine sends 241870 at the timestamp 1750000000, and a second later the cluster sends 241852, which is 15028 miles. With a tolerance of 17 it's `Rollback`. So were all 200 simulated honest vehicles with those two modules, each read daily for a year. The two can differ by 2.2 km. The command has no way to change its tolerance of 1.0 km.
3. **Should rewriting the old records cost the audit its figures?** The cluster and the engine each have (0, 1000000) saved, and each now sends (0, 700000) and (365, 850000). It's `Rollback`, but both are erratic, so there's no setback and no least mileage, though the records show that 30000.0 km was taken off. With (365, 1050000) as the new record it's only `Inconclusive`, with a jump.
4. **Should a second module that confirms nothing make a vehicle clean?** The cluster sends (0, 900000). It's `Clean` if the engine sends only (-1800, 100), which is five years old. It's also `Clean` if the engine sends (7, 1430000), which is 53000.0 km more in a week.
5. **Should one module's log be able to use up the memory?** Each low record costs about 250 bytes for every module that contradicts it, and README.md gives sizes only for three modules. The cluster sends (1, 70000) a million times, and 20 others each send (0, 100000). That's 20 million findings and 5 GB, or under a `Limits::memory` of 1 GiB, an error and no report. Forty modules that were all wound back and wiped, with 10,000 saved and 10,000 new records each, take 4 GB.
6. **Should README.md say how many modules can be waited for at once?** With Linux's default limits, it's about 15,000 in one process. Of 500 inspections of 40 modules each, begun together and answered a second later, 96 ended with "a task couldn't get a stack". So did 323 of 5,000 inspections of three modules. The others were right, and so were later calls.
7. **Should a mistyped keyword in the command's file be an error?** `Saved 1750000000 1000000` or `Module engine 5000 0` is taken as part of the reply above it, which is then malformed. In both cases a vehicle that would be `Rollback` was `Inconclusive`, with no line number. In the second, the engine isn't in the report at all.

### What was tried, and held
- 6,000 inspections on random schedules, alone or three on one thread. They had long logs, and a `Bus` that blocks before its future is made, after its answer comes, or when a read is dropped. None of the 15,000 answers that came 3 ms or more before their deadlines was lost, and no module was timed out early.
- A `Bus` that wakes itself without end, panics, fails after its deadline or calls `inspect` itself. A future that's first polled late, a thread with a 64 KB stack, and the command paused past a deadline.
- 1,500 vehicles with up to 3,000 records a module, many ties and timestamps across the whole range, against a brute-force model of the erratic modules, the setbacks and their order, the least mileage and the number of findings.
- 3,000 simulated drives with known rollbacks, in which no figure was overstated. Shuffling the records and moving some into `saved` changed no verdict, finding, jump or figure.
- README.md's advice on clocks, on 3,000 honest drives with clocks two minutes apart. The default tolerance, with each pair of modules that round down or to the nearest kilometer or tenth. All were `Clean`.
- README.md's two examples, the ticket's case 7 (0.6 s), and the command with a full disk, a folder, a link and its own output.
