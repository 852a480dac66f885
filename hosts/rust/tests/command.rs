//! Runs the built `inspector`.
use std::fmt::Write;
use std::fs;
use std::process::Command;

/// Returns the exit code, the standard output and the standard error.
fn run(args: &[&str]) -> (i32, String, String) {
    let output = Command::new(env!("CARGO_BIN_EXE_inspector")).args(args).output().unwrap();
    let text = |bytes| String::from_utf8(bytes).unwrap();
    (output.status.code().unwrap(), text(output.stdout), text(output.stderr))
}

fn run_on(name: &str, contents: impl AsRef<[u8]>) -> (i32, String, String) {
    let path = format!("{}/{name}.txt", env!("CARGO_TARGET_TMPDIR"));
    fs::write(&path, contents).unwrap();
    run(&[&path])
}

/// What the command gives when it stops with this error.
fn refusal(message: &str) -> (i32, String, String) {
    (3, "".into(), format!("inspector: {message}\n"))
}

#[test]
fn a_vehicle_that_was_wound_back() {
    let expected = "\
verdict: rollback
setback: cluster fell between 1704067200 and 1751328000, short by at least 52674.9 km (low records: 1)
evidence: engine 143187.6 km at 1735689600, then cluster 90512.7 km at 1751328000
least mileage: 143187.6 km
suspect: cluster 118045.0 km at 1704067200, then cluster 90512.7 km at 1751328000
suspect: engine 143187.6 km at 1735689600, then cluster 90512.7 km at 1751328000
answered: cluster (records: 3)
answered: engine (records: 2)
no answer: body (timed out)
";
    assert_eq!(run(&["vehicles/wound-back.txt"]), (1, expected.into(), "".into()));
}

#[test]
fn an_honest_vehicle() {
    let expected = "\
verdict: clean
least mileage: 143187.0 km
answered: cluster (records: 2)
answered: engine (records: 2)
no answer: airbag (timed out)
";
    assert_eq!(run(&["vehicles/honest.txt"]), (0, expected.into(), "".into()));
}

#[test]
fn a_vehicle_with_a_garbled_reply() {
    let file =
        "window 0 9\nmodule a 60000 0\n1 1\nmodule b 60000 0\n2 2\nmodule c 60000 0\n3 ?#!\n";
    let expected = "\
verdict: inconclusive
least mileage: 0.2 km
answered: a (records: 1)
answered: b (records: 1)
no answer: c (malformed reply)
";
    assert_eq!(run_on("garbled", file), (2, expected.into(), "".into()));
}

#[test]
fn a_vehicle_with_a_jump() {
    let file = "\
window 1577836800 1800000000
module cluster 60000 0
1750000000 900000
module engine 60000 0
1750000001 1430000
";
    let expected = "\
verdict: inconclusive
least mileage: 143000.0 km
jump: cluster 90000.0 km at 1750000000, then engine 143000.0 km at 1750000001
answered: cluster (records: 1)
answered: engine (records: 1)
";
    assert_eq!(run_on("jump", file), (2, expected.into(), "".into()));
}

#[test]
fn a_jump_is_printed_after_the_suspects() {
    let expected = "\
verdict: rollback
erratic: a
suspect: a 90.0 km at 2, then a 10.2 km at 3
jump: a 10.0 km at 1, then a 90.0 km at 2
answered: a (records: 3)
";
    let file = "window 0 9\nmodule a 60000 0\n1 100\n2 900\n3 102\n";
    assert_eq!(run_on("spike", file), (1, expected.into(), "".into()));
}

#[test]
fn erratic_modules_and_both_forms_of_setback_come_right_after_the_verdict() {
    let file = "\
window 0 9000
module body 60000 0
8000 1000
8000 9000
module cluster 60000 0
2000 500
0 700
module airbag 60000 0
1000 600
3000 601
";
    let expected = "\
verdict: rollback
erratic: body
setback: airbag was behind by 1000, short by at least 10.0 km (low records: 2)
evidence: cluster 70.0 km at 0, then airbag 60.0 km at 1000
setback: cluster fell between 0 and 2000, short by at least 20.0 km (low records: 1)
evidence: cluster 70.0 km at 0, then cluster 50.0 km at 2000
least mileage: 70.1 km
";
    let (code, output, _) = run_on("setbacks", file);
    assert_eq!((code, output.split_once("suspect: ").unwrap().0), (1, expected));
}

#[test]
fn a_vehicle_with_one_module() {
    let expected = "verdict: inconclusive\nleast mileage: 0.1 km\nanswered: a (records: 1)\n";
    assert_eq!(
        run_on("one", "window 0 9\nmodule a 60000 0\n1 1\n"),
        (2, expected.into(), "".into())
    );
}

#[test]
fn a_vehicle_with_no_record_has_no_least_mileage() {
    let file = "window 0 9\nmodule a 60000 0\nmodule b 60000 0\n0 1430000\n2 -1\n";
    let expected = "\
verdict: inconclusive
answered: a (records: 0)
no answer: b (malformed reply)
";
    assert_eq!(run_on("empty", file), (2, expected.into(), "".into()));
}

fn file_with_fifth_line(line: &str) -> String {
    format!(
        "\
window 1577836800 1800000000
module cluster 5000 0
1750864000 70000
module engine 5000 0
{line}
1750950400 101000
"
    )
}

#[test]
fn a_saved_record_is_shown_like_any_other_but_not_counted() {
    let expected = "\
verdict: rollback
setback: cluster was behind by 1750864000, short by at least 3050.0 km (low records: 1)
evidence: engine 10050.0 km at 1750086400, then cluster 7000.0 km at 1750864000
least mileage: 10100.0 km
suspect: engine 10050.0 km at 1750086400, then cluster 7000.0 km at 1750864000
answered: cluster (records: 1)
answered: engine (records: 1)
";
    let file = file_with_fifth_line("saved 1750086400 100500");
    assert_eq!(run_on("saved", &file), (1, expected.into(), "".into()));
}

#[test]
fn a_silent_module_whose_saved_record_contradicts_the_others_is_inconclusive() {
    let file = "\
window 1577836800 1800000000
module cluster 20 60000
saved 1750000000 100000
module engine 60000 0
1750864000 70000
module body 60000 0
1750864000 70000
";
    let expected = "\
verdict: inconclusive
least mileage: 7000.0 km
answered: engine (records: 1)
answered: body (records: 1)
no answer: cluster (timed out)
";
    assert_eq!(run_on("unplugged", file), (2, expected.into(), "".into()));
}

#[test]
fn a_saved_line_may_be_anywhere_among_its_modules_lines() {
    let file =
        "window 0 9\nmodule a 60000 0\n1 1\n  saved\t2  2\n3 3\nsaved 9 9\nmodule b 60000 0\n4 4\n";
    let expected = "\
verdict: clean
least mileage: 0.9 km
answered: a (records: 2)
answered: b (records: 1)
";
    assert_eq!(run_on("anywhere", file), (0, expected.into(), "".into()));
}

#[test]
fn a_bad_saved_line_gets_no_verdict() {
    for (line, message) in [
        ("saved", "can't understand line 5"),
        ("saved 1750086400", "can't understand line 5"),
        ("saved 1750086400 many", "can't understand line 5"),
        ("saved 1750086400 1 2", "can't understand line 5"),
        ("saved 1750086400 -1", "the module engine has an implausible saved record"),
    ] {
        assert_eq!(run_on("bad-saved", file_with_fifth_line(line)), refusal(message));
    }
}

#[test]
fn a_bad_file_gets_no_verdict() {
    for (contents, message) in [
        ("", "the file has no window line"),
        ("window 0 9\n1 1\n", "can't understand line 2"),
        ("window 0 9\nsaved 1 1\nmodule a 5 0\n", "can't understand line 2"),
        ("window 0 9\nmodule a 5\n", "can't understand line 2"),
        ("window 0 9\nmodule a -5 0\n", "can't understand line 2"),
        ("window 0 9\nmodule a 5 0\nmodule a 5 0\n", "the module a is listed twice"),
    ] {
        assert_eq!(run_on("bad", contents), refusal(message));
    }
}

/// Each record in the second half contradicts each in the first, which makes 22 billion pairs.
#[test]
fn long_logs_give_a_report_that_grows_only_with_their_length() {
    const RECORDS: i64 = 100_000;
    let mut file = format!("window 0 {RECORDS}\n");
    for name in ["cluster", "engine", "body"] {
        writeln!(file, "module {name} 60000 0").unwrap();
        for time in (0..RECORDS).rev() {
            let mileage = if time < RECORDS / 2 { 1_000_000 + time } else { time };
            writeln!(file, "{time} {mileage}").unwrap();
        }
    }

    let (code, output, _) = run_on("long", &file);
    let suspects = output.lines().filter(|line| line.starts_with("suspect")).count();
    assert_eq!((code, suspects), (1, 3 * 3 * 50_000));
}

const WHOLE_FILE: &str = "\
window 1577836800 1800000000
module cluster 5000 0
1750000000 69000
module engine 5000 0
1750864000 70000
";

#[test]
fn a_line_with_a_mistyped_keyword_is_part_of_the_reply_above_it() {
    let with = |keyword| run_on("mistyped", format!("{WHOLE_FILE}{keyword} 1750000000 100000\n"));
    let (code, output, _) = with("saved");
    assert_eq!((code, output.lines().next()), (1, Some("verdict: rollback")));

    let expected = "\
verdict: inconclusive
least mileage: 6900.0 km
answered: cluster (records: 1)
no answer: engine (malformed reply)
";
    assert_eq!(with("Saved"), (2, expected.into(), "".into()));
}

#[test]
fn the_window_line_may_come_last_but_not_twice() {
    let (window, modules) = WHOLE_FILE.split_once('\n').unwrap();
    let (code, output, _) = run_on("window", format!("{modules}{window}\n"));
    assert_eq!((code, output.lines().next()), (0, Some("verdict: clean")));

    let twice = format!("{WHOLE_FILE}{window}\n");
    assert_eq!(run_on("window", twice), refusal("can't understand line 6"));
}

#[test]
fn the_command_takes_exactly_one_argument() {
    let usage = refusal("usage: inspector VEHICLE_FILE");
    assert_eq!(run(&[]), usage);
    assert_eq!(run(&["vehicles/honest.txt", "vehicles/honest.txt"]), usage);
}

const CUT_OFF: &str = "the last line has no line feed, so the file may have been cut off";

#[test]
fn a_file_whose_last_line_has_no_line_feed_gets_no_verdict() {
    assert_eq!(run_on("whole", WHOLE_FILE).0, 0);
    assert_eq!(run_on("whole", WHOLE_FILE.replace('\n', "\r\n")).0, 0);
    for lost in ["00\n", "\n"] {
        assert_eq!(run_on("cut", WHOLE_FILE.strip_suffix(lost).unwrap()), refusal(CUT_OFF));
    }
}

#[test]
fn bytes_that_are_not_utf8_spoil_only_their_own_reply() {
    let with = |file: &str, lines: &[u8]| run_on("bytes", [file.as_bytes(), lines].concat());
    let body = b"module body 5000 0\n\xff\xfe\n";

    let (code, output, _) = with(WHOLE_FILE, body);
    assert_eq!(code, 2);
    assert!(output.ends_with("no answer: body (malformed reply)\n"), "{output}");
    assert_eq!(with(&WHOLE_FILE.replace(" 70000", " 700"), body).0, 1);

    assert_eq!(with(WHOLE_FILE, b"# \xff\xfe\n").0, 0);
    assert_eq!(with(WHOLE_FILE, b"module \xff\xfe 5000 0\n"), refusal("can't understand line 6"));
}

/// An honest vehicle, with a line of each kind.
const EVERY_KIND_OF_LINE: &str = "\
# Hall é
window 0 9000
module a 60000 0
saved 1000 500
2000 600
module bé 60000 0
3000 700
";

#[test]
fn no_cut_gets_an_honest_vehicle_accused() {
    for file in [EVERY_KIND_OF_LINE.into(), EVERY_KIND_OF_LINE.replace('\n', "\r\n")] {
        for size in 1..=file.len() {
            let left = &file.as_bytes()[..size];
            let result = run_on("any-cut", left);
            if left.ends_with(b"\n") {
                assert_ne!(result.0, 1, "cut at {size}");
            } else {
                assert_eq!(result, refusal(CUT_OFF), "cut at {size}");
            }
        }
    }
}

/// Puts a bad byte at each place after a line's first word, or anywhere in a record.
#[test]
fn a_bad_byte_does_only_what_its_kind_of_line_allows() {
    let whole = run_on("any-byte", EVERY_KIND_OF_LINE);
    let mut start = 0;
    for (index, line) in EVERY_KIND_OF_LINE.lines().enumerate() {
        let (before, after) = (&EVERY_KIND_OF_LINE[..start], start + line.len());
        let (first_word, _) = line.split_once(' ').unwrap();
        let (skipped, expected) = match first_word {
            "#" => (1, whole.clone()),
            "window" | "module" | "saved" => {
                (first_word.len() + 1, refusal(&format!("can't understand line {}", index + 1)))
            }
            _ => (0, run_on("any-byte", format!("{before}??{}", &EVERY_KIND_OF_LINE[after..]))),
        };
        for at in start + skipped..=after {
            let mut file = EVERY_KIND_OF_LINE.as_bytes().to_vec();
            file.insert(at, 0xff);
            assert_eq!(run_on("any-byte", file), expected, "at {at}");
        }
        start = after + 1;
    }
}
