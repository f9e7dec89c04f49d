//! Runs the level-building tool.

use std::os::{fd::OwnedFd, unix::ffi::OsStrExt, unix::net::UnixStream};
use std::{ffi::OsStr, net::Shutdown, process::Command};

const CELLAR: &str = "maps/cellar.txt";

fn tool() -> Command {
    Command::new(env!("CARGO_BIN_EXE_levels"))
}

/// What the tool prints, or its complaint if it fails. It must never crash.
fn outcome(command: &mut Command) -> Result<String, String> {
    let output = command.output().unwrap();
    let text = |bytes| String::from_utf8(bytes).unwrap();
    match output.status.code() {
        Some(0) => Ok(text(output.stdout)),
        Some(1) => Err(text(output.stderr)),
        _ => panic!("the tool crashed: {}", text(output.stderr)),
    }
}

fn levels(args: &[&str]) -> Result<String, String> {
    outcome(tool().args(args))
}

#[test]
fn each_command_draws_the_row_with_the_crack() {
    for (args, row) in [
        (&[CELLAR, "distances"][..], "#12333333333211111233333211111233321#"),
        (&[CELLAR, "grow", "1"], "##............###.........###......##"),
        (&[CELLAR, "shrink", "1"], "....................................."),
        (&[CELLAR, "close", "1.5"], "#.............###...................#"),
        (&[CELLAR, "round", "0"], "#...................................#"),
        (&[CELLAR, "ridge", "0"], "#..o.......ooooooooo...o.......o.o..#"),
        (&[CELLAR, "ridge", "3"], "#..o.......o.......o...o.......o.o..#"),
    ] {
        assert_eq!(levels(args).unwrap().lines().nth(3), Some(row), "{args:?}");
    }
}

#[test]
fn bad_input_is_reported() {
    assert!(levels(&[]).unwrap_err().starts_with("usage:"));
    assert!(levels(&[CELLAR, "paint", "1"]).unwrap_err().starts_with("usage:"));
    for text in ["-1", "", ".", "1.2.3", "1e3", "nan", "4294967296"] {
        let complaint = levels(&[CELLAR, "grow", text]).unwrap_err();
        assert!(complaint.starts_with(&format!("{text} isn't a length")));
    }
    assert!(levels(&["Cargo.toml", "distances"]).unwrap_err().starts_with("line 1 should be"));
    assert!(levels(&["missing.txt", "distances"]).unwrap_err().starts_with("missing.txt: "));
}

#[test]
fn a_radius_just_short_of_a_cell_leaves_it_out() {
    let grown = |radius| levels(&[CELLAR, "grow", radius]).unwrap();
    assert!(grown("0.99999999999999999") == grown("0"));
    // The root of 2 is 1.41421356237309504880…
    assert!(grown("1.41421356237309504") == grown("1"));
    assert!(grown("1.41421356237309505") == grown("1.5"));
}

#[test]
fn output_that_cannot_be_written_is_reported() {
    let closed = || {
        let (stream, _) = UnixStream::pair().unwrap();
        _ = stream.shutdown(Shutdown::Write);
        OwnedFd::from(stream)
    };
    let complaint = outcome(tool().args([CELLAR, "distances"]).stdout(closed())).unwrap_err();
    assert!(complaint.starts_with("can't print the map: "));
    assert_eq!(outcome(tool().stderr(closed())), Err(String::new()));
}

#[test]
fn an_argument_need_not_be_utf8() {
    let latin1 = OsStr::from_bytes(b"caf\xe9");
    let complaint = outcome(tool().arg(latin1).arg("distances")).unwrap_err();
    assert!(complaint.starts_with("caf\u{fffd}: "));
    let complaint = outcome(tool().args([CELLAR, "grow"]).arg(latin1)).unwrap_err();
    assert!(complaint.starts_with("caf\u{fffd} isn't a length"));

    // A Mac's disk won't take such a name.
    if cfg!(target_os = "linux") {
        let path = std::path::Path::new(env!("CARGO_TARGET_TMPDIR")).join(latin1);
        std::fs::copy(CELLAR, &path).unwrap();
        assert_eq!(outcome(tool().arg(path).arg("distances")), levels(&[CELLAR, "distances"]));
    }
}
