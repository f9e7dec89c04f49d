//! Runs the level-building tool.

use std::os::{fd::OwnedFd, unix::ffi::OsStrExt, unix::net::UnixStream};
use std::{ffi::OsStr, net::Shutdown, process::Command};

const CELLAR: &str = "maps/cellar.txt";
const TWO_ROOMS: &str = "maps/two_rooms.txt";

fn tool() -> Command {
    Command::new(env!("CARGO_BIN_EXE_levels"))
}

/// What the tool prints, or its complaint if it fails. It must never crash.
fn outcome(command: &mut Command) -> Result<String, String> {
    let output = command.output().unwrap();
    let text = |bytes| String::from_utf8(bytes).unwrap();
    match output.status.code() {
        Some(0) => Ok(text(output.stdout)),
        Some(1) if output.stdout.is_empty() => Err(text(output.stderr)),
        Some(1) => panic!("the tool failed, but printed {}", text(output.stdout)),
        _ => panic!("the tool crashed: {}", text(output.stderr)),
    }
}

fn levels(args: &[&str]) -> Result<String, String> {
    outcome(tool().args(args))
}

#[test]
fn each_command_draws_the_row_with_the_crack() {
    for (args, row) in [
        (&[CELLAR, "distances"][..], "#12333333333211111233333211111233321#"),
        (&[CELLAR, "grow", "1"], "##............###.........###......##"),
        (&[CELLAR, "shrink", "1"], "....................................."),
        (&[CELLAR, "close", "1.5"], "#.............###...................#"),
        (&[CELLAR, "round", "0"], "#...................................#"),
        (&[CELLAR, "ridge", "0"], "#..o.......ooooooooo...o.......o.o..#"),
        (&[CELLAR, "ridge", "3"], "#..o.......o.......o...o.......o.o..#"),
    ] {
        assert_eq!(levels(args).unwrap().lines().nth(3), Some(row), "{args:?}");
    }
}

/// The two rooms as `route 3 3 9 3`, `regions 2` and `reach 3 3` draw them.
const PICTURES: [[&str; 3]; 10] = [
    ["#############", "#############", "#############"],
    ["#.....#.....#", "#.....#.....#", "#11111#11111#"],
    ["#...........#", "#...........#", "#12221112221#"],
    ["#..oo.#.oo..#", "#..a..#..b..#", "#12321#12221#"],
    ["#...o.#.o...#", "#..a..#..b..#", "#12321#12221#"],
    ["#...o...o...#", "#..aa...bb..#", "#12321112221#"],
    ["#...ooXoo...#", "#..aaa.bbb..#", "#12322222221#"],
    ["#...........#", "#...........#", "#12221112221#"],
    ["#.....#.....#", "#.....#.....#", "#11111#11111#"],
    ["#############", "#############", "#############"],
];

#[test]
fn the_tool_shows_where_a_body_can_go() {
    let [route, regions, reach] =
        [0, 1, 2].map(|column| PICTURES.map(|row| format!("{}\n", row[column])).concat());
    let run = |command: &str| outcome(tool().arg(TWO_ROOMS).args(command.split(' '))).unwrap();
    assert_eq!(run("route 3 3 9 3"), route + "clearance 4 length 12 choke 6 6\n");
    assert_eq!(run("regions 2"), regions + "regions 2\n");
    assert_eq!(run("reach 3 3"), reach);
    assert!(run("regions 1.99").ends_with("#\nregions 1\n"));
    assert!(run("route 9 3 3 2").ends_with("#\nclearance 4 length 13 choke 6 6\n"));
    assert!(run("route 1 8 3 8").ends_with("#\nclearance 1 length 2 choke 1 8\n"));
    assert!(run("route 1 3 9 3").ends_with("#\nclearance 1 length 10 choke 1 3\n"));

    let map = std::fs::read_to_string(TWO_ROOMS).unwrap();
    assert_eq!(run("regions 3"), format!("{map}regions 0\n"));
    assert_eq!(run("route 3 3 6 4"), format!("{map}no route\n"));
    assert_eq!(run("reach 12 9"), map);
}

#[test]
fn rounding_off_removes_thin_walls() {
    assert_eq!(levels(&[TWO_ROOMS, "round", "1.5"]).unwrap(), ".............\n".repeat(10));

    // Only the cellar's thick inner walls are left, and one of those reaches the edge at each end.
    let cellar = levels(&[CELLAR, "round", "1.5"]).unwrap();
    let rows: Vec<_> = cellar.lines().collect();
    assert!(rows.iter().all(|row| row.starts_with('.') && row.ends_with('.')));
    assert_eq!([rows[0], rows[12]], ["..............###...................."; 2]);
}

#[test]
fn closing_rounds_a_rooms_inner_corners() {
    let map = std::fs::read_to_string(TWO_ROOMS).unwrap();
    let mut rows: Vec<_> = map.split_inclusive('\n').collect();

    // The corners beside a doorway stay open, since the disk fits below or above them.
    (rows[1], rows[8]) = ("##....#....##\n", "##....#....##\n");
    assert_eq!(levels(&[TWO_ROOMS, "close", "1"]).unwrap(), rows.concat());

    // The disk of 1.5 is a square, so it fits in a corner.
    let room = "#####\n#...#\n#...#\n#...#\n#####\n";
    assert_eq!(on_map("room", room, "close 1").unwrap(), "#####\n##.##\n#...#\n##.##\n#####\n");
    assert_eq!(on_map("room", room, "close 1.5").unwrap(), room);
}

/// Runs a command on a map, which it saves under this name.
fn on_map(name: &str, map: &str, command: &str) -> Result<String, String> {
    let path = std::path::Path::new(env!("CARGO_TARGET_TMPDIR")).join(name);
    std::fs::write(&path, map).unwrap();
    outcome(tool().arg(path).args(command.split(' ')))
}

#[test]
fn a_line_may_end_in_cr_lf_and_the_last_needs_no_ending() {
    for map in ["#..\n...\n", "#..\r\n...\r\n", "#..\n...", "#..\r\n..."] {
        assert_eq!(on_map("endings", map, "distances").unwrap(), "#12\n112\n", "{map:?}");
    }
}

#[test]
fn a_short_line_or_a_blank_first_line_is_a_failure() {
    let complaint = |map| on_map("ragged", map, "distances").unwrap_err();
    assert_eq!(complaint("#..\n..\n"), "line 2 should be 3 cells of # or .\n");
    assert_eq!(complaint("\n#..\n...\n"), "the map's first line is empty\n");
}

#[test]
fn a_diagonal_corridor_is_closed_to_a_body_that_could_slide_along_it() {
    let picture = |middle: fn(u8) -> char| -> String {
        let symbol = move |x: u8, y| match x.abs_diff(y) {
            0 => middle(x),
            1 | 2 => '.',
            _ => '#',
        };
        (0..12).flat_map(|y| (0..12).map(move |x| symbol(x, y)).chain(['\n'])).collect()
    };
    let run = |command| on_map("diagonal", &picture(|_| '.'), command).unwrap();
    assert_eq!(run("regions 2"), picture(|x| char::from(b'a' + x)) + "regions 12\n");
    assert!(run("route 0 0 11 11").ends_with("\nclearance 2 length 22 choke 2 1\n"));
}

#[test]
fn a_gap_at_the_edge_counts_as_twice_as_wide() {
    let floor = ".......\n".repeat(3);
    let run = |command| on_map("edge", &format!("{floor}#####..\n{floor}"), command).unwrap();
    assert!(run("regions 1.9").ends_with("\nregions 1\n"));
    assert!(run("regions 2").ends_with("\nregions 2\n"));
    assert!(run("route 0 0 0 6").ends_with("\nclearance 4 length 18 choke 6 3\n"));
}

#[test]
fn regions_start_again_from_a_after_z() {
    let picture = on_map("closets", &".#".repeat(28), "regions 0").unwrap();
    assert!(picture.starts_with("a#b#") && picture.ends_with("y#z#a#b#\nregions 28\n"));
}

#[test]
fn a_wide_reach_is_a_plus_and_sealed_floor_stays_floor() {
    assert_eq!(on_map("hall", "..#...........", "reach 13 0").unwrap(), "..#123456789++\n");
}

#[test]
fn a_map_with_no_wall_cannot_be_measured_for_a_body() {
    for command in ["regions 0", "reach 0 0", "route 0 0 1 0"] {
        assert!(on_map("field", "..", command).unwrap_err().contains("no marked cell"));
    }
}

#[test]
fn signed_draws_how_deep_each_wall_is() {
    let rows = [
        ["###########", "cbbbbbbbbbc"],
        ["###########", "cbaaaaaaabc"],
        ["###.....###", "cba11111abb"],
        ["###.....###", "cba12221aaa"],
        ["###........", "cba12221111"],
        ["###.....###", "cba11111aaa"],
        ["###########", "cbaaaaaaabb"],
    ];
    let [map, picture] = [0, 1].map(|column| rows.map(|row| format!("{}\n", row[column])).concat());
    assert_eq!(on_map("vault", &map, "signed"), Ok(picture));
}

#[test]
fn deep_rock_is_a_hash_and_wide_floor_a_plus() {
    assert_eq!(on_map("rock", "###########.", "signed").unwrap(), "##ihgfedcba1\n");
    assert_eq!(on_map("plain", "#...........", "signed").unwrap(), "a123456789++\n");
}

#[test]
fn signed_needs_both_wall_and_floor() {
    assert!(on_map("all floor", "..\n..", "signed").unwrap_err().contains("no marked cell"));
    assert_eq!(
        on_map("all wall", "##\n##", "signed").unwrap_err(),
        "every cell of the mask is marked, so there's no floor to measure to\n"
    );
}

#[test]
fn signed_takes_a_row_only_while_its_ends_cannot_overflow() {
    let tunnel = |walls| on_map("tunnel", &("#".repeat(walls) + "."), "signed");
    assert!(tunnel(46_340) == Ok("#".repeat(46_331) + "ihgfedcba1\n"));
    assert!(tunnel(46_341).unwrap_err().contains("could overflow"));
}

#[test]
fn a_position_off_the_map_is_a_failure() {
    for [x, y] in [["13", "0"], ["0", "10"], ["-1", "1"], ["+1", "1"], ["1", "4294967297"]] {
        let complaint = Err(format!("{x} {y} isn't a position from 0 0 to 12 9\n"));
        assert_eq!(levels(&[TWO_ROOMS, "reach", x, y]), complaint);
        assert_eq!(levels(&[TWO_ROOMS, "route", x, y, "3", "3"]), complaint);
        assert_eq!(levels(&[TWO_ROOMS, "route", "3", "3", x, y]), complaint);
    }
    assert!(levels(&[TWO_ROOMS, "reach", "3"]).unwrap_err().starts_with("usage:"));
    assert!(levels(&[TWO_ROOMS, "route", "3", "3"]).unwrap_err().starts_with("usage:"));
}

#[test]
fn bad_input_is_reported() {
    assert!(levels(&[]).unwrap_err().starts_with("usage:"));
    assert!(levels(&[CELLAR, "paint", "1"]).unwrap_err().starts_with("usage:"));
    for text in ["-1", "", ".", "1.2.3", "1e3", "nan", "4294967296"] {
        let complaint = levels(&[CELLAR, "grow", text]).unwrap_err();
        assert!(complaint.starts_with(&format!("{text} isn't a length")));
    }
    assert!(levels(&["Cargo.toml", "distances"]).unwrap_err().starts_with("line 1 should be"));
    assert!(levels(&["missing.txt", "distances"]).unwrap_err().starts_with("missing.txt: "));
}

#[test]
fn a_radius_just_short_of_a_cell_leaves_it_out() {
    let grown = |radius| levels(&[CELLAR, "grow", radius]).unwrap();
    assert!(grown("0.99999999999999999") == grown("0"));
    // The root of 2 is 1.41421356237309504880…
    assert!(grown("1.41421356237309504") == grown("1"));
    assert!(grown("1.41421356237309505") == grown("1.5"));
}

#[test]
fn output_that_cannot_be_written_is_reported() {
    let closed = || {
        let (stream, _) = UnixStream::pair().unwrap();
        _ = stream.shutdown(Shutdown::Write);
        OwnedFd::from(stream)
    };
    let complaint = outcome(tool().args([CELLAR, "distances"]).stdout(closed())).unwrap_err();
    assert!(complaint.starts_with("can't print the map: "));
    assert_eq!(outcome(tool().stderr(closed())), Err(String::new()));
}

#[test]
fn an_argument_need_not_be_utf8() {
    let latin1 = OsStr::from_bytes(b"caf\xe9");
    let complaint = outcome(tool().arg(latin1).arg("distances")).unwrap_err();
    assert!(complaint.starts_with("caf\u{fffd}: "));
    let complaint = outcome(tool().args([CELLAR, "grow"]).arg(latin1)).unwrap_err();
    assert!(complaint.starts_with("caf\u{fffd} isn't a length"));

    // A Mac's disk won't take such a name.
    if cfg!(target_os = "linux") {
        let path = std::path::Path::new(env!("CARGO_TARGET_TMPDIR")).join(latin1);
        std::fs::copy(CELLAR, &path).unwrap();
        assert_eq!(outcome(tool().arg(path).arg("distances")), levels(&[CELLAR, "distances"]));
    }
}
