//! A small level-building tool. It reads a map in which # is a wall and . is floor, and prints
//! what one of the library's calls makes of it.

use std::error::Error;
use std::io::{stderr, stdout, Write};
use std::process::ExitCode;
use stet_distances::{self as distances, Grid, Length, Route};

const USAGE: &str = "usage: levels MAP distances|signed
       levels MAP grow|shrink|close|round RADIUS
       levels MAP ridge MIN_GAP
       levels MAP regions RADIUS
       levels MAP reach X Y
       levels MAP route X Y X Y";

type Result<T> = std::result::Result<T, Box<dyn Error>>;

struct Level {
    grid: Grid,
    walls: Vec<u8>,
}

impl Level {
    fn parse(text: &str) -> Result<Level> {
        let width = text.lines().next().map_or(0, str::len);
        if width == 0 {
            return Err("the map's first line is empty".into());
        }
        let mut walls = Vec::new();
        for (index, line) in text.lines().enumerate() {
            if line.len() != width || !line.bytes().all(|cell| cell == b'#' || cell == b'.') {
                return Err(format!("line {} should be {width} cells of # or .", index + 1).into());
            }
            walls.extend(line.bytes().map(|cell| u8::from(cell == b'#')));
        }
        let grid = Grid::with_defaults(width.try_into()?, (walls.len() / width).try_into()?);
        Ok(Level { grid, walls })
    }

    /// Each cell's squared distance from a wall, and that wall's index.
    fn measure(&self) -> Result<(Vec<u32>, Vec<u32>)> {
        let (mut squared, mut nearest) = (vec![0; self.walls.len()], vec![0; self.walls.len()]);
        distances::measure(&self.grid, &self.walls, &mut squared, &mut nearest)?;
        Ok((squared, nearest))
    }

    /// The index of the cell at a position, which counts from 0 at the top left.
    fn cell_at(&self, x: &str, y: &str) -> Result<u32> {
        let Grid { width, height, .. } = self.grid;
        let below = |text: &str, limit: u32| {
            let is_digits = text.bytes().all(|byte| byte.is_ascii_digit());
            text.parse::<u32>().ok().filter(|&number| is_digits && number < limit)
        };
        let (Some(column), Some(row)) = (below(x, width), below(y, height)) else {
            let (right, bottom) = (width - 1, height - 1);
            return Err(format!("{x} {y} isn't a position from 0 0 to {right} {bottom}").into());
        };
        Ok((u64::from(row) * u64::from(width) + u64::from(column)).try_into()?)
    }

    fn draw_distances(&self) -> Result<String> {
        let (squared, _) = self.measure()?;
        Ok(self.draw(|cell| distance_symbol(squared[cell])))
    }

    fn draw_signed(&self) -> Result<String> {
        let (mut signed, mut nearest) = (vec![0; self.walls.len()], vec![0; self.walls.len()]);
        distances::measure_signed(&self.grid, &self.walls, &mut signed, &mut nearest)?;
        Ok(self.draw(|cell| signed_symbol(signed[cell])))
    }

    fn draw_ridge(&self, min_gap: &Length) -> Result<String> {
        let (_, nearest) = self.measure()?;
        let mut ridge = vec![0; nearest.len()];
        distances::trace_ridge(&self.grid, &nearest, min_gap, &mut ridge)?;
        Ok(self.draw(|cell| if ridge[cell] == 1 { 'o' } else { symbol(self.walls[cell]) }))
    }

    fn draw_reshaped(&self, command: &str, radius: &Length) -> Result<String> {
        let reshape = match command {
            "grow" => distances::grow,
            "shrink" => distances::shrink,
            "close" => distances::close_cracks,
            "round" => distances::round_off,
            _ => return Err(USAGE.into()),
        };
        let mut walls = vec![0; self.walls.len()];
        reshape(&self.grid, &self.walls, radius, &mut walls)?;
        Ok(self.draw(|cell| symbol(walls[cell])))
    }

    fn draw_regions(&self, radius: &Length) -> Result<String> {
        let (squared, _) = self.measure()?;
        let mut regions = vec![0; squared.len()];
        let count = distances::find_regions(&self.grid, &squared, radius, &mut regions)?;
        let picture = self.draw(|cell| match regions[cell] {
            0 => symbol(self.walls[cell]),
            number => char::from(b'a' + ((number - 1) % 26) as u8),
        });
        Ok(format!("{picture}regions {count}\n"))
    }

    fn draw_reach(&self, x: &str, y: &str) -> Result<String> {
        let (squared, _) = self.measure()?;
        let (mut starts, mut reach) = (vec![0; squared.len()], vec![0; squared.len()]);
        starts[self.cell_at(x, y)? as usize] = 1;
        distances::measure_reach(&self.grid, &squared, &starts, &mut reach)?;
        Ok(self.draw(|cell| match reach[cell] {
            0 => symbol(self.walls[cell]),
            clearance => distance_symbol(clearance),
        }))
    }

    fn draw_route(&self, x: &str, y: &str, goal_x: &str, goal_y: &str) -> Result<String> {
        let (squared, _) = self.measure()?;
        let (start, goal) = (self.cell_at(x, y)?, self.cell_at(goal_x, goal_y)?);
        let mut way = vec![0; squared.len()];
        let route = distances::find_route(&self.grid, &squared, start, goal, &mut way)?;
        let Some(Route { clearance, length, choke }) = route else {
            return Ok(self.draw(|cell| symbol(self.walls[cell])) + "no route\n");
        };
        let picture = self.draw(|cell| match way[cell] {
            0 => symbol(self.walls[cell]),
            _ if cell == choke as usize => 'X',
            _ => 'o',
        });
        let (column, row) = (choke % self.grid.width, choke / self.grid.width);
        Ok(format!("{picture}clearance {clearance} length {length} choke {column} {row}\n"))
    }

    fn draw(&self, symbol_at: impl Fn(usize) -> char) -> String {
        let width = self.grid.width as usize;
        let rows = (0..self.walls.len()).step_by(width);
        rows.flat_map(|start| (start..start + width).map(&symbol_at).chain(['\n'])).collect()
    }
}

fn symbol(wall: u8) -> char {
    if wall == 0 {
        '.'
    } else {
        '#'
    }
}

/// Shows a squared distance as the distance, rounded down, or as + from 10 up.
fn distance_symbol(squared: u32) -> char {
    match (1..=10).take_while(|n| n * n <= squared).count() {
        0 => '#',
        10 => '+',
        distance => char::from(b'0' + distance as u8),
    }
}

/// Shows floor as `distance_symbol` does, and a wall's depth as a to i, or as # from 10 up.
fn signed_symbol(signed: i32) -> char {
    match distance_symbol(signed.unsigned_abs()) {
        floor if signed > 0 => floor,
        digit @ '1'..='9' => char::from(digit as u8 - b'1' + b'a'),
        _ => '#',
    }
}

/// Reads a number of cells, such as 2 or 1.5.
fn parse_length(text: &str) -> Result<Length> {
    let (whole, fraction) = text.split_once('.').unwrap_or((text, ""));
    let digits = whole.chars().chain(fraction.chars()).map(|digit| digit.to_digit(10));
    let is_in_range = text.parse::<f64>().is_ok_and(|cells| cells <= u32::MAX.into());
    match digits.collect::<Option<Vec<u32>>>() {
        Some(digits) if is_in_range => Ok(Length::Squared(square(&digits, fraction.len()))),
        _ => Err(format!("{text} isn't a length from 0 to {}, such as 1.5", u32::MAX).into()),
    }
}

/// The square of a decimal that has `places` digits after its point, rounded down. This multiplies
/// digit by digit, since a float could round the length past a cell.
fn square(digits: &[u32], places: usize) -> u64 {
    let mut sums = vec![0; 2 * digits.len()];
    for (i, a) in digits.iter().rev().enumerate() {
        for (j, b) in digits.iter().rev().enumerate() {
            sums[i + j] += u64::from(a * b);
        }
    }
    let (fraction, whole) = sums.split_at(2 * places);
    let carry = fraction.iter().fold(0, |carry, sum| (carry + sum) / 10);
    whole.iter().rev().fold(0, |total, sum| total * 10 + sum) + carry
}

fn run() -> Result<()> {
    let args: Vec<_> = std::env::args_os().skip(1).collect();
    let (path, words) = args.split_first().ok_or(USAGE)?;
    let read = || {
        let complaint = |error| format!("{}: {error}", path.to_string_lossy());
        Level::parse(&std::fs::read_to_string(path).map_err(complaint)?)
    };
    let words: Vec<_> = words.iter().map(|word| word.to_string_lossy()).collect();
    let picture = match &words[..] {
        [command] if command == "distances" => read()?.draw_distances(),
        [command] if command == "signed" => read()?.draw_signed(),
        [command, min_gap] if command == "ridge" => read()?.draw_ridge(&parse_length(min_gap)?),
        [command, radius] if command == "regions" => read()?.draw_regions(&parse_length(radius)?),
        [command, x, y] if command == "reach" => read()?.draw_reach(x, y),
        [command, x, y, to_x, to_y] if command == "route" => read()?.draw_route(x, y, to_x, to_y),
        [command, radius] => read()?.draw_reshaped(command, &parse_length(radius)?),
        _ => Err(USAGE.into()),
    }?;
    let printed = stdout().write_all(picture.as_bytes()).and_then(|()| stdout().flush());
    printed.map_err(|error| format!("can't print the map: {error}").into())
}

fn main() -> ExitCode {
    match run() {
        Ok(()) => ExitCode::SUCCESS,
        Err(error) => {
            // If even this can't be written, the exit code still tells.
            _ = writeln!(stderr(), "{error}");
            ExitCode::FAILURE
        }
    }
}

#[cfg(test)]
mod tests {
    use super::*;

    /// Tries the decimals on each side of a cell's distance, with up to 19 digits.
    #[test]
    fn a_length_reaches_just_the_squared_distances_within_it() {
        let large = (7..=40).map(|power| 3u128.pow(power));
        for distance in (0..2000).chain(large) {
            for places in 0..=18 {
                let scale = 10u128.pow(places as u32);
                let Some(scaled) = distance.checked_mul(scale * scale) else { break };
                for digits in [scaled.isqrt(), scaled.isqrt() + 1] {
                    let text = format!("{}.{:0places$}", digits / scale, digits % scale);
                    let square = (digits * digits / (scale * scale)).try_into().unwrap();
                    assert_eq!(parse_length(&text).unwrap(), Length::Squared(square), "{text}");
                }
            }
        }
    }
}
