//! Puts grids of a realistic size through each call. Set SIDE to try another size.

use mapper::{cell, Land, CELL_SIZE};
use std::time::{Duration, Instant};
use std::{env, f64::consts::TAU, sync::mpsc, thread};
use stet_drainage::{Catchment, Cell, Corner, Culvert, CulvertReport, Stream};

fn side() -> usize {
    env::var("SIDE").map_or(2000, |side| side.parse().unwrap())
}

/// The area inside a ring, in cells. It's negative for a hole.
fn enclosed_cells(ring: &[Corner]) -> i64 {
    ring.windows(2).map(|p| p[0].x * (p[1].y - p[0].y)).sum()
}

/// Makes a call, and prints how long it took.
fn timed<T>(name: &str, what: &str, call: impl FnOnce() -> T) -> T {
    let start = Instant::now();
    let result = call();
    println!("{name}: {what} in {:.1?}", start.elapsed());
    result
}

fn check_culverts(culverts: &[CulvertReport], land: &Land) {
    assert_eq!(culverts.len(), land.culverts.len());
    for (number, culvert) in culverts.iter().enumerate() {
        let intakes = culverts.iter().flat_map(|other| &other.intake);
        let above = intakes.filter(|other| other.next == Some(number));
        let own = culvert.intake.as_ref();
        assert_eq!(
            own.map_or(0.0, |intake| intake.area - intake.direct_area),
            above.map(|other| other.area).sum()
        );
    }
}

const MIN_LENGTH: f64 = 50.0;

fn count_long(streams: &[Stream]) -> usize {
    let lengths = streams.iter().map(|stream| stream.length);
    lengths.filter(|&length| length >= MIN_LENGTH).count()
}

/// With no least area, every cell is a stream, so the mouths share out the whole map.
fn check_mouths(mouths: &[Stream], land: &Land) {
    let total: f64 = mouths.iter().map(|mouth| mouth.area).sum();
    assert_eq!(total, (land.side as f64 * CELL_SIZE).powi(2));
}

fn check_catchment(catchment: &Catchment, area: f64) {
    let pieces = catchment.boundary.pieces.iter();
    let rings = pieces.flat_map(|piece| piece.holes.iter().chain([&piece.outline]));
    let enclosed: i64 = rings.map(|ring| enclosed_cells(ring)).sum();
    assert_eq!(catchment.area, area);
    assert_eq!(catchment.area, enclosed as f64 * CELL_SIZE * CELL_SIZE);
}

fn exercise(name: &str, land: Land) {
    let terrain = timed(name, "built", || land.terrain().unwrap());
    let culverts = timed(name, "culverts", || terrain.culverts().unwrap());
    check_culverts(&culverts, &land);

    let long_count = count_long(&timed(name, "streams with a least length", || {
        terrain.streams_at_least(0.0, MIN_LENGTH).unwrap()
    }));
    let mut streams = timed(name, "streams", || terrain.streams(0.0).unwrap());
    assert_eq!(count_long(&streams), long_count);
    streams.retain(|stream| stream.flows_into.is_none());
    check_mouths(&streams, &land);

    let largest = streams.iter().max_by_key(|each| each.area as u64).unwrap();
    let mouth = largest.cells.last().unwrap();
    let (_, catchment) = timed(name, "largest catchment", || {
        terrain.catchment_near(mouth, 0.0, f64::INFINITY).unwrap()
    });
    check_catchment(&catchment, largest.area);

    assert_eq!(terrain.flow_path(&largest.cells[0]).unwrap(), largest.cells);
    let filled = terrain.filled_elevations().unwrap();
    assert_eq!(filled.len(), land.elevations.len());
}

#[test]
fn a_valley() {
    exercise("valley", Land::valley(side()));
}

#[test]
fn a_plateau() {
    exercise("plateau", Land::plateau(side()));
}

fn canal() -> Land {
    let last = (side() - 1) as f64;
    Land::from_fn(side(), |x, y| {
        let is_edge = x == 0.0 || y == 0.0 || x == last || y == last;
        let opening = if y % 4.0 == 0.0 { 1.0 } else { last - 1.0 };
        let is_wall = is_edge || (y % 2.0 == 0.0 && x != opening);
        f64::from(is_wall && (x, y) != (0.0, 1.0))
    })
}

#[test]
fn a_level_canal_that_winds_over_the_whole_map() {
    exercise("canal", canal());
}

/// Scatters a thousand culverts, each of which runs `length` rows to the south.
fn with_culverts(mut land: Land, length: i64) -> Land {
    let side = land.side as i64;
    for i in 0..1000 {
        let (column, row) = (i * side / 1000, i * 617 % 1000 * (side - length) / 1000);
        land.culverts.push(Culvert {
            a: cell(column, row),
            b: cell(column, row + length),
        });
    }
    land
}

#[test]
fn a_plateau_with_a_thousand_long_culverts() {
    let land = with_culverts(Land::plateau(side()), side() as i64 / 3);
    exercise("plateau with culverts", land);
}

#[test]
fn a_canal_with_a_thousand_short_culverts() {
    exercise("canal with culverts", with_culverts(canal(), 6));
}

/// Fails after ten seconds, without waiting for a build that could take minutes.
fn expect_ready_in_seconds(name: &str, land: Land, radius: f64) {
    let (start, (sender, receiver)) = (Instant::now(), mpsc::channel());
    thread::spawn(move || sender.send(land.terrain_within(radius).map(drop).is_ok()));
    let outcome = receiver.recv_timeout(Duration::from_secs(10));
    assert_eq!(outcome, Ok(true), "{name}, with a radius of {radius}");
    println!("{name}, radius {radius}: built in {:.1?}", start.elapsed());
}

fn level_ground() -> Land {
    Land::from_fn(1000, |_, _| 5.0)
}

#[test]
fn a_thousand_culverts_with_a_wide_radius() {
    for radius in [2_000.0, f64::INFINITY] {
        let mut valley = Land::valley(1000);
        for height in valley.elevations.iter_mut().filter(|each| each.is_nan()) {
            *height = 150.0;
        }
        expect_ready_in_seconds("valley", with_culverts(valley, 4), radius);
        expect_ready_in_seconds("level ground", with_culverts(level_ground(), 4), radius);
    }
}

/// The time mustn't hang on where the ends lie, on how many there are, or on whether they have data.
#[test]
fn any_layout_of_culverts_with_a_wide_radius() {
    fn on_ring(i: i64) -> Cell {
        let (down, across) = (i as f64 * TAU / 2000.0).sin_cos();
        let [column, row] = [across, down].map(|part| (500.0 + 490.0 * part) as i64);
        cell(column, row)
    }
    let layouts: [(&str, i64, fn(i64) -> Cell); 5] = [
        ("along a road", 1000, |i| cell(i / 2, 498 + i % 2 * 4)),
        ("along a diagonal", 250, |i| cell(2 * i, 2 * i)),
        ("in a ring", 1000, on_ring),
        ("in a corner", 1000, |i| cell(i % 45 * 3, i / 45 * 3)),
        ("everywhere", 50_000, |i| cell(i % 333 * 3, i / 333 * 3)),
    ];

    for (name, count, end) in layouts {
        for (radius, has_data) in [
            (2_000.0, true),
            (f64::INFINITY, true),
            (f64::INFINITY, false),
        ] {
            let mut land = level_ground();
            for i in 0..count {
                let (a, b) = (end(2 * i), end(2 * i + 1));
                if !has_data {
                    land.elevations[(a.row * 1000 + a.column) as usize] = f32::NAN;
                }
                land.culverts.push(Culvert { a, b });
            }
            expect_ready_in_seconds(name, land, radius);
        }
    }
}

/// Following each inlet's water to the spill would take a thousand times as long as one path.
#[test]
fn a_thousand_culverts_in_one_long_pit() {
    let mut land = canal();
    let side = land.side as i64;
    land.elevations[land.side] = 0.5;
    for i in 0..1000 {
        let (column, row) = (
            2 + i * 617 % 1000 * (side - 5) / 1000,
            (i * (side - 3) / 1000) | 1,
        );
        let (a, b) = (cell(column, row), cell(column + 1, row));
        land.culverts.push(Culvert { a, b });
    }
    let terrain = land.terrain().unwrap();

    let start = Instant::now();
    let culverts = terrain.culverts().unwrap();
    let listed = start.elapsed();
    println!("one long pit: culverts in {listed:.1?}");
    assert!(listed < Duration::from_secs(2));
    for culvert in culverts {
        let pit = culvert.intake.unwrap().pit.unwrap();
        assert_eq!((pit.depth, pit.spill), (0.5, cell(0, 1)));
    }
}
