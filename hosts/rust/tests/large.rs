//! Puts grids of a realistic size through each call. Set SIDE to try another size.

use mapper::{Land, CELL_SIZE};
use std::{env, time::Instant};
use stet_drainage::Corner;

fn side() -> usize {
    env::var("SIDE").map_or(2000, |side| side.parse().unwrap())
}

/// The area inside a ring, in cells. It's negative for a hole.
fn enclosed_cells(ring: &[Corner]) -> i64 {
    ring.windows(2).map(|p| p[0].x * (p[1].y - p[0].y)).sum()
}

fn exercise(name: &str, land: Land) {
    let start = Instant::now();
    let terrain = land.terrain().unwrap();
    let built = start.elapsed();

    // With no least area, every cell is a stream, so the mouths share out the whole map.
    let mut mouths = terrain.streams(0.0).unwrap();
    mouths.retain(|stream| stream.flows_into.is_none());
    let total: f64 = mouths.iter().map(|mouth| mouth.area).sum();
    assert_eq!(total, (land.side as f64 * CELL_SIZE).powi(2));

    let largest = mouths.iter().max_by_key(|mouth| mouth.area as u64).unwrap();
    let mouth = largest.cells.last().unwrap();
    let start = Instant::now();
    let (_, catchment) = terrain.catchment_near(mouth, 0.0, f64::INFINITY).unwrap();
    println!(
        "{name}: built in {built:.1?}, largest catchment in {:.1?}",
        start.elapsed()
    );

    let pieces = catchment.boundary.pieces.iter();
    let rings = pieces.flat_map(|piece| piece.holes.iter().chain([&piece.outline]));
    let enclosed: i64 = rings.map(|ring| enclosed_cells(ring)).sum();
    assert_eq!(catchment.area, largest.area);
    assert_eq!(catchment.area, enclosed as f64 * CELL_SIZE * CELL_SIZE);
    assert_eq!(terrain.flow_path(&largest.cells[0]).unwrap(), largest.cells);
    assert_eq!(
        terrain.filled_elevations().unwrap().len(),
        land.elevations.len()
    );
}

#[test]
fn a_valley() {
    exercise("valley", Land::valley(side()));
}

#[test]
fn a_plateau() {
    exercise("plateau", Land::plateau(side()));
}

#[test]
fn a_level_canal_that_winds_over_the_whole_map() {
    let last = (side() - 1) as f64;
    let land = Land::from_fn(side(), |x, y| {
        let is_edge = x == 0.0 || y == 0.0 || x == last || y == last;
        let opening = if y % 4.0 == 0.0 { 1.0 } else { last - 1.0 };
        let is_wall = is_edge || (y % 2.0 == 0.0 && x != opening);
        f64::from(is_wall && (x, y) != (0.0, 1.0))
    });
    exercise("canal", land);
}
