//! The mapping tool's side of the work: it makes up land to try the library on.

use stet_drainage::{stet, Cell, Culvert, Terrain, TerrainWithCulvertsFailure};

/// The side of a cell, in meters.
pub const CELL_SIZE: f64 = 10.0;

/// How far the end of a culvert may move, in meters.
const CULVERT_RADIUS: f64 = 20.0;

/// A dip in a road is lower than this many cells on each side of it. That passes over small bumps,
/// and keeps culverts over twice `CULVERT_RADIUS` apart, so their ends never want the same cell.
const DIP_REACH: usize = 4;

/// A square grid of elevations, row by row, and its culverts.
pub struct Land {
    pub side: usize,
    pub elevations: Vec<f32>,
    pub culverts: Vec<Culvert>,
}

impl Land {
    /// Takes each elevation from `height(column, row)`.
    pub fn from_fn(side: usize, height: impl Fn(f64, f64) -> f64) -> Land {
        let elevations = (0..side * side)
            .map(|i| height((i % side) as f64, (i / side) as f64) as f32)
            .collect();
        Land {
            side,
            elevations,
            culverts: Vec::new(),
        }
    }

    /// A winding valley among hills that falls to the south, with a flat lake halfway down it and
    /// a hole in the survey on its eastern side.
    pub fn valley(side: usize) -> Land {
        Land::from_fn(side, |column, row| {
            let (x, y) = (column / side as f64, row / side as f64);
            if (x - 0.72).hypot(y - 0.3) < 0.03 {
                return f64::NAN;
            }

            let from_river = (x - 0.5 - 0.08 * (9.0 * y).sin()).abs();
            let height = 220.0 * from_river + 120.0 * (1.0 - y) + 70.0 * hills(x, y);
            if (0.4..0.62).contains(&y) {
                height.max(104.0)
            } else {
                height
            }
        })
    }

    /// A dead-flat tableland, whose rough sides fall to a plain.
    pub fn plateau(side: usize) -> Land {
        Land::from_fn(side, |column, row| {
            let (x, y) = (column / side as f64, row / side as f64);
            (300.0 - 600.0 * (x - 0.5).hypot(y - 0.5) + 110.0 * hills(x, y)).clamp(40.0, 240.0)
        })
    }

    /// Adds a road on a 3 m bank along a row, with a culvert roughly at each dip.
    pub fn with_road(mut self, row: usize) -> Land {
        let road = &mut self.elevations[row * self.side..][..self.side];
        for (start, stretch) in road.windows(2 * DIP_REACH + 1).enumerate() {
            let middle = stretch[DIP_REACH];
            if (0..stretch.len()).all(|i| i == DIP_REACH || middle < stretch[i]) {
                let (column, row) = ((start + DIP_REACH) as i64, row as i64);
                self.culverts.push(Culvert {
                    a: cell(column, row - 2),
                    b: cell(column, row + 2),
                });
            }
        }
        for height in road {
            *height += 3.0;
        }
        self
    }

    pub fn terrain(&self) -> Result<Terrain, stet::Error<TerrainWithCulvertsFailure>> {
        self.terrain_within(CULVERT_RADIUS)
    }

    /// The same, with another radius for the ends of the culverts.
    pub fn terrain_within(
        &self,
        radius: f64,
    ) -> Result<Terrain, stet::Error<TerrainWithCulvertsFailure>> {
        Terrain::with_culverts(
            self.side,
            self.side,
            CELL_SIZE,
            &self.elevations,
            None,
            &self.culverts,
            radius,
        )
    }
}

pub fn cell(column: i64, row: i64) -> Cell {
    Cell { column, row }
}

/// Bumps of several sizes, which add up to less than 1.
fn hills(x: f64, y: f64) -> f64 {
    (1..=7)
        .map(|octave| f64::from(1 << octave))
        .map(|scale| noise(3.0 * scale * x + scale, 3.0 * scale * y) / scale)
        .sum()
}

/// Blends smoothly between fixed random heights, from 0 to 1, at whole coordinates.
fn noise(x: f64, y: f64) -> f64 {
    let corner = |right: u64, down: u64| {
        let hash =
            ((x as u64 + right) << 32 | (y as u64 + down)).wrapping_mul(0x9e37_79b9_7f4a_7c15);
        ((hash ^ hash >> 29).wrapping_mul(0xbf58_476d_1ce4_e5b9) >> 40) as f64 / f64::from(1 << 24)
    };
    let blend = |a: f64, b: f64, t: f64| a + (b - a) * t * t * (3.0 - 2.0 * t);
    let along_row = |down| blend(corner(0, down), corner(1, down), x.fract());
    blend(along_row(0), along_row(1), y.fract())
}
