//! Draws land and lines over it, as a BMP file.

use mapper::{Land, CELL_SIZE};

const PIXELS_PER_CELL: usize = 4;

pub type Color = [u8; 3];

pub struct Picture {
    side: usize,
    pixels: Vec<Color>,
}

impl Picture {
    /// Shades the land as if lit from the northwest. Missing data is black.
    pub fn of(land: &Land) -> Picture {
        let side = land.side * PIXELS_PER_CELL;
        let shade = |i: usize| {
            let (column, row) = (i % side / PIXELS_PER_CELL, i / side / PIXELS_PER_CELL);
            let height = land.elevations[row * land.side + column];
            let behind = land.elevations[row.max(1) * land.side + column.max(1) - land.side - 1];
            let light = 0.8 + 0.4 * (height - behind) / CELL_SIZE as f32;
            [190.0 + height / 4.0, 225.0, 175.0].map(|channel| (channel * light) as u8)
        };
        let pixels = (0..side * side).map(shade).collect();
        Picture { side, pixels }
    }

    /// Joins up points whose coordinates are in cells.
    pub fn line(&mut self, points: &[(f64, f64)], color: Color) {
        for pair in points.windows(2) {
            let (from, to) = (pair[0], pair[1]);
            let steps = ((to.0 - from.0).hypot(to.1 - from.1) * 8.0) as usize + 1;
            for t in (0..=steps).map(|step| step as f64 / steps as f64) {
                let pixel = |a: f64, b: f64| {
                    (((a + (b - a) * t) * PIXELS_PER_CELL as f64) as usize).min(self.side - 1)
                };
                let at = pixel(from.1, to.1) * self.side + pixel(from.0, to.0);
                self.pixels[at] = color;
            }
        }
    }

    pub fn to_bmp(&self) -> Vec<u8> {
        // The side is a multiple of 4, so the rows need no padding.
        let (side, size) = (self.side as u32, 54 + 3 * self.pixels.len() as u32);
        let header = [size, 0, 54, 40, side, side, 24 << 16 | 1, 0, 0, 0, 0, 0, 0];
        let mut bytes = b"BM".to_vec();
        bytes.extend(header.into_iter().flat_map(u32::to_le_bytes));
        for row in self.pixels.chunks(self.side).rev() {
            bytes.extend(row.iter().flat_map(|&[r, g, b]| [b, g, r]));
        }
        bytes
    }
}
