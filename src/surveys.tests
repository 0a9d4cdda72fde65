// Made-up surveys for the tests.

pub data Survey { columns: Size, rows: Size, elevations: List<F32> }

// Reads a picture with a character for each cell. Elevations run from 0 to 9 and then from a to z,
// and a dot is missing data.
pub fn drawn(picture: Str) -> Survey {
  lines = picture.lines()
  var elevations = List<F32>()
  for line in lines {
    for mark in line.bytes {
      elevations.push(if mark.to_digit(36) is some(height) { F32(height) } else { F32.nan() })
    }
  }

  Survey { columns: lines[0].size, rows: lines.size, elevations }
}
