// The paper's rough surface, which is the same each time that it's drawn.

const side = 256

// Heights from -1 to 1, for a square that repeats across the sheet.
pub type Grain { heights: List<F64> }

pub fn Grain.new() -> Grain {
  Grain { heights: List.filled_by(side * side, at => height(at % side, at / side)) }
}

pub fn Grain.at(self, x: Int, y: Int) -> F64 { @heights[y % side * side + x % side] }

fn height(x: Int, y: Int) -> F64 {
  0.4 * bumps(x, y, 1) + 0.4 * bumps(x, y, 2) + 0.2 * bumps(x, y, 4)
}

// Random heights that are `spacing` cells apart, with even slopes between them.
fn bumps(x: Int, y: Int, spacing: Int) -> F64 {
  (column, row) = (x / spacing, y / spacing)
  (across, down) = (F64(x % spacing) / F64(spacing), F64(y % spacing) / F64(spacing))
  upper = noise(column, row, spacing) * (1.0 - across) + noise(column + 1, row, spacing) * across
  lower =
    noise(column, row + 1, spacing) * (1.0 - across) + noise(column + 1, row + 1, spacing) * across
  upper * (1.0 - down) + lower * down
}

fn noise(column: Int, row: Int, spacing: Int) -> F64 {
  period = side / spacing
  var hash = u32.wrap((spacing * side + row % period) * side + column % period) *% 0x9e37_79b1
  hash = (hash ^ (hash >> 15)) *% 0x85eb_ca6b
  hash = (hash ^ (hash >> 13)) *% 0xc2b2_ae35
  F64(hash >> 16) / 32_767.5 - 1.0
}
