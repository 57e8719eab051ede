// Finds which of many small discs hold a point. Each cell of a grid lists the discs that reach it.
import vectors { Vec2, vec2 }

const cells_per_side = 64

pub data Disc { center: Vec2<F64>, radius: F64 }

pub type DiscGrid {
  discs: List<Disc>,
  corner: Vec2<F64>,
  cells_per_unit: Vec2<F64>,
  // Cell n's discs are `members[starts[n]..starts[n + 1]]`.
  starts: List<u32> = [0],
  members: List<u16> = [],
}

// The grid spans the box from `low` to `high`. Whatever is outside it shares the cells on its edge.
pub fn DiscGrid.new(take discs: List<Disc>, low: Vec2<F64>, high: Vec2<F64>) -> DiscGrid {
  require discs.size <= 1 << 16

  cells_per_unit = (high - low).map(length => F64(cells_per_side) / length)
  var grid = DiscGrid { discs, corner: low, cells_per_unit }
  var cells = List.filled(cells_per_side * cells_per_side, List<u16>())
  for index, disc in grid.discs {
    (left, top) = grid.cell_at(disc.center - vec2(disc.radius, disc.radius))
    (right, bottom) = grid.cell_at(disc.center + vec2(disc.radius, disc.radius))
    for row in top..=bottom {
      for column in left..=right { cells[row * cells_per_side + column].push(u16(index)) }
    }
  }

  for cell in cells {
    grid.members.extend(cell)
    grid.starts.push(u32(grid.members.size))
  }

  grid
}

fn DiscGrid.cell_at(self, point: Vec2<F64>) -> (Int, Int) {
  cell = (point - @corner).times(@cells_per_unit)
  (cell.x.to_int_clamped(0, cells_per_side - 1), cell.y.to_int_clamped(0, cells_per_side - 1))
}

// Calls `f` with the index of each disc that holds the point, until it returns something.
pub inline fn DiscGrid.first_result<R: Owned>(self, point: Vec2<F64>, f: fn(Size) -> R?) -> R? {
  (column, row) = @cell_at(point)
  cell = row * cells_per_side + column
  for index in @members[@starts[cell]..@starts[cell + 1]] {
    disc = @discs[index]
    if (point - disc.center).length_squared() <= disc.radius * disc.radius {
      result = f(index)
      if result is not none { return result }
    }
  }

  none
}

pub fn DiscGrid.find(self, point: Vec2<F64>) -> Size? { @first_result(point, index => some(index)) }
