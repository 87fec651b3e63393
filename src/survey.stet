// A grid of measured depths. The bed is taken to be level within each cell.
import ./geometry { Bounds, Point }
import ./units { Depth }

// Columns count from the west and rows from the north, as in the file.
pub data Grid { columns: Size, rows: Size, west: F64, north: F64, cell_size: F64 }
  where columns >= 1 and rows >= 1

// A rectangle of cells, which may reach off the grid.
pub data Block { column: Int, row: Int, columns: Int, rows: Int }

// Cuts its longer side in two.
pub fn Block.halves(self) -> [Block; 2] {
  if @columns > @rows {
    half = @columns / 2
    [
      Block { ..self, columns: half },
      Block { ..self, column: @column + half, columns: @columns - half },
    ]
  } else {
    half = @rows / 2
    [Block { ..self, rows: half }, Block { ..self, row: @row + half, rows: @rows - half }]
  }
}

pub fn Grid.bounds_of(self, block: Block) -> Bounds {
  Bounds {
    west: @west + F64(block.column) * @cell_size,
    south: @north - F64(block.row + block.rows) * @cell_size,
    east: @west + F64(block.column + block.columns) * @cell_size,
    north: @north - F64(block.row) * @cell_size,
  }
}

pub fn Grid.bounds(self) -> Bounds {
  @bounds_of(Block { column: 0, row: 0, columns: @columns, rows: @rows })
}

pub fn Grid.block_over(self, bounds: Bounds) -> Block {
  (column, row) = @cell_at(Point { x: bounds.west, y: bounds.north })
  (last_column, last_row) = @cell_at(Point { x: bounds.east, y: bounds.south })
  Block { column, row, columns: last_column - column + 1, rows: last_row - row + 1 }
}

pub fn Grid.overlaps(self, block: Block) -> Bool {
  -block.columns < block.column < @columns and -block.rows < block.row < @rows
}

// Returns the middle of the cell that has this position in the file.
pub fn Grid.center(self, cell: Size) -> Point {
  Point {
    x: @west + (F64(cell % @columns) + 0.5) * @cell_size,
    y: @north - (F64(cell / @columns) + 0.5) * @cell_size,
  }
}

// A point on a line between two cells belongs to the one to its east or south.
pub fn Grid.cell_at(self, point: Point) -> (Int, Int) {
  column = ((point.x - @west) / @cell_size).floor()
  row = ((@north - point.y) / @cell_size).floor()
  (column.to_int_clamped(), row.to_int_clamped())
}

pub fn Grid.has(self, point: Point) -> Bool {
  (column, row) = @cell_at(point)
  0 <= column < @columns and 0 <= row < @rows
}

// Which way a grid's values count from chart datum.
pub type Values = depths | elevations

pub data DepthRange { least: Depth, greatest: Depth }

pub type Survey {
  pub readonly grid: Grid,
  // Row by row. An unsurveyed cell is none.
  pub readonly soundings: List<Depth?>,
  // How its file was read. The soundings are depths either way.
  pub readonly read_as: Values,
  // That of the soundings, if there are any.
  pub readonly depth_range: DepthRange?,
  pub readonly is_mostly_dry: Bool,
}
  claim is_range_of(@depth_range, @soundings)

// Whether it runs from the least of the soundings to the greatest, or is none if there are none.
spec fn is_range_of(range: DepthRange?, soundings: [Depth?]) -> Bool {
  some(DepthRange { least, greatest }) = range
    else return every sounding in soundings { sounding is none }
  (any sounding in soundings { sounding == least })
    and (any sounding in soundings { sounding == greatest })
    and every sounding in soundings {
      if sounding is some(depth) { least <= depth <= greatest }
    }
}

pub fn Survey.new(grid: Grid, take soundings: List<Depth?>, read_as: Values = :depths) -> Survey {
  require soundings.size == grid.columns * grid.rows
  claim identical(result.grid, grid) and result.soundings == soundings

  depth_range = range_of(soundings)
  dry = soundings.count(sounding => sounding is some(depth) and depth < 0)
  is_mostly_dry = 2 * dry > soundings.count(sounding => sounding is not none)
  Survey { grid, soundings, read_as, depth_range, is_mostly_dry }
}

fn range_of(soundings: [Depth?]) -> DepthRange? {
  claim is_range_of(result, soundings)

  var range: DepthRange? = none
  for sounding in soundings {
    depth = sounding else continue
    so_far = range else DepthRange { least: depth, greatest: depth }
    range = DepthRange { least: min(so_far.least, depth), greatest: max(so_far.greatest, depth) }
  }

  range
}

// Returns none for an unsurveyed cell, and for one that's off the grid.
pub fn Survey.sounding(self, column: Int, row: Int) -> Depth? {
  if not (0 <= column < @grid.columns and 0 <= row < @grid.rows) { return none }
  @soundings[row * @grid.columns + column]
}

// Returns whether every cell of the block has a sounding.
pub fn Survey.covers(self, block: Block) -> Bool {
  for row in block.row..block.row + block.rows {
    for column in block.column..block.column + block.columns {
      if @sounding(column, row) is none { return false }
    }
  }

  true
}

pub fn Survey.bed_at(self, point: Point) -> Depth? {
  (column, row) = @grid.cell_at(point)
  @sounding(column, row)
}
