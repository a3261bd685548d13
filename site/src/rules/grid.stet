// The map is a grid of cells, each five yards across. The river flows toward the higher columns.

pub const columns = 240
pub const rows = 150

pub type Column = Int where 0 <= it < columns
pub type Row = Int where 0 <= it < rows
pub data Cell { x: Column, y: Row }

// Every trip begins with the steamer's bow at the berth, and ends when it reaches the port's
// column.
pub const berth = Cell { x: 20, y: 75 }
pub const port_column = 226

// Distances are compared as squares, which keeps the rules in whole numbers.
pub fn Cell.squared_distance(self, other: Cell) -> Int {
  (@x - other.x) * (@x - other.x) + (@y - other.y) * (@y - other.y)
}

// Depths are counted in tenths of a foot.
pub const foot = 10
pub const greatest_depth = 18 * foot
pub type Depth = Int where 0 <= it <= greatest_depth
