import ./grids { Cell }

// Why a call was refused. A source is named by its index in the list of sources.
pub type Problem =
  | bad_size
  | bad_spacing
  | wrong_count(expected: Size, given: Size)
  | bad_speed(Cell)
  | bad_level(Cell)
  | source_off_grid(Size)
  | source_blocked(Size)
  | bad_start(Size)
  | bad_limit
  | overflow(Cell)
  | bad_tolerance

pub Problem is Shown {
  fn text(self) -> Text {
    match self {
      :bad_size => "a grid's columns, rows and cells must each number from 0 to 2^56"
      :bad_spacing => "a grid's spacings must be positive, and its sides finite"
      :wrong_count(expected, given) => "expected {expected} values, one for each cell, not {given}"
      :bad_speed(cell) => "the speed at {cell} is negative or isn't finite"
      :bad_level(cell) => "the level at {cell} isn't finite"
      :source_off_grid(at) => "source {at} is off the grid"
      :source_blocked(at) => "source {at} is on a cell with zero speed"
      :bad_start(at) => "the start time of source {at} isn't finite"
      :bad_limit => "the limit isn't a number"
      :overflow(cell) => "the result at {cell} is too large for an F64"
      :bad_tolerance => "the tolerance is negative or isn't a number"
    }
  }
}
