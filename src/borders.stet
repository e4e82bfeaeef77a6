// Decides who claims a cell whose time came from two neighbors with different claimants.
//
// A border runs between them, and has to go around one side of the cell. Always favoring the one
// with more weight would snap a slanted border to a row or a column, however fine the grid. So a
// border is drawn as a slanted line is drawn in pixels: it follows the front's direction, and what
// it's rounded by in one cell is carried on to the next.

// Who claims a cell. The plain march tells claimants apart by their labels, and the accurate one by
// their indexes in the list of sources.
pub data Stake { claimant: Int, border: Border }

// Which way a border leaves a cell, if one came to it. It carries the weight that rounding owes to
// the claimant on its row's side, from about -0.5 to 0.5.
pub type Border = absent | along_row(F32) | along_column(F32)

pub fn Stake.new(claimant: Int) -> Stake { Stake { claimant, border: :absent } }

// Chooses between the claimants of a cell's two upwind neighbors.
pub fn contest(in_row: Stake, in_column: Stake, row_weight: F32) -> Stake {
  claim result.claimant == in_row.claimant or result.claimant == in_column.claimant

  if in_row.claimant == in_column.claimant { return Stake(in_row.claimant) }

  // A border only comes here if it left a neighbor this way. Where two do, a narrow region has
  // ended, and they go on as one.
  owed: F32 = match (in_row.border, in_column.border) {
    (:along_row(first), :along_column(second)) => (first + second) / 2.0
    (:along_row(only), _) | (_, :along_column(only)) => only
    else => 0.0
  }

  weight = row_weight + owed
  if weight >= 0.5 {
    Stake { claimant: in_row.claimant, border: :along_row(weight - 1.0) }
  } else {
    Stake { claimant: in_column.claimant, border: :along_column(weight) }
  }
}
