// Decides which label claims each settled cell.
//
// A cell takes the label of a neighbor that its time came from. If there are two, and they differ,
// a border runs between them, and has to go around one side of the cell. Always favoring the one
// with more weight would snap a slanted border to a row or a column, however fine the grid. So a
// border is drawn as a slanted line is drawn in pixels: it follows the front's direction, and what
// it's rounded by in one cell is carried on to the next.

part labeling_rules

import ./marching { Front, Seed }

// This is any Int. The range is for proofs, in which an Int has no limit.
pub type Label = Int where Int.min_value() <= it <= Int.max_value()

pub data Stake { label: Int, border: Border }

// Which way a border leaves a cell, if one came to it. It carries the weight that rounding owes to
// the label on its row's side, from about -0.5 to 0.5.
pub type Border = absent | along_row(F32) | along_column(F32)

fn Stake.new(label: Int) -> Stake { Stake { label, border: :absent } }

// Returns a label for each cell, which means nothing unless the cell is settled. `labels` has one
// for each seed.
pub fn owners(front: Front, seeds: [Seed], labels: [Label]) -> List<Int> {
  require labels.size == seeds.size
  proved require front.is_traceable() and front.keeps_up_with(seeds)
  claim are_owners(result, front, seeds, labels)
  claim follow_the_front(result, front)

  var stakes = first_stakes(front, seeds, labels)
  for at, index in front.order {
    invariant every other, stake in stakes {
      if front.rank(other) < at {
        identical(stake, stake_of(front, seeds, labels, other))
      } else {
        identical(stake, first_stake(front, seeds, labels, other, 0))
      }
    }

    upwind = front.upwind(index)
    in_row = stakes[index + upwind.x]
    in_column = stakes[index + upwind.y * front.grid.columns]
    stakes[index] = match (upwind.x, upwind.y) {
      (0, 0) => stakes[index]
      (_, 0) => Stake(in_row.label)
      (0, _) => Stake(in_column.label)
      else => contest(in_row, in_column, upwind.x_weight)
    }
  }

  stakes.map(stake => stake.label)
}

// Does the same for an accurate front, which chose each cell's source as it went.
pub fn owners_by_origin(front: Front, labels: [Label]) -> List<Int> {
  proved require front.is_accurate() and front.is_traceable()
  proved require labels.size == front.origins().size
  claim follow_the_front(result, front)
  claim every index, owner in result {
    if front.has_settled(index) { owner == labels[front.ray(index).origin] }
  }

  var owners = List.filled(front.grid.cell_count, 0)
  for at, index in front.order {
    invariant every other, owner in owners {
      if front.rank(other) < at { owner == labels[front.ray(other).origin] }
    }

    owners[index] = labels[front.ray(index).origin]
  }

  owners
}

// Returns a stake for each cell, which has a seed's label wherever one set the cell's time.
fn first_stakes(front: Front, seeds: [Seed], labels: [Label]) -> List<Stake> {
  require labels.size == seeds.size
  proved require front.keeps_up_with(seeds)
  claim result.size == front.grid.cell_count
  claim every index, stake in result {
    identical(stake, first_stake(front, seeds, labels, index, 0))
  }

  var stakes = List.filled(front.grid.cell_count, Stake(0))

  // This goes in reverse so that the first of two equal seeds wins.
  for position, seed in reverse seeds {
    invariant every index, stake in stakes {
      identical(stake, first_stake(front, seeds, labels, index, position))
    }

    if front.time(seed.index) == seed.time { stakes[seed.index] = Stake(labels[position]) }
  }

  stakes
}

// Chooses between the labels of a cell's two upwind neighbors.
pub fn contest(in_row: Stake, in_column: Stake, row_weight: F32) -> Stake {
  claim result.label == in_row.label or result.label == in_column.label

  if in_row.label == in_column.label { return Stake(in_row.label) }

  // A border only comes here if it left a neighbor this way. Where two do, a narrow region has
  // ended, and they go on as one.
  owed: F32 = match (in_row.border, in_column.border) {
    (:along_row(first), :along_column(second)) => (first + second) / 2.0
    (:along_row(only), _) | (_, :along_column(only)) => only
    else => 0.0
  }

  weight = row_weight + owed
  if weight >= 0.5 {
    Stake { label: in_row.label, border: :along_row(weight - 1.0) }
  } else {
    Stake { label: in_column.label, border: :along_column(weight) }
  }
}
