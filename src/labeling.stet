// Decides which label claims each settled cell.
//
// After a plain march, each cell takes the label of a neighbor that its time came from. The
// accurate march has already chosen each cell's source.

part labeling_rules

import ./borders { Stake, contest }
import ./marching { Front, Seed }

// This is any Int. The range is for proofs, in which an Int has no limit.
pub type Label = Int where Int.min_value() <= it <= Int.max_value()

// Returns a label for each cell, which means nothing unless the cell is settled. `labels` has one
// for each seed.
pub fn owners(front: Front, seeds: [Seed], labels: [Label]) -> List<Int> {
  require labels.size == seeds.size
  proved require front.is_traceable() and front.keeps_up_with(seeds)
  claim are_owners(result, front, seeds, labels)
  claim follow_the_front(result, front)

  var stakes = first_stakes(front, seeds, labels)
  for at, index in front.order {
    invariant every other, stake in stakes {
      if front.rank(other) < at {
        identical(stake, stake_of(front, seeds, labels, other))
      } else {
        identical(stake, first_stake(front, seeds, labels, other, 0))
      }
    }

    upwind = front.upwind(index)
    in_row = stakes[index + upwind.x]
    in_column = stakes[index + upwind.y * front.grid.columns]
    stakes[index] = match (upwind.x, upwind.y) {
      (0, 0) => stakes[index]
      (_, 0) => Stake(in_row.claimant)
      (0, _) => Stake(in_column.claimant)
      else => contest(in_row, in_column, upwind.x_weight)
    }
  }

  stakes.map(stake => stake.claimant)
}

// Does the same for an accurate front, which chose each cell's source as it went.
pub fn owners_by_origin(front: Front, labels: [Label]) -> List<Int> {
  proved require front.is_accurate() and front.is_traceable()
  proved require labels.size == front.origins().size
  claim follow_the_front(result, front)
  claim every index, owner in result {
    if front.has_settled(index) { owner == labels[front.ray(index).source] }
  }

  var owners = List.filled(front.grid.cell_count, 0)
  for at, index in front.order {
    invariant every other, owner in owners {
      if front.rank(other) < at { owner == labels[front.ray(other).source] }
    }

    owners[index] = labels[front.ray(index).source]
  }

  owners
}

// Returns a stake for each cell, which has a seed's label wherever one set the cell's time.
fn first_stakes(front: Front, seeds: [Seed], labels: [Label]) -> List<Stake> {
  require labels.size == seeds.size
  proved require front.keeps_up_with(seeds)
  claim result.size == front.grid.cell_count
  claim every index, stake in result {
    identical(stake, first_stake(front, seeds, labels, index, 0))
  }

  var stakes = List.filled(front.grid.cell_count, Stake(0))

  // This goes in reverse so that the first of two equal seeds wins.
  for source, seed in reverse seeds {
    invariant every index, stake in stakes {
      identical(stake, first_stake(front, seeds, labels, index, source))
    }

    if front.time(seed.index) == seed.time { stakes[seed.index] = Stake(labels[source]) }
  }

  stakes
}
