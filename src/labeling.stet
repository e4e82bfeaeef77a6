// Decides which label claims each settled cell.
//
// Where two fronts meet, a cell's time comes partly from each. Copying the label of its earlier
// neighbor would snap a slanted border to a row or a column, however fine the grid. So each cell
// passes on how much of its time is due to its label, and the label with the larger share wins.

part labeling_rules

import ./marching { Front, Seed }

// This is any Int. The range is for proofs, in which an Int has no limit.
pub type Label = Int where Int.min_value() <= it <= Int.max_value()

// `share` is from a half, on a border, to 1, far from any. The rest is put down to `rival`, the
// label across that border, so that a third label that comes near isn't credited with it.
type Stake { label: Int, share: F32, rival: Int }

fn Stake.new(label: Int) -> Stake { Stake { label, share: 1.0, rival: 0 } }

// Returns a label for each cell, which means nothing unless the cell is settled. `labels` has one
// for each seed.
pub fn owners(front: Front, seeds: [Seed], labels: [Label]) -> List<Int> {
  require labels.size == seeds.size
  proved require front.is_traceable() and front.keeps_up_with(seeds)
  claim are_owners(result, front, seeds, labels)
  claim follow_the_front(result, front)

  var stakes = first_stakes(front, seeds, labels)
  for at, index in front.order {
    invariant every other, stake in stakes {
      if front.rank(other) < at {
        identical(stake, stake_of(front, seeds, labels, other))
      } else {
        identical(stake, first_stake(front, seeds, labels, other, 0))
      }
    }

    upwind = front.upwind(index)
    in_row = stakes[index + upwind.x]
    in_column = stakes[index + upwind.y * front.grid.columns]
    stakes[index] = match (upwind.x, upwind.y) {
      (0, 0) => stakes[index]
      (_, 0) => in_row
      (0, _) => in_column
      else => blend(in_row, in_column, upwind.x_weight)
    }
  }

  stakes.map(stake => stake.label)
}

// Returns a stake for each cell, which has a seed's label wherever one set the cell's time.
fn first_stakes(front: Front, seeds: [Seed], labels: [Label]) -> List<Stake> {
  require labels.size == seeds.size
  proved require front.keeps_up_with(seeds)
  claim result.size == front.grid.cell_count
  claim every index, stake in result {
    identical(stake, first_stake(front, seeds, labels, index, 0))
  }

  var stakes = List.filled(front.grid.cell_count, Stake(0))

  // This goes in reverse so that the first of two equal seeds wins.
  for position, seed in reverse seeds {
    invariant every index, stake in stakes {
      identical(stake, first_stake(front, seeds, labels, index, position))
    }

    if front.time(seed.index) == seed.time { stakes[seed.index] = Stake(labels[position]) }
  }

  stakes
}

// Mixes two neighbors' stakes, where `weight` is the first one's part.
fn blend(first: Stake, second: Stake, weight: F32) -> Stake {
  claim result.label == first.label or result.label == second.label

  for_first = weight * first.share + (1.0 - weight) * second.share_of(first.label)
  if first.label == second.label {
    is_first_more_contested = weight * (1.0 - first.share) >= (1.0 - weight) * (1.0 - second.share)
    rival = if is_first_more_contested { first.rival } else { second.rival }
    return Stake { label: first.label, share: for_first, rival }
  }

  for_second = weight * first.share_of(second.label) + (1.0 - weight) * second.share
  share = max(for_first, for_second) / (for_first + for_second)
  if for_first >= for_second {
    Stake { label: first.label, share, rival: second.label }
  } else {
    Stake { label: second.label, share, rival: first.label }
  }
}

fn Stake.share_of(self, label: Int) -> F32 {
  if label == @label { @share } else if label == @rival { 1.0 - @share } else { 0.0 }
}
