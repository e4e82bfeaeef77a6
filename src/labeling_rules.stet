// What a cell's label is, in terms of the cells upwind of it alone, and what follows from that.

part of labeling

pub spec fn are_owners(owners: [Int], front: Front, seeds: [Seed], labels: [Label]) -> Bool {
  owners.size == front.grid.cell_count and every index, owner in owners {
    if front.has_settled(index) { owner == stake_of(front, seeds, labels, index).claimant }
  }
}

// Every cell but one where the front started has the label of an upwind neighbor.
pub spec fn follow_the_front(owners: [Int], front: Front) -> Bool {
  owners.size == front.grid.cell_count and every index, owner in owners {
    upwind = front.upwind(index)
    not front.has_settled(index)
      or upwind.is_start()
      or (upwind.x != 0 and owners.get(index + upwind.x) == owner)
      or (upwind.y != 0 and owners.get(index + upwind.y * front.grid.columns) == owner)
  }
}

// The stake of the first seed, from index `from` on, that set a cell's time.
spec fn first_stake(front: Front, seeds: [Seed], labels: [Label], index: Int, from: Int) -> Stake {
  decreases seeds.size - from

  if not (0 <= from < min(seeds.size, labels.size)) { return Stake(0) }
  if front.starts_from(seeds[from], index) { return Stake(labels[from]) }
  first_stake(front, seeds, labels, index, from + 1)
}

spec fn stake_of(front: Front, seeds: [Seed], labels: [Label], index: Int) -> Stake {
  decreases front.rank(index)

  if not front.has_settled(index) { return Stake(0) }
  upwind = front.upwind(index)
  if not front.points_downhill(index, upwind) { return Stake(0) }
  if upwind.is_start() { return first_stake(front, seeds, labels, index, 0) }

  (in_row, in_column) = (index + upwind.x, index + upwind.y * front.grid.columns)
  if upwind.y == 0 {
    return Stake(stake_of(front, seeds, labels, in_row).claimant)
  }

  if upwind.x == 0 {
    return Stake(stake_of(front, seeds, labels, in_column).claimant)
  }

  contest(
    stake_of(front, seeds, labels, in_row),
    stake_of(front, seeds, labels, in_column),
    upwind.x_weight,
  )
}

// A cell's label is that of a seed that started no later than the cell was reached.
pub proof fn label_has_started(
  front: Front,
  seeds: [Seed],
  labels: [Label],
  owners: [Int],
  index: Size,
) {
  require labels.size == seeds.size and are_owners(owners, front, seeds, labels)
  require front.is_traceable() and front.starts_at(seeds) and front.has_settled(index)
  claim front.time(index) is some(time)
    and any source, seed in seeds { labels[source] == owners[index] and seed.time <= time }
  decreases front.rank(index)

  upwind = front.upwind(index)
  first_stake_has_seed(front, seeds, labels, index, 0)
  if upwind.x != 0 {
    label_has_started(front, seeds, labels, owners, index + upwind.x)
  }

  if upwind.y != 0 {
    label_has_started(front, seeds, labels, owners, index + upwind.y * front.grid.columns)
  }
}

// Where the front started, the label is that of a seed that started it.
pub proof fn start_has_its_label(
  front: Front,
  seeds: [Seed],
  labels: [Label],
  owners: [Int],
  index: Size,
) {
  require labels.size == seeds.size and are_owners(owners, front, seeds, labels)
  require front.starts_at(seeds) and front.has_settled(index) and front.upwind(index).is_start()
  claim any source, seed in seeds {
    front.starts_from(seed, index) and labels[source] == owners[index]
  }
}

proof fn first_stake_has_seed(front: Front, seeds: [Seed], labels: [Label], index: Int, from: Int) {
  require labels.size == seeds.size and 0 <= from
  claim if any at in from..seeds.size { front.starts_from(seeds[at], index) } {
    any at in from..seeds.size {
      front.starts_from(seeds[at], index)
        and labels[at] == first_stake(front, seeds, labels, index, from).claimant
    }
  }

  decreases seeds.size - from

  if from < seeds.size { first_stake_has_seed(front, seeds, labels, index, from + 1) }
}

// Of the seeds that set a cell's time, the first gives it its label.
pub proof fn first_seed_wins(
  front: Front,
  seeds: [Seed],
  labels: [Label],
  owners: [Int],
  source: Size,
) {
  require labels.size == seeds.size and are_owners(owners, front, seeds, labels)
  require front.keeps_up_with(seeds) and source < seeds.size
  claim if is_first_seed(front, seeds, source) { owners[seeds[source].index] == labels[source] }
}

spec fn is_first_seed(front: Front, seeds: [Seed], source: Int) -> Bool {
  seeds.get(source) is some(seed)
    and front.starts_from(seed, seed.index)
    and every at in 0..source { not front.starts_from(seeds[at], seed.index) }
}

// Settling more cells changes no label.
pub proof fn owners_are_kept(
  partial: Front,
  full: Front,
  seeds: [Seed],
  labels: [Label],
  before: [Int],
  after: [Int],
) {
  require partial.is_traceable() and full.is_traceable() and full.extends(partial)
  require are_owners(before, partial, seeds, labels) and are_owners(after, full, seeds, labels)
  claim every index in 0..partial.grid.cell_count {
    if partial.has_settled(index) { before[index] == after[index] }
  } by {
    stake_is_kept(partial, full, seeds, labels, index)
  }
}

proof fn stake_is_kept(partial: Front, full: Front, seeds: [Seed], labels: [Label], index: Int) {
  require partial.is_traceable() and full.is_traceable() and full.extends(partial)
  require partial.has_settled(index)
  claim identical(stake_of(partial, seeds, labels, index), stake_of(full, seeds, labels, index))
  decreases partial.rank(index)

  upwind = partial.upwind(index)
  first_stake_is_kept(partial, full, seeds, labels, index, 0)
  if upwind.x != 0 {
    stake_is_kept(partial, full, seeds, labels, index + upwind.x)
  }

  if upwind.y != 0 {
    stake_is_kept(partial, full, seeds, labels, index + upwind.y * partial.grid.columns)
  }
}

proof fn first_stake_is_kept(
  partial: Front,
  full: Front,
  seeds: [Seed],
  labels: [Label],
  index: Int,
  from: Int,
) {
  require full.extends(partial) and partial.has_settled(index)
  claim identical(
    first_stake(partial, seeds, labels, index, from),
    first_stake(full, seeds, labels, index, from),
  )
  decreases seeds.size - from

  if from < seeds.size {
    first_stake_is_kept(partial, full, seeds, labels, index, from + 1)
  }
}
