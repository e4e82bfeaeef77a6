// Why a position waits for its source, and why a limit doesn't change its time.

part of sampling

pub spec fn Sampler.suits(self, front: Front) -> Bool {
  match self {
    :plain(starts) => not front.is_accurate() and are_latest_starts(starts, front)
    :accurate => front.is_accurate()
  }
}

spec fn are_latest_starts(starts: [F64], front: Front) -> Bool {
  starts.size == front.grid.cell_count and every index, start in starts {
    if front.has_settled(index) { identical(start, latest_start(front, index)) }
  }
}

// The latest start of any source that's upwind of a cell.
spec fn latest_start(front: Front, index: Int) -> F64 {
  decreases front.rank(index)

  if not front.has_settled(index) { return 0.0 }
  upwind = front.upwind(index)
  if upwind.is_start() or not front.points_downhill(index, upwind) {
    return front.settled_time(index)
  }

  (in_row, in_column) = (index + upwind.x, index + upwind.y * front.grid.columns)
  if upwind.y == 0 { return latest_start(front, in_row) }
  if upwind.x == 0 { return latest_start(front, in_column) }
  max(latest_start(front, in_row), latest_start(front, in_column))
}

pub proof fn plain_label_has_started(
  front: Front,
  seeds: [Seed],
  labels: [Label],
  owners: [Int],
  speeds: [F64],
  sampler: Sampler,
  index: Size,
  position: Position,
) {
  require speeds.size == front.grid.cell_count and sampler.suits(front)
  require not front.is_accurate() and is_labeled(front, seeds, labels, owners)
  require front.has_settled(index) and is_positive(speeds[index]) and position.is_finite()
  claim has_started(seeds, labels, owners[index], sampler.time(front, speeds, index, position))

  label_starts_by_the_latest(front, seeds, labels, owners, index)
  if sampler is :plain(starts) {
    prove every estimate: F64 {
      estimate.is_nan() or has_started(seeds, labels, owners[index], max(estimate, starts[index]))
    }
  }
}

proof fn label_starts_by_the_latest(
  front: Front,
  seeds: [Seed],
  labels: [Label],
  owners: [Int],
  index: Size,
) {
  require is_labeled(front, seeds, labels, owners) and front.has_settled(index)
  claim has_started(seeds, labels, owners[index], latest_start(front, index))
  claim latest_start(front, index) <= front.settled_time(index)
  decreases front.rank(index)

  labeling.label_has_started(front, seeds, labels, owners, index)
  upwind = front.upwind(index)
  (in_row, in_column) = (index + upwind.x, index + upwind.y * front.grid.columns)
  if upwind.x != 0 {
    label_starts_by_the_latest(front, seeds, labels, owners, in_row)
  }

  if upwind.y != 0 {
    label_starts_by_the_latest(front, seeds, labels, owners, in_column)
  }
}

spec fn is_labeled(front: Front, seeds: [Seed], labels: [Label], owners: [Int]) -> Bool {
  labels.size == seeds.size
    and front.is_traceable()
    and front.starts_at(seeds)
    and labeling.are_owners(owners, front, seeds, labels)
    and labeling.follow_the_front(owners, front)
}

spec fn has_started(seeds: [Seed], labels: [Label], label: Int, moment: F64) -> Bool {
  any at, seed in seeds { labels.get(at) == label and seed.time <= moment }
}

// Settling more cells changes no position's time.
pub proof fn time_is_kept(
  partial: Front,
  full: Front,
  speeds: [F64],
  before: Sampler,
  after: Sampler,
  index: Size,
  position: Position,
) {
  require partial.is_traceable() and full.is_traceable() and full.extends(partial)
  require partial.has_settled(index) and speeds.size == partial.grid.cell_count
  require before.suits(partial) and after.suits(full)
  claim identical(
    before.time(partial, speeds, index, position),
    after.time(full, speeds, index, position),
  )

  center = partial.grid.center(partial.grid.cell(index))
  prove identical(partial.upwind(index), full.upwind(index))
  prove identical(partial.origin(index), full.origin(index))
  prove identical(rise(partial, index, center, position), rise(full, index, center, position))
  latest_start_is_kept(partial, full, index)
}

proof fn latest_start_is_kept(partial: Front, full: Front, index: Size) {
  require partial.is_traceable() and full.is_traceable() and full.extends(partial)
  require partial.has_settled(index)
  claim identical(latest_start(partial, index), latest_start(full, index))
  decreases partial.rank(index)

  upwind = partial.upwind(index)
  (in_row, in_column) = (index + upwind.x, index + upwind.y * partial.grid.columns)
  if upwind.x != 0 { latest_start_is_kept(partial, full, in_row) }
  if upwind.y != 0 { latest_start_is_kept(partial, full, in_column) }
}
