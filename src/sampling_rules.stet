// Why a position waits for its source, and why a limit doesn't change its time.

part of sampling

// This is `held_back` as a recursion, so that a proof can follow it upwind.
spec fn held(front: Front, index: Int, estimate: F64) -> F64 {
  claim estimate.is_nan() or result >= estimate
  decreases front.rank(index)

  if not (front.has_settled(index) and estimate < front.settled_time(index)) { return estimate }
  upwind = front.upwind(index)
  if upwind.is_start() or not front.points_downhill(index, upwind) {
    return front.settled_time(index)
  }

  (in_row, in_column) = (index + upwind.x, index + upwind.y * front.grid.columns)
  if upwind.x == 0 { return held(front, in_column, estimate) }
  if upwind.y == 0 { return held(front, in_row, estimate) }

  (row_time, column_time) = (front.settled_time(in_row), front.settled_time(in_column))
  held(
    front,
    if row_time < column_time { in_column } else { in_row },
    max(estimate, min(row_time, column_time)),
  )
}

pub proof fn plain_label_has_started(
  front: Front,
  seeds: [Seed],
  labels: [Label],
  owners: [Int],
  speeds: [F64],
  index: Size,
  position: Position,
) {
  require speeds.size == front.grid.cell_count
  require not front.is_accurate() and is_labeled(front, seeds, labels, owners)
  require front.has_settled(index) and is_positive(speeds[index]) and position.is_finite()
  claim has_started(seeds, labels, owners[index], time(front, speeds, index, position))

  labeling.label_has_started(front, seeds, labels, owners, index)
  prove every estimate: F64 {
    estimate.is_nan() or has_started(seeds, labels, owners[index], held(front, index, estimate))
  } by {
    held_until_start(front, seeds, labels, owners, index, estimate)
  }
}

proof fn held_until_start(
  front: Front,
  seeds: [Seed],
  labels: [Label],
  owners: [Int],
  index: Size,
  estimate: F64,
) {
  require is_labeled(front, seeds, labels, owners) and front.has_settled(index)
  claim estimate.is_nan() or has_started(seeds, labels, owners[index], held(front, index, estimate))
  decreases front.rank(index)

  labeling.label_has_started(front, seeds, labels, owners, index)
  upwind = front.upwind(index)
  (in_row, in_column) = (index + upwind.x, index + upwind.y * front.grid.columns)
  if upwind.x != 0 and upwind.y != 0 {
    later = max(estimate, min(front.settled_time(in_row), front.settled_time(in_column)))
    held_until_start(front, seeds, labels, owners, in_row, later)
    held_until_start(front, seeds, labels, owners, in_column, later)
  } else if upwind.x != 0 {
    held_until_start(front, seeds, labels, owners, in_row, estimate)
  } else if upwind.y != 0 {
    held_until_start(front, seeds, labels, owners, in_column, estimate)
  }
}

spec fn is_labeled(front: Front, seeds: [Seed], labels: [Label], owners: [Int]) -> Bool {
  labels.size == seeds.size
    and front.is_traceable()
    and front.starts_at(seeds)
    and labeling.are_owners(owners, front, seeds, labels)
    and labeling.follow_the_front(owners, front)
}

spec fn has_started(seeds: [Seed], labels: [Label], label: Int, moment: F64) -> Bool {
  any at, seed in seeds { labels.get(at) == label and seed.time <= moment }
}

// Settling more cells changes no position's time.
pub proof fn time_is_kept(
  partial: Front,
  full: Front,
  speeds: [F64],
  index: Size,
  position: Position,
) {
  require partial.is_traceable() and full.is_traceable() and full.extends(partial)
  require partial.has_settled(index) and speeds.size == partial.grid.cell_count
  claim identical(time(partial, speeds, index, position), time(full, speeds, index, position))

  center = partial.grid.center(partial.grid.cell(index))
  prove identical(partial.upwind(index), full.upwind(index))
  prove identical(partial.origin(index), full.origin(index))
  prove identical(rise(partial, index, center, position), rise(full, index, center, position))
  prove every estimate: F64 {
    identical(held(partial, index, estimate), held(full, index, estimate))
  } by {
    held_is_kept(partial, full, index, estimate)
  }
}

proof fn held_is_kept(partial: Front, full: Front, index: Size, estimate: F64) {
  require partial.is_traceable() and full.is_traceable() and full.extends(partial)
  require partial.has_settled(index)
  claim identical(held(partial, index, estimate), held(full, index, estimate))
  decreases partial.rank(index)

  upwind = partial.upwind(index)
  (in_row, in_column) = (index + upwind.x, index + upwind.y * partial.grid.columns)
  later = if upwind.x != 0 and upwind.y != 0 {
    max(estimate, min(partial.settled_time(in_row), partial.settled_time(in_column)))
  } else {
    estimate
  }

  if upwind.x != 0 { held_is_kept(partial, full, in_row, later) }
  if upwind.y != 0 { held_is_kept(partial, full, in_column, later) }
}
