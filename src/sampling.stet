// Times between the centers of cells.
//
// Interpolating among the nearest centers would reach through walls, and would change with the
// limit. So a position's time follows from its own cell, and from cells that were settled before.

part sampling_plain, sampling_accurate, sampling_rules

import ./grids { Position }
import ./labeling { Label }
import ./marching { Front, Seed }
import ./stencils { is_positive }

// What a march keeps for timing positions. An accurate front already has all that it needs.
pub type Sampler = plain(latest_starts: List<F64>) | accurate

// Returns when the front got to a position in a settled cell.
pub fn Sampler.time(self, front: Front, speeds: [F64], index: Size, position: Position) -> F64 {
  require speeds.size == front.grid.cell_count
  proved require @suits(front) and front.is_traceable() and front.has_settled(index)

  (at_center, speed) = (front.settled_time(index), speeds[index])
  center = front.grid.center(front.grid.cell(index))
  if position == center { return at_center }
  if front.upwind(index).is_start() { return front.origin(index).time_at(position, speed) }

  (estimate, start) = match self {
    :plain(starts) => (at_center + rise(front, index, center, position), starts[index])
    :accurate => (along_rays(front, speeds, index, position), front.origin(index).start)
  }

  // A position only has to wait beside a source that starts just as another's front goes by.
  max(within(center.distance_to(position) / speed, at_center, estimate), start)
}

// A position's time differs from its center's by at most the walk between them.
fn within(walk: F64, at_center: F64, estimate: F64) -> F64 {
  if estimate.is_nan() { at_center } else { estimate.clamp(at_center - walk, at_center + walk) }
}
