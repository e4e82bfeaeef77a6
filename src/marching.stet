// Fast marching, which settles cells in order of arrival.

import ./grids { Grid }
import ./problems { Problem }
import ./stencils { Stencil }

// A cell where the front starts, and when.
pub data Seed { index: Size, time: F64 }

// An offset along one axis, to a neighbor or to none.
pub type Step = i8 where -1 <= it <= 1

// The neighbors that a cell's time was worked out from. Where the front starts, there are none.
// `x_weight` is how much of the time is due to the one in its row, from 0 to 1.
pub data Upwind { x: Step = 0, y: Step = 0, x_weight: F32 = 0.0 }

type Stage = untouched | queued | settled

// What's known of one cell. Until it's settled, the time is the earliest that it has been offered.
type Slot { stage: Stage = :untouched, time: F64 = F64.infinity(), upwind: Upwind = Upwind {} }

// A cell is queued again whenever its time improves, and its older entries are skipped.
type Entry { time: F64, index: Size }

// A front that has spread over a grid. `order` lists the cells as they were settled.
pub type Front {
  pub readonly grid: Grid,
  pub readonly order: List<Size>,
  slots: List<Slot>,
  queue: Heap<Entry>,
} where slots.size == grid.cell_count

// Settles every cell that the front reaches at or before `limit`.
pub fn spread(grid: Grid, speeds: [F64], seeds: [Seed], limit: F64) -> Front fails Problem {
  require speeds.size == grid.cell_count

  var front = Front { grid, order: [], slots: List.filled(grid.cell_count, Slot {}), queue: Heap() }
  for seed in seeds { front.offer(seed.index, seed.time, Upwind {}) }

  stencils = Stencils { x: Stencil(grid.dx, grid.dy), y: Stencil(grid.dy, grid.dx) }
  while front.queue.pop(is_earlier) is some(entry) {
    if front.is_settled(entry.index) { continue }

    // Nothing else may read the limit, so that a run that stops is just the start of a full one.
    if entry.time > limit { break }
    if not entry.time.is_finite() { fail :overflow(grid.cell(entry.index)) }
    front.settle(entry.index, speeds, stencils)
  }

  front
}

// Returns when the front reached a cell, or none if it didn't.
pub fn Front.time(self, index: Size) -> F64? {
  if @is_settled(index) { @slots[index].time } else { none }
}

pub fn Front.upwind(self, index: Size) -> Upwind { @slots[index].upwind }

pub fn Front.is_settled(self, index: Size) -> Bool { @slots[index].stage is :settled }

fn is_earlier(a: Entry, b: Entry) -> Bool { a.time < b.time }

// The stencil for a step along each axis.
type Stencils { x: Stencil, y: Stencil }

// A cell's place in its row or column: how far apart neighbors' indexes are, and which it has.
type Line { is_row: Bool, stride: Size, has_previous: Bool, has_next: Bool }

fn Line.new(is_row: Bool, stride: Size, position: Int, length: Size) -> Line {
  Line { is_row, stride, has_previous: position > 0, has_next: position < length - 1 }
}

// Makes a cell's time final, and carries the front on to its neighbors.
fn Front.settle(edit self, index: Size, speeds: [F64], stencils: Stencils) {
  @slots[index].stage = :settled
  @order.push(index)

  now = @slots[index].time
  cell = @grid.cell(index)
  row = Line(true, 1, cell.column, @grid.columns)
  column = Line(false, @grid.columns, cell.row, @grid.rows)
  if row.has_previous { @enter(index - 1, 1, now, speeds, stencils.x, column) }
  if row.has_next { @enter(index + 1, -1, now, speeds, stencils.x, column) }
  if column.has_previous {
    @enter(index - column.stride, 1, now, speeds, stencils.y, row)
  }

  if column.has_next {
    @enter(index + column.stride, -1, now, speeds, stencils.y, row)
  }
}

// Offers a cell the time that follows from its neighbor a step `back`, which was settled `now`.
inline fn Front.enter(
  edit self,
  index: Size,
  back: Step,
  now: F64,
  speeds: [F64],
  stencil: Stencil,
  across: Line,
) {
  speed = speeds[index]
  if speed == 0.0 or @is_settled(index) { return }

  side = @earlier_side(index, across)
  if side != 0
      and stencil.oblique(speed, now - @slots[index + side * across.stride].time)
        is some(crossing) {
    @offer(index, now + crossing.delay, upwind_of(back, side, crossing.weight, across))
  } else {
    @offer(index, now + stencil.straight(speed), upwind_of(back, 0, 1.0, across))
  }
}

fn upwind_of(back: Step, side: Step, back_weight: F64, across: Line) -> Upwind {
  if across.is_row {
    Upwind { x: side, y: back, x_weight: F32(1.0 - back_weight) }
  } else {
    Upwind { x: back, y: side, x_weight: F32(back_weight) }
  }
}

// Returns the step to the earlier of a cell's settled neighbors on one line, or 0 if it has none.
fn Front.earlier_side(self, index: Size, line: Line) -> Step {
  (previous, next) = (index - line.stride, index + line.stride)
  has_previous = line.has_previous and @is_settled(previous)
  has_next = line.has_next and @is_settled(next)
  if has_next and (not has_previous or @slots[next].time < @slots[previous].time) { return 1 }
  if has_previous { -1 } else { 0 }
}

// Queues a cell that isn't settled, unless it's already due as early.
fn Front.offer(edit self, index: Size, time: F64, upwind: Upwind) {
  if @slots[index].stage is :untouched or time < @slots[index].time {
    @slots[index] = Slot { stage: :queued, time, upwind }
    @queue.push(Entry { time, index }, is_earlier)
  }
}
