// Fast marching, which settles cells in order of arrival.

import ./grids { Grid }
import ./problems { Problem }
import ./stencils { Stencil }

// A cell where the front starts, and when.
pub data Seed { index: Size, time: F64 }

type Stage = untouched | queued | settled

// What's known of one cell. Until it's settled, the time is the earliest that it has been offered.
type Slot { stage: Stage = :untouched, time: F64 = F64.infinity() }

// A cell is queued again whenever its time improves, and its older entries are skipped.
type Entry { time: F64, index: Size }

// A front that has spread over a grid. `order` lists the cells as they were settled.
pub type Front {
  pub readonly grid: Grid,
  pub readonly order: List<Size>,
  slots: List<Slot>,
  queue: Heap<Entry>,
} where slots.size == grid.cell_count

// Settles every cell that the front reaches at or before `limit`.
pub fn spread(grid: Grid, speeds: [F64], seeds: [Seed], limit: F64) -> Front fails Problem {
  require speeds.size == grid.cell_count

  var front = Front { grid, order: [], slots: List.filled(grid.cell_count, Slot {}), queue: Heap() }
  for seed in seeds { front.offer(seed.index, seed.time) }

  stencils = Stencils { x: Stencil(grid.dx, grid.dy), y: Stencil(grid.dy, grid.dx) }
  while front.queue.pop(is_earlier) is some(entry) {
    if front.is_settled(entry.index) { continue }

    // Nothing else may read the limit, so that a run that stops is just the start of a full one.
    if entry.time > limit { break }
    if not entry.time.is_finite() { fail :overflow(grid.cell(entry.index)) }
    front.settle(entry.index, speeds, stencils)
  }

  front
}

// Returns when the front reached a cell, or none if it didn't.
pub fn Front.time(self, index: Size) -> F64? {
  if @is_settled(index) { @slots[index].time } else { none }
}

fn Front.is_settled(self, index: Size) -> Bool { @slots[index].stage is :settled }

fn is_earlier(a: Entry, b: Entry) -> Bool { a.time < b.time }

// The stencil for a step along each axis.
type Stencils { x: Stencil, y: Stencil }

// A cell's place in its row or column: how far apart neighbors' indexes are, and which it has.
type Line { stride: Size, has_previous: Bool, has_next: Bool }

fn Line.new(stride: Size, position: Int, length: Size) -> Line {
  Line { stride, has_previous: position > 0, has_next: position < length - 1 }
}

// Makes a cell's time final, and carries the front on to its neighbors.
fn Front.settle(edit self, index: Size, speeds: [F64], stencils: Stencils) {
  @slots[index].stage = :settled
  @order.push(index)

  now = @slots[index].time
  cell = @grid.cell(index)
  row = Line(1, cell.column, @grid.columns)
  column = Line(@grid.columns, cell.row, @grid.rows)
  if row.has_previous { @enter(index - 1, now, speeds, stencils.x, column) }
  if row.has_next { @enter(index + 1, now, speeds, stencils.x, column) }
  if column.has_previous { @enter(index - column.stride, now, speeds, stencils.y, row) }
  if column.has_next { @enter(index + column.stride, now, speeds, stencils.y, row) }
}

// Offers a cell the time that follows from a neighbor that was settled `now`.
fn Front.enter(edit self, index: Size, now: F64, speeds: [F64], stencil: Stencil, across: Line) {
  speed = speeds[index]
  if speed == 0.0 or @is_settled(index) { return }

  if @earliest_neighbor(index, across) is some(other)
      and stencil.oblique(speed, now - @slots[other].time) is some(crossing) {
    @offer(index, now + crossing.delay)
  } else {
    @offer(index, now + stencil.straight(speed))
  }
}

// Returns the earlier of a cell's settled neighbors on one line.
fn Front.earliest_neighbor(self, index: Size, line: Line) -> Size? {
  (previous, next) = (index - line.stride, index + line.stride)
  has_previous = line.has_previous and @is_settled(previous)
  has_next = line.has_next and @is_settled(next)
  if has_next and (not has_previous or @slots[next].time < @slots[previous].time) { return next }
  if has_previous { previous } else { none }
}

// Queues a cell that isn't settled, unless it's already due as early.
fn Front.offer(edit self, index: Size, time: F64) {
  if @slots[index].stage is :untouched or time < @slots[index].time {
    @slots[index] = Slot { stage: :queued, time }
    @queue.push(Entry { time, index }, is_earlier)
  }
}
