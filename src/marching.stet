// Fast marching, which settles cells in order of arrival. Both marches share the queue and the
// loop, and differ in how they time a step. What only the accurate one has is in tracks.stet.

part tracks, marching_rules, marching_proofs

import ./grids { Grid }
import ./problems { Problem }
import ./rays { Estimate, Neighbor, Origin, Ray, Target }
import ./stencils { Stencil }

// A cell where the front starts, and when. The time is infinite if it has overflowed.
pub data Seed { index: Size, time: F64 } where time >= F64.min_value()

// Which march to run. The accurate one has an origin for each seed.
pub type Method = plain | accurate([Origin])

// An offset along one axis, to a neighbor or to none.
pub type Step = i8 where -1 <= it <= 1

// The neighbors that a cell's time was worked out from. Where the front starts, there are none.
// `x_weight` is how much of the time is due to the one in its row, from 0 to 1.
pub data Upwind { x: Step = 0, y: Step = 0, x_weight: F32 = 0.0 }

pub fn Upwind.is_start(self) -> Bool { @x == 0 and @y == 0 }

type Stage = untouched | queued | settled

// What's known of one cell. Until it's settled, the time is the earliest that it has been offered.
type Slot { stage: Stage = :untouched, time: F64 = F64.infinity(), upwind: Upwind = Upwind {} }

// A cell is queued again whenever its time improves, and its older entries are skipped.
type Entry { time: F64, index: Size }

// A front that has spread over a grid. `order` lists the cells as they were settled. Only the
// accurate march keeps tracks.
pub type Front {
  pub readonly grid: Grid,
  pub readonly order: List<Size>,
  slots: List<Slot>,
  tracks: Tracks?,
  queue: Heap<Entry>,
}
  where slots.size == grid.cell_count
    and order.size <= grid.cell_count
    and (tracks?.fit(grid) else true)
  claim @can_be_touched() or every slot in @slots { slot.stage is :untouched }

// Settles every cell that the front reaches at or before `limit`.
pub fn spread(grid: Grid, speeds: [F64], seeds: [Seed], method: Method, limit: F64) -> Front
    fails Problem {
  require speeds.size == grid.cell_count
  proved require are_speeds(speeds) and not limit.is_nan()
  proved require every seed in seeds { is_seed(seed, speeds) }
  proved require method.fits(seeds)
  claim if succeeds { identical(result.grid, grid) and result.is_by(method) }
  claim if succeeds { result.settles_in_order() and result.avoids_walls(speeds) }
  claim if succeeds { result.grows_from(seeds) and result.leads_back() }
  claim if succeeds { result.keeps_up_with(seeds) and result.starts_at(seeds) }
  claim if succeeds { result.waits_for_a_seed(seeds) and result.credits(seeds) }
  claim if succeeds { result.has_spread(speeds) }
  claim if succeeds and limit == F64.infinity() { result.is_finished() }

  claim if succeeds {
    identical(run(seeded(grid, speeds, seeds, method), speeds, Stencils(grid), limit), some(result))
  }

  claim if succeeds { result.stops_at(limit) }
  claim succeeds or (limit == F64.infinity() and fails :overflow(_))
  claim terminates

  var front = seeded(grid, speeds, seeds, method)
  spec start = front
  stencils = Stencils(grid)
  while front.queue.peek() is some(entry) and entry.time <= limit {
    invariant identical(front.grid, grid) and front.has_reached(limit)
    invariant front.is_sound(speeds) and front.has_entries()
    invariant front.floods(seeds, speeds)
    invariant front.is_by(method) and front.credits(seeds)
    invariant front.leads_back() and front.keeps_up_with(seeds) and front.starts_at(seeds)
    invariant identical(run(front, speeds, stencils, limit), run(start, speeds, stencils, limit))
    decreases (front.grid.cell_count - front.order.size, front.queue.size)

    index = entry.index
    spec before = front
    prove before.can_advance(speeds) and before.is_due(limit)
    prove index < grid.cell_count
    front = front.advanced(speeds, stencils) else fail :overflow(grid.cell(index))
    prove front.is_sound(speeds) and front.has_entries()
    prove identical(before.advanced(speeds, stencils), some(front))
    proof run_steps(before, speeds, stencils, limit)
  }

  // The first cell to be settled had no neighbor to take its time from.
  prove if front.order.size > 0 { front.slots[front.order[0]].upwind.is_start() }
  front
}

fn seeded(grid: Grid, speeds: [F64], seeds: [Seed], method: Method) -> Front {
  proved require speeds.size == grid.cell_count and are_speeds(speeds)
  proved require every seed in seeds { is_seed(seed, speeds) }
  proved require method.fits(seeds)
  claim identical(result.grid, grid) and result.order.is_empty()
  claim result.is_by(method) and result.credits(seeds)
  claim result.is_sound(speeds) and result.has_entries()
  claim result.grows_from(seeds) and result.leads_back()
  claim result.keeps_up_with(seeds) and result.starts_at(seeds)

  tracks = match method {
    :plain => none
    :accurate(origins) => some(Tracks(origins, speeds.size))
  }

  slots = List.filled(speeds.size, Slot {})
  var front = Front { grid, order: [], slots, queue: Heap(), tracks }
  for source, seed in seeds {
    invariant every at in 0..source { front.is_due_by(seeds[at].index, seeds[at].time) }

    if front.is_accurate() {
      ray = Ray { source, top_speed: speeds[seed.index] }
      front.offer_estimate(seed.index, Estimate { time: seed.time, upwind: Upwind {}, ray })
    } else {
      front.offer(seed.index, seed.time, Upwind {})
    }
  }

  front
}

// Returns when the front reached a cell, or none if it didn't.
pub fn Front.time(self, index: Size) -> F64? {
  require index < @grid.cell_count

  if @is_settled(index) { @slots[index].time } else { none }
}

pub fn Front.settled_time(self, index: Size) -> F64 {
  proved require @has_settled(index)

  @slots[index].time
}

pub fn Front.upwind(self, index: Size) -> Upwind {
  require index < @grid.cell_count

  @slots[index].upwind
}

pub fn Front.is_settled(self, index: Size) -> Bool {
  require index < @grid.cell_count

  @slots[index].stage is :settled
}

pub fn Front.is_accurate(self) -> Bool { @tracks is not none }

// Returns where and when the front began, for a cell where it starts or any cell of an accurate
// one.
pub fn Front.origin(self, index: Size) -> Origin {
  proved require @has_settled(index)

  if @tracks is some(tracks) { return tracks.origins[tracks.rays[index].source] }
  cell = @grid.cell(index)
  Origin { cell, position: @grid.center(cell), start: @slots[index].time }
}

fn is_earlier(a: Entry, b: Entry) -> Bool { a.time < b.time }

// The stencil for a step along each axis.
type Stencils { x: Stencil, y: Stencil }

fn Stencils.new(grid: Grid) -> Stencils {
  Stencils { x: Stencil(grid.dx, grid.dy), y: Stencil(grid.dy, grid.dx) }
}

// A cell's place in its row or column: how far apart neighbors' indexes are, and which it has.
type Line { is_row: Bool, stride: Size, has_previous: Bool, has_next: Bool }

fn Line.new(is_row: Bool, stride: Size, at: Int, length: Size) -> Line {
  Line { is_row, stride, has_previous: at > 0, has_next: at < length - 1 }
}

// Takes the earliest entry from the queue, and settles its cell unless a better entry already has.
// Returns none if that cell's time has overflowed. It isn't told the limit, so that a march that
// stops is just the start of a full one.
fn Front.advanced(take self, speeds: [F64], stencils: Stencils) -> Front? {
  proved require @can_advance(speeds)
  claim if result is none { (old self).next_time() == F64.infinity() }
  claim if result is some(next) { next.is_sound(speeds) and next.has_entries() }
  claim if result is some(next) { next.extends(old self) }

  // It settles a cell or shortens the queue, which is why a march ends.
  claim if result is some(next) { next.grid.cell_count == old @grid.cell_count }
  claim if result is some(next) and old @queue.size > 0 {
    next.order.size > old @order.size
      or (next.order.size == old @order.size and next.queue.size < old @queue.size)
  }

  claim if result is some(next) { next.improves_on(old self) }
  claim if result is some(next) and (old self).leads_back() { next.leads_back() }
  claim if result is some(next) {
    every index, slot in next.slots {
      if slot.stage is :settled {
        (old self).is_settled(index) or slot.time <= (old self).next_time()
      }
    }
  }

  claim if result is some(next) {
    every limit: F64 {
      if (old self).has_passed(limit) { next.adds_nothing_by(limit, old self) }
    }
  }

  claim if result is some(next) and stencils.fit(next.grid) {
    every seeds: List<Seed> {
      if (old self).floods(seeds, speeds) { next.floods(seeds, speeds) }
    }
  }

  if @queue.pop(is_earlier) is some(entry) and not @is_settled(entry.index) {
    if not entry.time.is_finite() { return none }
    @settle(entry.index, speeds, stencils)
  }

  self
}

// Makes a cell's time final, and carries the front on to its neighbors.
fn Front.settle(edit self, index: Size, speeds: [F64], stencils: Stencils) {
  proved require are_speeds(speeds) and @is_sound(speeds) and @has_entries_except(index)
  proved require index < @slots.size
    and @slots[index].stage is :queued
    and @slots[index].time.is_finite()
  proved require @is_waiting_for(@slots[index].time)
  claim identical(@grid, old @grid) and @is_sound(speeds) and @has_entries()
  claim @order.size == old @order.size + 1
  claim @order == old @order + [index] and @extends(old self)
  claim @slots[index].time == (old @slots)[index].time
  claim @improves_on(old self)
  claim if (old self).leads_back() { @leads_back() }

  claim if stencils.fit(@grid) { @has_spread_from(index, @slots[index].time, speeds) }

  // It touches the cell's open neighbors, and nothing else.
  claim every other in 0..@slots.size {
    @is_touched(other)
      == ((old self).is_touched(other)
        or (@grid.are_neighbors(index, other) and speeds[other] > 0.0))
  }

  proof pigeonhole_in_range(@order + [index], settled => settled, 0, @grid.cell_count)

  @slots[index].stage = :settled
  @order.push(index)
  prove if (old self).leads_back() { @leads_back() }

  now = @slots[index].time
  cell = @grid.cell(index)
  row = Line(true, 1, cell.column, @grid.columns)
  column = Line(false, @grid.columns, cell.row, @grid.rows)
  if row.has_previous { @enter(index - 1, 1, now, speeds, stencils.x, column) }
  if row.has_next { @enter(index + 1, -1, now, speeds, stencils.x, column) }
  if column.has_previous {
    @enter(index - column.stride, 1, now, speeds, stencils.y, row)
  }

  if column.has_next {
    @enter(index + column.stride, -1, now, speeds, stencils.y, row)
  }
}

// Offers a cell the time that follows from its neighbor a step `back`, which was settled `now`.
inline fn Front.enter(
  edit self,
  index: Size,
  back: Step,
  now: F64,
  speeds: [F64],
  stencil: Stencil,
  across: Line,
) {
  proved require are_speeds(speeds) and @is_sound(speeds) and @has_entries()
  proved require now.is_finite() and @has_reached(now)
  proved require @has_line(index, across)
  proved require @comes_from(
    index,
    index + back * if across.is_row { @grid.columns } else { 1 },
    now,
  )
  spec from = index + back * if across.is_row { (old @grid).columns } else { 1 }

  claim @improves_on(old self)
  claim if (old self).leads_back() { @leads_back() }
  claim @keeps_settled(old self) and @is_sound(speeds) and @has_entries()
  claim if speeds[index] > 0.0
      and identical(stencil.along, if across.is_row { @grid.dy } else { @grid.dx }) {
    @is_due_by(index, now + stencil.along / @least_speed(speeds[from], speeds[index]))
  }

  claim every other in 0..@slots.size {
    @is_touched(other) == ((old self).is_touched(other) or (other == index and speeds[other] > 0.0))
  }

  speed = speeds[index]
  if speed == 0.0 or @is_settled(index) { return }

  side = @earlier_side(index, across)
  if @is_accurate() {
    @offer_estimate(index, @estimate(index, back, side, across.is_row, speeds))
    return
  }

  // The plain march takes the front to be straight, and goes by the entered cell's speed alone.
  if side != 0
      and stencil.oblique(speed, now - @slots[index + side * across.stride].time)
        is some(crossing) {
    @offer(index, now + crossing.delay, upwind_of(back, side, crossing.weight, across))
  } else {
    @offer(index, now + stencil.straight(speed), upwind_of(back, 0, 1.0, across))
  }
}

fn upwind_of(back: Step, side: Step, back_weight: F64, across: Line) -> Upwind {
  if across.is_row {
    Upwind { x: side, y: back, x_weight: F32(1.0 - back_weight) }
  } else {
    Upwind { x: back, y: side, x_weight: F32(back_weight) }
  }
}

// Returns the step to the earlier of a cell's settled neighbors on one line, or 0 if it has none.
fn Front.earlier_side(self, index: Size, line: Line) -> Step {
  proved require @has_line(index, line)
  claim result == 0 or @grid.are_neighbors(index, index + result * line.stride)
  claim result == 0 or @slots[index + result * line.stride].stage is :settled

  (previous, next) = (index - line.stride, index + line.stride)
  has_previous = line.has_previous and @is_settled(previous)
  has_next = line.has_next and @is_settled(next)
  if has_next and (not has_previous or @slots[next].time < @slots[previous].time) { return 1 }
  if has_previous { -1 } else { 0 }
}

fn Slot.would_take(self, time: F64) -> Bool { @stage is :untouched or time < @time }

// Queues a cell that isn't settled, unless it's already due as early.
fn Front.offer(edit self, index: Size, time: F64, upwind: Upwind) {
  proved require @can_offer(index, time) and @can_be_touched()
  claim @keeps_settled(old self) and @is_ordered() and @has_entries()
  claim identical(@tracks, old @tracks)
  spec was = (old @slots)[index]

  claim @slots[index].stage is :queued
  claim if was.stage is :untouched or time < was.time {
    identical(@slots[index], Slot { stage: :queued, time, upwind })
  } else {
    identical(@slots[index], was)
  }

  claim every other in 0..@slots.size {
    other == index or identical(@slots[other], (old @slots)[other])
  }

  if @slots[index].would_take(time) {
    @slots[index] = Slot { stage: :queued, time, upwind }
    @queue.push(Entry { time, index }, is_earlier)
  }
}
