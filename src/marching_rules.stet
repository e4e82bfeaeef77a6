// The terms that the claims about a march are written in.

part of marching

pub spec fn are_speeds(speeds: [F64]) -> Bool {
  every speed in speeds { speed >= 0.0 and speed.is_finite() }
}

pub spec fn is_seed(seed: Seed, speeds: [F64]) -> Bool {
  seed.index < speeds.size and speeds[seed.index] != 0.0
}

pub spec fn Method.fits(self, seeds: [Seed]) -> Bool {
  match self {
    :plain => true
    :accurate(origins) => origins.size == seeds.size
  }
}

pub spec fn Front.is_by(self, method: Method) -> Bool {
  match method {
    :plain => not @is_accurate()
    :accurate(origins) => @is_accurate() and identical(@origins(), origins)
  }
}

// A plain front has none of these two, so a rule about each of them holds for it too.
pub spec fn Front.origins(self) -> [Origin] {
  if @tracks is some(tracks) { tracks.origins } else { [] }
}

spec fn Front.rays(self) -> [Ray] {
  if @tracks is some(tracks) { tracks.rays } else { [] }
}

// Each cell that an accurate front touches needs a ray from some origin.
spec fn Front.can_be_touched(self) -> Bool { not @is_accurate() or @origins().size > 0 }

// `order` has each settled cell once, and no others, in nondecreasing time.
pub spec fn Front.settles_in_order(self) -> Bool {
  (every index in @order { index < @slots.size and @is_settled(index) })
    and (every index in 0..@slots.size {
      if @is_settled(index) { @order.has(index) }
    })
    and every later in 0..@order.size {
      every earlier in 0..later {
        @order[earlier] != @order[later]
          and @slots[@order[earlier]].time <= @slots[@order[later]].time
      }
    }
}

pub spec fn Front.avoids_walls(self, speeds: [F64]) -> Bool {
  speeds.size == @slots.size
    and every index, slot in @slots { slot.stage is :untouched or speeds[index] > 0.0 }
}

// No settled cell is later than `time`.
spec fn Front.has_reached(self, time: F64) -> Bool {
  every slot in @slots {
    if slot.stage is :settled { slot.time <= time }
  }
}

// No queued cell is earlier than `time`.
spec fn Front.is_waiting_for(self, time: F64) -> Bool {
  every slot in @slots {
    if slot.stage is :queued { time <= slot.time }
  }
}

// The cells have been in order so far, and the queue holds nothing that could spoil that.
spec fn Front.is_ordered(self) -> Bool {
  @settles_in_order()
    and is_heap(@queue.items(), is_earlier)
    and (every slot in @slots {
      if slot.stage is :queued { slot.time >= F64.min_value() and @has_reached(slot.time) }
    })
    and every entry in @queue.items() {
      entry.index < @slots.size
        and @slots[entry.index].stage is not :untouched
        and @slots[entry.index].time <= entry.time
    }
}

spec fn Front.is_sound(self, speeds: [F64]) -> Bool { @is_ordered() and @avoids_walls(speeds) }

// Each queued cell has an entry for its best time.
spec fn Front.has_entries(self) -> Bool { @has_entries_except(-1) }

spec fn Front.has_entries_except(self, popped: Int) -> Bool {
  every index, slot in @slots {
    if slot.stage is :queued and index != popped {
      any entry in @queue.items() { entry.index == index and entry.time == slot.time }
    }
  }
}

spec fn Front.keeps_settled(self, before: Front) -> Bool {
  identical(@grid, before.grid)
    and @keeps_rays(before)
    and @order == before.order
    and @slots.size == before.slots.size
    and every index, slot in @slots {
      identical(slot, before.slots[index])
        or (slot.stage is :queued and not before.is_settled(index))
    }
}

// A cell's ray is final once it's settled.
spec fn Front.keeps_rays(self, before: Front) -> Bool {
  @is_accurate() == before.is_accurate()
    and identical(@origins(), before.origins())
    and @rays().size == before.rays().size
    and every index, ray in before.rays() {
      if before.has_settled(index) { identical(@rays()[index], ray) }
    }
}

spec fn Front.is_touched(self, index: Int) -> Bool {
  0 <= index < @slots.size and @slots[index].stage is not :untouched
}

spec fn Front.is_due_by(self, index: Int, time: F64) -> Bool {
  @is_touched(index) and @slots[index].time <= time
}

// Each settled cell has passed the front on to all of its open neighbors.
pub spec fn Front.has_spread(self, speeds: [F64]) -> Bool {
  every index, slot in @slots {
    if slot.stage is :settled { @has_spread_from(index, slot.time, speeds) }
  }
}

// No open neighbor is due later than a straight step from this cell would make it.
spec fn Front.has_spread_from(self, index: Int, time: F64, speeds: [F64]) -> Bool {
  0 <= index < speeds.size and every other, speed in speeds {
    if @grid.are_neighbors(index, other) and speed > 0.0 {
      @is_due_by(other, time + @grid.spacing(index, other) / @least_speed(speeds[index], speed))
    }
  }
}

// A step is never timed by a lower speed than this.
spec fn Front.least_speed(self, left: F64, entered: F64) -> F64 {
  if @is_accurate() { min(entered, left) } else { entered }
}

pub spec fn Front.is_finished(self) -> Bool {
  every slot in @slots { slot.stage is not :queued }
}

// The front gets to a cell only by starting there, or from a neighbor that's already settled.
pub spec fn Front.grows_from(self, seeds: [Seed]) -> Bool {
  (every at, index in @order { @is_fed(index, seeds, at) }) and every index in 0..@slots.size {
    if @is_touched(index) { @is_fed(index, seeds, @order.size) }
  }
}

// A cell has a seed, or a neighbor among the first `count` that were settled.
spec fn Front.is_fed(self, index: Int, seeds: [Seed], count: Int) -> Bool {
  (any seed in seeds { seed.index == index })
    or any at in 0..min(count, @order.size) { @grid.are_neighbors(@order[at], index) }
}

spec fn Front.floods(self, seeds: [Seed], speeds: [F64]) -> Bool {
  @has_spread(speeds) and @grows_from(seeds)
}

// A cell's place in the order. One that isn't settled comes after all that are.
pub spec fn Front.rank(self, index: Int) -> Int {
  @order.find_where(settled => settled == index) else @order.size
}

// The front got to a cell's neighbor first, and settled it first.
pub spec fn Front.is_downhill(self, from: Int, to: Int) -> Bool {
  @grid.are_neighbors(from, to)
    and @slots[to].stage is :settled
    and @slots[to].time <= @slots[from].time
    and @rank(to) < @rank(from)
}

pub spec fn Front.points_downhill(self, index: Int, upwind: Upwind) -> Bool {
  (upwind.x == 0 or @is_downhill(index, index + upwind.x))
    and (upwind.y == 0 or @is_downhill(index, index + upwind.y * @grid.columns))
}

// Following upwind neighbors can only lead back to where the front started, and a ray's source is
// passed on from there.
pub spec fn Front.leads_back(self) -> Bool {
  (every index, slot in @slots { @points_downhill(index, slot.upwind) })
    and every index, ray in @rays() {
      @slots[index].upwind.is_start() or @has_upwind_source(index, @slots[index].upwind, ray.source)
    }
}

spec fn Front.has_upwind_source(self, index: Int, upwind: Upwind, source: Int) -> Bool {
  (upwind.x != 0 and @has_source(index + upwind.x, source))
    or (upwind.y != 0 and @has_source(index + upwind.y * @grid.columns, source))
}

spec fn Front.has_source(self, index: Int, source: Int) -> Bool {
  0 <= index < @rays().size and @rays()[index].source == source
}

// This is all that labels and routes need of a front.
pub spec fn Front.is_traceable(self) -> Bool { @settles_in_order() and @leads_back() }

pub spec fn Front.has_settled(self, index: Int) -> Bool {
  0 <= index < @slots.size and @slots[index].stage is :settled
}

// A seed's cell is no later than the seed, and only takes a neighbor's time if that's earlier.
pub spec fn Front.keeps_up_with(self, seeds: [Seed]) -> Bool {
  every seed in seeds {
    @is_due_by(seed.index, seed.time)
      and (@slots[seed.index].upwind.is_start() or @slots[seed.index].time < seed.time)
  }
}

// A time that came from no neighbor came from a seed.
pub spec fn Front.starts_at(self, seeds: [Seed]) -> Bool {
  every index, slot in @slots {
    if slot.stage is not :untouched and slot.upwind.is_start() {
      any seed in seeds { seed.index == index and seed.time == slot.time }
    }
  }
}

// Where an accurate front starts, its source is the first of the seeds that set the cell's time.
pub spec fn Front.credits(self, seeds: [Seed]) -> Bool {
  every index, ray in @rays() {
    slot = @slots[index]
    if slot.stage is not :untouched and slot.upwind.is_start() {
      ray.source < seeds.size
        and seeds[ray.source].index == index
        and seeds[ray.source].time == slot.time
        and every at in 0..ray.source { seeds[at].index != index or seeds[at].time != slot.time }
    }
  }
}

pub spec fn Front.starts_from(self, seed: Seed, index: Int) -> Bool {
  seed.index == index and @has_settled(index) and @slots[index].time == seed.time
}

pub spec fn Front.waits_for_a_seed(self, seeds: [Seed]) -> Bool {
  every slot in @slots {
    if slot.stage is :settled {
      any seed in seeds { seed.time <= slot.time }
    }
  }
}

// Since `before`, a cell's time has only changed to an earlier one that came from a neighbor.
spec fn Front.improves_on(self, before: Front) -> Bool {
  @slots.size == before.slots.size
    and (every index, slot in @slots { slot.improves_on(before.slots[index]) })
    and every index, ray in @rays() {
      if @slots[index].upwind.is_start() { before.has_source(index, ray.source) }
    }
}

spec fn Slot.improves_on(self, before: Slot) -> Bool {
  if before.stage is :untouched { return @stage is :untouched or not @upwind.is_start() }
  @stage is not :untouched
    and @time <= before.time
    and @upwind.is_start() == (before.upwind.is_start() and @time == before.time)
}

// Every cell that `before` had settled has the same place in the order, time, upwind neighbors
// and ray.
pub spec fn Front.extends(self, before: Front) -> Bool {
  identical(@grid, before.grid)
    and @keeps_rays(before)
    and before.order.size <= @order.size
    and (every at, index in before.order { @order[at] == index })
    and every index, slot in before.slots {
      if slot.stage is :settled { identical(@slots[index], slot) }
    }
}

// Every cell that's due by the limit is one that `partial` has settled.
pub spec fn Front.adds_nothing_by(self, limit: F64, partial: Front) -> Bool {
  @slots.size == partial.slots.size and every index, slot in partial.slots {
    if @is_due_by(index, limit) { slot.stage is :settled }
  }
}

// The limit falls between the cells that are settled and those that are queued.
pub spec fn Front.stops_at(self, limit: F64) -> Bool { @has_reached(limit) and @has_passed(limit) }

spec fn Front.has_passed(self, limit: F64) -> Bool {
  every slot in @slots {
    if slot.stage is :queued { limit < slot.time }
  }
}

spec fn Front.unsettled_count(self) -> Int { @grid.cell_count - @order.size }

spec fn Front.can_offer(self, index: Size, time: F64) -> Bool {
  @is_ordered()
    and @has_entries()
    and @has_reached(time)
    and time >= F64.min_value()
    and index < @slots.size
    and not @is_settled(index)
}

spec fn Front.can_advance(self, speeds: [F64]) -> Bool {
  are_speeds(speeds) and @is_sound(speeds) and @has_entries() and @queue.size > 0
}

spec fn Front.next_time(self) -> F64 { @queue.items()[0].time }

spec fn Front.is_due(self, limit: F64) -> Bool { @queue.size > 0 and @next_time() <= limit }

// What's left of a march, as a recursion over the real `advanced`, so that two can be compared.
spec fn run(front: Front, speeds: [F64], stencils: Stencils, limit: F64) -> Front? {
  decreases (front.unsettled_count(), front.queue.size)

  if not front.is_due(limit) { return front }
  if not front.can_advance(speeds) { return none }
  run(try front.advanced(speeds, stencils), speeds, stencils, limit)
}

spec fn Front.has_line(self, index: Int, line: Line) -> Bool {
  line.stride == (if line.is_row { 1 } else { @grid.columns })
    and (not line.has_previous or @grid.are_neighbors(index, index - line.stride))
    and (not line.has_next or @grid.are_neighbors(index, index + line.stride))
}

spec fn Front.comes_from(self, index: Int, neighbor: Int, time: F64) -> Bool {
  @grid.are_neighbors(index, neighbor)
    and @slots[neighbor].stage is :settled
    and @slots[neighbor].time == time
}

spec fn Stencils.fit(self, grid: Grid) -> Bool {
  identical(@x.along, grid.dx) and identical(@y.along, grid.dy)
}
