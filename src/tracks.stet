// What the accurate march keeps besides times, and its steps that read and write that. The geometry
// of a step is in rays.stet.

part of marching

// There's an origin for each seed, and a ray for each cell, which means nothing until the front
// touches it. With no origins it touches none, so the rays take no room.
type Tracks { origins: List<Origin>, rays: List<Ray> }
  claim every ray in @rays { ray.source < @origins.size }

fn Tracks.new(origins: [Origin], cell_count: Size) -> Tracks {
  count = if origins.is_empty() { 0 } else { cell_count }
  Tracks { origins, rays: List.filled(count, Ray { source: 0, top_speed: 0.0 }) }
}

fn Tracks.fit(self, grid: Grid) -> Bool {
  @rays.size == if @origins.is_empty() { 0 } else { grid.cell_count }
}

fn Front.accurate_tracks(self) -> read Tracks {
  proved require @is_accurate()

  @tracks else panic("an accurate front has tracks")
}

pub fn Front.ray(self, index: Size) -> Ray {
  proved require @is_accurate() and @has_settled(index)
  claim result.source < @origins().size

  @accurate_tracks().rays[index]
}

// Works out an accurate time from the neighbor a step `back`, and any that's a step to the `side`.
fn Front.estimate(
  self,
  index: Size,
  back: Step,
  side: Step,
  is_side_in_row: Bool,
  speeds: [F64],
) -> Estimate {
  spec from = index + back * if is_side_in_row { @grid.columns } else { 1 }
  spec beside = index + side * if is_side_in_row { 1 } else { @grid.columns }
  spec spacing = if is_side_in_row { @grid.dy } else { @grid.dx }

  proved require @is_accurate() and are_speeds(speeds) and @avoids_walls(speeds)
  proved require index < speeds.size and speeds[index] > 0.0
  proved require @has_settled(from) and @slots[from].time.is_finite()
  proved require side == 0 or @has_settled(beside)
  claim @slots[from].time
    <= result.time
    <= @slots[from].time + spacing / min(speeds[index], speeds[from])
  claim if is_side_in_row {
    result.upwind.y == back and (result.upwind.x == side or result.upwind.x == 0)
  } else {
    result.upwind.x == back and (result.upwind.y == side or result.upwind.y == 0)
  }

  claim back == 0 or @has_upwind_source(index, result.upwind, result.ray.source)

  target = Target { grid: @grid, cell: @grid.cell(index), speed: speeds[index] }
  latest = @neighbor(index, not is_side_in_row, back, speeds)
  other = if side == 0 { none } else { some(@neighbor(index, is_side_in_row, side, speeds)) }
  rays.estimate(target, latest, other, @accurate_tracks().origins)
}

fn Front.neighbor(self, index: Size, is_in_row: Bool, step: Step, speeds: [F64]) -> Neighbor {
  proved require @is_accurate() and speeds.size == @slots.size
  proved require @has_settled(index + step * if is_in_row { 1 } else { @grid.columns })

  at = index + step * if is_in_row { 1 } else { @grid.columns }
  Neighbor { is_in_row, step, time: @slots[at].time, speed: speeds[at], ray: @ray(at) }
}

// Offers a time, and keeps its ray if it's taken.
inline fn Front.offer_estimate(edit self, index: Size, estimate: Estimate) {
  proved require @can_offer(index, estimate.time)
  proved require @is_accurate() and estimate.ray.source < @origins().size

  if @slots[index].would_take(estimate.time) and edit @tracks is some(tracks) {
    tracks.rays[index] = estimate.ray
  }

  @offer(index, estimate.time, estimate.upwind)
}
