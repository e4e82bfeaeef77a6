// The small quadratic that gives a cell's time from those of two settled neighbors.
//
// One neighbor has just been settled, and its axis is called `along`. The other was settled `lag`
// earlier, on the axis called `across`. A straight front that passed both reaches the cell after
// the `delay` that solves
//
//     (delay / along)^2 + ((delay + lag) / across)^2 = (1 / speed)^2
//
// That's solved in ratios from 0 to 1. Squaring a spacing or a speed, as the textbook formula does,
// overflows long before the answer would.

// The right triangle that joins the centers of the cell and its two neighbors. The altitude runs
// from the cell to the hypotenuse.
pub type Stencil {
  pub readonly along: F64,
  across: F64,
  altitude: F64,
  along_cosine: F64,
  across_cosine: F64,
}
  claim is_positive(@along) and is_positive(@across)
  claim 0.0 <= @altitude <= min(@along, @across) and 0.0 <= @across_cosine <= 1.0

pub spec fn is_positive(number: F64) -> Bool { number > 0.0 and number.is_finite() }

// `weight` is how much of the answer is due to the neighbor that has just been settled, from 0 to
// 1. It's also that axis's part of the front's direction, measured in cells.
pub data Crossing { delay: F64, weight: F64 }

pub fn Stencil.new(along: F64, across: F64) -> Stencil {
  proved require is_positive(along) and is_positive(across)

  height = altitude(along, across)
  Stencil {
    along,
    across,
    altitude: height,
    along_cosine: height / along,
    across_cosine: height / across,
  }
}

// Returns the distance to a line that crosses the axes `a` and `b` away. One may be infinite.
pub fn altitude(a: F64, b: F64) -> F64 {
  claim if is_positive(a) and is_positive(b) { 0.0 <= result <= min(a, b) }

  shorter = min(a, b)
  if shorter == 0.0 { return 0.0 }
  ratio = shorter / max(a, b)
  shorter / (1.0 + ratio * ratio).sqrt()
}

// Returns the delay of a front that comes directly from the neighbor that has just been settled.
pub fn Stencil.straight(self, speed: F64) -> F64 {
  claim if is_positive(speed) { result >= 0.0 }

  @along / speed
}

// Solves the quadratic. Returns none if the lag is too long for one front to have passed both.
pub fn Stencil.oblique(self, speed: F64, lag: F64) -> Crossing? {
  // However it rounds, a cell is never reached before its neighbors, or later than by a
  // straight step.
  claim if is_positive(speed) and lag >= 0.0 and result is some(crossing) {
    0.0 <= crossing.delay <= @along / speed
  }

  slope = lag / (@across / speed)
  if not (slope < 1.0) { return none }

  rest = 1.0 - slope * slope
  lean = slope * @across_cosine
  root = (rest + lean * lean).sqrt()

  // This is root - lean, in a form that can't round below 0 or above 1.
  advance = min(rest / (root + lean), 1.0)
  Crossing {
    delay: @altitude * advance / speed,
    weight: advance * @along_cosine * @along_cosine / root,
  }
}
