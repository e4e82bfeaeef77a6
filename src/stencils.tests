test "a straight front at any angle is solved exactly" {
  (along, across) = each((1.0, 1.0), (0.25, 3.0), (40.0, 0.5))
  speed = each(1.0, 0.125, 340.0)
  angle = F64(each(1, 20, 45, 70, 89)).to_radians()

  // These are the times from each neighbor to the cell.
  (near, far) = (along * angle.cos() / speed, across * angle.sin() / speed)
  if near > far { return }

  crossing = Stencil(along, across).oblique(speed, far - near) else panic("it has a solution")
  expect (crossing.delay / near).is_near(1.0, 1e-9)
  (cells_along, cells_across) = (angle.cos() / along, angle.sin() / across)
  expect crossing.weight.is_near(cells_along / (cells_along + cells_across), 1e-9)
}

test "neighbors that are a whole crossing apart aren't on one front" {
  expect Stencil(1.0, 3.0).oblique(2.0, each(1.5, 9.0, F64.infinity())) is none
  expect Stencil(1.0, 3.0).straight(2.0) == 0.5
}

test "spacings and speeds whose squares overflow are solved" {
  scale = each(1e-300, 1e300)
  crossing = Stencil(3.0 * scale, 4.0 * scale).oblique(scale, 0.0) else panic("it has a solution")
  expect crossing.delay.is_near(2.4, 1e-12)
}
