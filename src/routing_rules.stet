// The terms that the claims about a route are written in.

part of routing

pub spec fn can_trace(front: Front, owners: [Int]) -> Bool {
  front.is_traceable() and labeling.follow_the_front(owners, front)
}

// The points go downhill from `start`, through cells with its label, to where the front started.
pub spec fn is_route(points: [Waypoint], front: Front, owners: [Int], start: Int) -> Bool {
  points.size > 0 and every at, point in points {
    front.grid.index(point.cell) is some(index)
      and front.has_settled(index)
      and owners.get(index) == owners.get(start)
      and (at > 0 or index == start)
      and if at == points.size - 1 {
        front.upwind(index).is_start()
      } else {
        front.grid.index(points[at + 1].cell) is some(next) and front.is_downhill(index, next)
      }
  }
}

spec fn Visit.is_on(self, front: Front) -> Bool {
  front.has_settled(@index) and front.grid.index(@cell) == @index
}

// The visits are the first part of a route from `start`.
spec fn is_descent(visits: [Visit], front: Front, owners: [Int], start: Int) -> Bool {
  visits.size > 0
    and visits[0].index == start
    and identical(visits[0].offset, center)
    and (every visit in visits {
      visit.is_on(front) and owners.get(visit.index) == owners.get(start)
    })
    and every at in 1..visits.size { front.is_downhill(visits[at - 1].index, visits[at].index) }
}

spec fn is_eased(visits: [Visit], before: [Visit]) -> Bool {
  visits.size == before.size and every at, visit in visits { visit.cell == before[at].cell }
}
