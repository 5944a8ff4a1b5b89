// Why a sweep misses no route.
part of route

spec fn is_reached(arrivals: [Arrival?], node: Int) -> Bool {
  0 <= node < arrivals.size and arrivals[node] is not none
}

spec fn costs_within(arrivals: [Arrival?], most: Int) -> Bool {
  every arrival in arrivals {
    if arrival is some(way) { 0 <= way.cost <= most }
  }
}

// Whether an arrival costs no more than one stage can add to the one that it comes from.
spec fn adds_one_stage(before: [Arrival?], way: Arrival) -> Bool {
  before.get(way.from) is some(some(earlier)) and 0 <= way.cost <= earlier.cost + dearest_stage
}

// Whether `reached` has an arrival at each node that a route gets to, and at no other.
spec fn is_sweep(links: [List<Link>], stages: [Stage], reached: [List<Arrival?>]) -> Bool {
  reached.size <= stages.size and every at, arrivals in reached {
    arrivals.size == links.size
      and if at == 0 {
        begins(stages[0], arrivals)
      } else {
        follows(reached[at - 1], links, stages[at], arrivals)
      }
  }
}

spec fn begins(stage: Stage, arrivals: [Arrival?]) -> Bool {
  every node, arrival in arrivals { (arrival is not none) == is_open(stage, node) }
}

spec fn follows(
  before: [Arrival?],
  links: [List<Link>],
  stage: Stage,
  arrivals: [Arrival?],
) -> Bool {
  every node, arrival in arrivals {
    if arrival is some(way) {
      is_open(stage, node)
        and is_reached(before, way.from)
        and leads_into(stage, links, way.from, node)
    } else {
      not is_open(stage, node) or every from in 0..before.size {
        not (is_reached(before, from) and leads_into(stage, links, from, node))
      }
    }
  }
}

proof fn routes_are_reached(
  links: [List<Link>],
  stages: [Stage],
  reached: [List<Arrival?>],
  route: [Int],
  at: Int,
) {
  require is_sweep(links, stages, reached) and is_route(links, stages, route)
  require every stage in stages { stage.tolls.size == links.size }
  require 0 <= at < reached.size and at < route.size
  claim is_reached(reached[at], route[at])

  if at > 0 { routes_are_reached(links, stages, reached, route, at - 1) }
}
