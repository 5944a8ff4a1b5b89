// Why a sweep misses no route, and why the one that's traced from it never flickers.
part of route

spec fn is_reached(arrivals: [Arrival?], node: Int) -> Bool {
  0 <= node < arrivals.size and arrivals[node] is not none
}

spec fn costs_within(arrivals: [Arrival?], most: Int) -> Bool {
  every arrival in arrivals {
    if arrival is some(way) { 0 <= way.cost <= most }
  }
}

// Whether an arrival costs no more than one stage can add to the one that it comes from.
spec fn adds_one_stage(before: [Arrival?], way: Arrival) -> Bool {
  before.get(way.from) is some(some(earlier)) and 0 <= way.cost <= earlier.cost + dearest_stage
}

// Whether the links come from these arrivals' nodes, and the costs are theirs.
spec fn can_arrive_from(before: [Arrival?], costs: [Cost], ways_in: [Link]) -> Bool {
  (every link in ways_in { 0 <= link.from < before.size })
    and costs_within(before, most_stages * dearest_stage)
    and costs.size == before.size
    and every node, arrival in before { costs[node] == (arrival?.cost else out_of_reach) }
}

// Whether an arrival comes by a link that's short enough, and is none only if no link would do.
spec fn is_arrival(arrival: Arrival?, before: [Arrival?], ways_in: [Link], longest: Int) -> Bool {
  if arrival is some(way) {
    adds_one_stage(before, way)
      and is_reached(before, way.from)
      and any link in ways_in { link.from == way.from and link.length <= longest }
  } else {
    every link in ways_in { link.length > longest or not is_reached(before, link.from) }
  }
}

// Whether `reached` has an arrival at each node that a route gets to, and at no other.
spec fn is_sweep(links: [List<Link>], stages: [Stage], reached: [List<Arrival?>]) -> Bool {
  reached.size <= stages.size and every at, arrivals in reached {
    arrivals.size == links.size
      and if at == 0 {
        begins(stages[0], arrivals)
      } else {
        follows(reached[at - 1], links, stages[at], arrivals)
      }
  }
}

spec fn begins(stage: Stage, arrivals: [Arrival?]) -> Bool {
  every node, arrival in arrivals { (arrival is not none) == is_open(stage, node) }
}

spec fn follows(
  before: [Arrival?],
  links: [List<Link>],
  stage: Stage,
  arrivals: [Arrival?],
) -> Bool {
  every node, arrival in arrivals {
    if arrival is some(way) {
      is_open(stage, node)
        and is_reached(before, way.from)
        and leads_into(stage, links, way.from, node)
    } else {
      not is_open(stage, node) or every from in 0..before.size {
        not (is_reached(before, from) and leads_into(stage, links, from, node))
      }
    }
  }
}

proof fn routes_are_reached(
  links: [List<Link>],
  stages: [Stage],
  reached: [List<Arrival?>],
  route: [Int],
  at: Int,
) {
  require is_sweep(links, stages, reached) and is_route(links, stages, route)
  require every stage in stages { stage.tolls.size == links.size }
  require 0 <= at < reached.size and at < route.size
  claim is_reached(reached[at], route[at])

  if at > 0 { routes_are_reached(links, stages, reached, route, at - 1) }
}

// Whether the way to `last`, in the latest stage, stopped at a node that's been in reach ever
// since.
spec fn could_have_stayed(reached: [List<Arrival?>], last: Int, node: Int) -> Bool {
  if reached.is_empty() { return false }
  latest = reached[reached.size - 1]
  is_reached(latest, node)
    and (last == node
      or (latest.get(last) is some(some(way))
        and could_have_stayed(reached[..reached.size - 1], way.from, node)))
}

// Whether none of the next stage's arrivals comes by a link that would flicker.
spec fn stage_adds_no_flicker(reached: [List<Arrival?>], next: [Arrival?]) -> Bool {
  every node, arrival in next {
    if arrival is some(way) {
      way.from == node or not could_have_stayed(reached, way.from, node)
    }
  }
}

// The same, for every stage that has been reached.
spec fn sweep_has_no_flicker(reached: [List<Arrival?>]) -> Bool {
  every at, arrivals in reached { stage_adds_no_flicker(reached[..at], arrivals) }
}

spec fn is_traced(reached: [List<Arrival?>], route: [Int]) -> Bool {
  route.size == reached.size and every at, node in route {
    is_reached(reached[at], node) and if at > 0 { reached[at][node]?.from == route[at - 1] }
  }
}

proof fn traced_routes_never_flicker(
  links: [List<Link>],
  stages: [Stage],
  reached: [List<Arrival?>],
  route: [Int],
) {
  require is_map(links, stages) and is_sweep(links, stages, reached)
  require sweep_has_no_flicker(reached) and is_traced(reached, route)
  claim never_flickers(stages, route)

  prove every last, node in route {
    every first in 0..last {
      if route[first] == node and every at in first..last { is_open(stages[at], node) } {
        every at in first..last { route[at] == node }
      }
    }
  } by {
    stays_while_it_can(links, stages, reached, route, first, last)
  }
}

// A node that stays open stays in reach, so the sweep sees that a route could have stayed there.
proof fn stays_while_it_can(
  links: [List<Link>],
  stages: [Stage],
  reached: [List<Arrival?>],
  route: [Int],
  first: Int,
  last: Int,
) {
  require is_map(links, stages) and is_sweep(links, stages, reached)
  require sweep_has_no_flicker(reached)
    and is_traced(reached, route)
    and 0 <= first <= last < route.size
  require every at in first..=last { is_open(stages[at], route[first]) }
  claim could_have_stayed(reached[..last + 1], route[last], route[first])
  claim if route[last] == route[first] {
    every at in first..last { route[at] == route[first] }
  }

  if first < last {
    stays_while_it_can(links, stages, reached, route, first, last - 1)
    prove leads_into(stages[last], links, route[first], route[first])
  }
}
