// Finds a way through a row of stages, stopping at one node in each. It never flickers, which is to
// return to a node where it could have stayed. It knows nothing of faces.
part proofs/route

// These bounds are far above what a shot needs. They're what keeps a route's cost from overflowing.
const most_stages = 1000
const longest_link = 10_000
const highest_toll = 100_000_000
const dearest_stage = longest_link * longest_link + highest_toll

// It stands for the cost of a node that no route gets to, and is more than any route can cost.
const out_of_reach = (most_stages + 2) * dearest_stage

type Cost = Int where 0 <= it <= out_of_reach
pub type Length = Int where 0 <= it <= longest_link
pub type Toll = Int where 0 <= it <= highest_toll

// A way into a node from one in the stage before. Every stage has the same nodes and links.
pub data Link { from: Int, length: Length }

pub data Stage {
  // What it costs to stop at each node, which is none where that's forbidden.
  tolls: List<Toll?>,
  // The ideal length for the link into this stage. A link costs the square of its difference.
  stride: Length,
  // No link into this stage may be longer.
  longest: Length = longest_link,
}

pub data Route { nodes: List<Int>, cost: Int }

pub fn Route.is_better_than(self, other: Route) -> Bool {
  @nodes.size > other.nodes.size or (@nodes.size == other.nodes.size and @cost < other.cost)
}

pub spec fn is_open(stage: Stage, node: Int) -> Bool {
  0 <= node < stage.tolls.size and stage.tolls[node] is not none
}

pub spec fn is_linked(links: [List<Link>], from: Int, to: Int) -> Bool {
  0 <= to < links.size and any link in links[to] { link.from == from }
}

pub spec fn leads_into(stage: Stage, links: [List<Link>], from: Int, to: Int) -> Bool {
  0 <= to < links.size
    and any link in links[to] { link.from == from and link.length <= stage.longest }
}

// Whether each node has a link to itself, which no stage is too tight for.
pub spec fn can_always_stay(links: [List<Link>]) -> Bool {
  every node, ways_in in links {
    any link in ways_in { link.from == node and link.length == 0 }
  }
}

// Whether the links and the stages are all about the same nodes.
pub spec fn is_map(links: [List<Link>], stages: [Stage]) -> Bool {
  stages.size <= most_stages
    and (every stage in stages { stage.tolls.size == links.size })
    and can_always_stay(links)
    and every ways_in in links {
      every link in ways_in { 0 <= link.from < links.size }
    }
}

// A route begins in the first stage, and may end before the last.
pub spec fn is_route(links: [List<Link>], stages: [Stage], route: [Int]) -> Bool {
  route.size <= stages.size
    and (every at, node in route { is_open(stages[at], node) })
    and (every at in 1..route.size { leads_into(stages[at], links, route[at - 1], route[at]) })
}

// Whether a route that stops at a node twice stays there in between, if those stages let it.
pub spec fn never_flickers(stages: [Stage], route: [Int]) -> Bool {
  every last, node in route {
    every first in 0..last {
      if route[first] == node and every at in first..last { is_open(stages[at], node) } {
        every at in first..last { route[at] == node }
      }
    }
  }
}

// The cheapest of the routes that get furthest. If that one flickers, this is a cheap one that
// doesn't. It needn't be the very cheapest, since only one way to each node is kept.
pub fn best_route(links: [List<Link>], stages: [Stage]) -> Route {
  proved require is_map(links, stages)
  claim never panics
  claim is_route(links, stages, result.nodes) and never_flickers(stages, result.nodes)
  claim every other: List<Int> {
    if is_route(links, stages, other) { other.size <= result.nodes.size }
  }

  best_route_toward(links, stages, List.filled(links.size, 0))
}

// As `best_route`, but ending near a goal comes before being cheap. Each node has its distance.
pub fn best_route_toward(links: [List<Link>], stages: [Stage], distances: [Int]) -> Route {
  proved require is_map(links, stages)
  proved require distances.size == links.size
  claim never panics
  claim is_route(links, stages, result.nodes) and never_flickers(stages, result.nodes)
  claim every other: List<Int> {
    if is_route(links, stages, other) { other.size <= result.nodes.size }
  }

  claim every other: List<Int> {
    if is_route(links, stages, other) and other.size > 0 and other.size == result.nodes.size {
      distances[result.nodes[other.size - 1]] <= distances[other[other.size - 1]]
    }
  }

  reached = sweep(links, stages)
  last = reached.last() else return Route { nodes: [], cost: 0 }
  prove every other: List<Int> {
    if is_route(links, stages, other) and other.size == reached.size {
      is_reached(last, other[other.size - 1])
    }
  } by {
    routes_are_reached(links, stages, reached, other, reached.size - 1)
  }

  found = trace_back(reached, best_node(last, distances))
  proof traced_routes_never_flicker(links, stages, reached, found.nodes)
  found
}

// The cheapest way to reach a node: its whole cost, and the node that it comes from.
data Arrival { cost: Int, from: Int }

// The arrivals at each stage's nodes, up to the last stage that can be reached.
fn sweep(links: [List<Link>], stages: [Stage]) -> List<List<Arrival?>> {
  proved require is_map(links, stages)
  claim never panics
  claim is_sweep(links, stages, result) and sweep_has_no_flicker(result)
  claim every arrivals in result {
    any arrival in arrivals { arrival is not none }
  }

  claim every route: List<Int> {
    if is_route(links, stages, route) { route.size <= result.size }
  }

  var reached = List<List<Arrival?>>()
  for at, stage in stages {
    // So far, the nodes with arrivals are just the ones that some route gets to.
    invariant reached.size == at
      and is_sweep(links, stages, reached)
      and sweep_has_no_flicker(reached)
    invariant at == 0 or costs_within(reached[at - 1], at * dearest_stage)

    arrivals = if at == 0 { begin(stage) } else { advance(reached, links, stage) }
    if arrivals.all(arrival => arrival is none) {
      prove every route: List<Int> {
        if is_route(links, stages, route) { route.size <= at }
      } by {
        if route.size > at {
          routes_are_reached(links, stages, reached + [arrivals], route, at)
        }
      }

      break
    }

    reached.push(arrivals)
  }

  reached
}

fn begin(stage: Stage) -> List<Arrival?> {
  claim result.size == stage.tolls.size and begins(stage, result)
  claim costs_within(result, dearest_stage)

  stage.tolls.map(toll => toll.map(cost => Arrival { cost, from: 0 }))
}

fn advance(reached: [List<Arrival?>], links: [List<Link>], stage: Stage) -> List<Arrival?> {
  proved require reached.size > 0 and reached[reached.size - 1].size == links.size
  proved require stage.tolls.size == links.size and can_always_stay(links)
  proved require every ways_in in links {
    every link in ways_in { 0 <= link.from < links.size }
  }

  spec before = reached[reached.size - 1]
  proved require costs_within(before, most_stages * dearest_stage)
  claim never panics
  claim result.size == links.size and follows(before, links, stage, result)
  claim every arrival in result {
    if arrival is some(way) { adds_one_stage(before, way) }
  }

  claim stage_adds_no_flicker(reached, result)

  // A long shot follows millions of links, which is much quicker with plain numbers to look up.
  costs = reached[reached.size - 1].map(arrival => Cost(arrival?.cost else out_of_reach))
  List.filled_by(links.size, node => {
    arrive_without_flicker(node, reached, costs, links[node], stage, try stage.tolls[node])
  })
}

// The cheapest way into a node that doesn't flicker.
fn arrive_without_flicker(
  node: Int,
  reached: [List<Arrival?>],
  costs: [Cost],
  ways_in: [Link],
  stage: Stage,
  toll: Toll,
) -> Arrival? {
  proved require reached.size > 0
  proved require any link in ways_in { link.from == node and link.length == 0 }

  spec latest = reached[reached.size - 1]
  proved require can_arrive_from(latest, costs, ways_in)
  claim never panics
  claim is_arrival(result, latest, ways_in, stage.longest)
  claim if result is some(way) {
    way.from == node or not could_have_stayed(reached, way.from, node)
  }

  // Few ways flicker, so it's quicker to check only the cheapest at first.
  before = reached[reached.size - 1]
  way = try arrive(before, costs, ways_in, stage.stride, stage.longest, toll)
  if not link_would_flicker(reached, way.from, node) { return way }

  // Staying at the node is among these, so it's still in reach.
  steady = ways_in.filter(link => not link_would_flicker(reached, link.from, node))
  arrive(before, costs, steady, stage.stride, stage.longest, toll)
}

fn arrive(
  before: [Arrival?],
  costs: [Cost],
  ways_in: [Link],
  stride: Length,
  longest: Length,
  toll: Toll,
) -> Arrival? {
  proved require can_arrive_from(before, costs, ways_in)
  claim never panics
  claim is_arrival(result, before, ways_in, longest)

  var cheapest: Cost = out_of_reach, from = 0
  for link in ways_in {
    cost = costs[link.from] + (link.length - stride) * (link.length - stride)
    if cost < cheapest and link.length <= longest { (cheapest, from) = (cost, link.from) }
  }

  if cheapest == out_of_reach { none } else { Arrival { cost: cheapest + toll, from } }
}

// Whether the way to `from`, in the latest stage, has left `node` though it could have stayed
// there.
fn link_would_flicker(reached: [List<Arrival?>], from: Int, node: Int) -> Bool {
  claim never panics
  claim result == (from != node and could_have_stayed(reached, from, node))

  if from == node { return false }
  var stop = from
  for at in reverse 0..reached.size {
    // The answer is now up to the stages that are left, and the way to `stop` through them.
    invariant could_have_stayed(reached[..at], stop, node) == could_have_stayed(reached, from, node)

    if reached[at].get(node) is not some(some(_)) { return false }
    if stop == node { return true }
    some(some(way)) = reached[at].get(stop) else return false
    stop = way.from
  }

  false
}

fn trace_back(reached: [List<Arrival?>], end: Int) -> Route {
  proved require reached.size > 0 and is_reached(reached[reached.size - 1], end)
  proved require every arrivals in reached { arrivals.size == reached[0].size }
  proved require every at in 1..reached.size {
    every arrival in reached[at] {
      if arrival is some(way) { is_reached(reached[at - 1], way.from) }
    }
  }

  claim never panics
  claim result.nodes.size == reached.size and result.nodes[reached.size - 1] == end
  claim every at, node in result.nodes {
    is_reached(reached[at], node) and if at > 0 { reached[at][node]?.from == result.nodes[at - 1] }
  }

  var node = end
  cost = reached[reached.size - 1][end]?.cost else panic("the last node was reached")
  var nodes = List.filled(reached.size, 0)
  for at in reverse 0..reached.size {
    invariant if at == reached.size { node == end } else { nodes[reached.size - 1] == end }
    invariant at == 0 or is_reached(reached[at - 1], node)
    invariant every done in at..reached.size {
      is_reached(reached[done], nodes[done])
        and reached[done][nodes[done]]?.from == if done == at { node } else { nodes[done - 1] }
    }

    nodes[at] = node
    node = reached[at][node]?.from else panic("an arrival comes from a node that was reached")
  }

  Route { nodes, cost }
}

// Of the nodes that were reached, the cheapest of those with the least distance.
fn best_node(arrivals: [Arrival?], distances: [Int]) -> Int {
  claim every node, arrival in arrivals {
    arrival is none or (is_reached(arrivals, result) and distances[result] <= distances[node])
  }

  ranks = List.filled_by(arrivals.size, node => {
    (arrivals[node] is none, distances[node], arrivals[node]?.cost else 0)
  })

  ranks.find_min_by(rank => rank) else panic("a stage that was reached has a node")
}
