// Finds a way through a row of stages, stopping at one node in each. It knows nothing of faces.
part proofs/route

// These bounds are far above what a shot needs. They're what keeps a route's cost from overflowing.
const most_stages = 1000
const longest_link = 10_000
const highest_toll = 100_000_000
const dearest_stage = longest_link * longest_link + highest_toll

// It stands for the cost of a node that no route gets to, and is more than any route can cost.
const out_of_reach = (most_stages + 2) * dearest_stage

type Cost = Int where 0 <= it <= out_of_reach
pub type Length = Int where 0 <= it <= longest_link
pub type Toll = Int where 0 <= it <= highest_toll

// A way into a node from one in the stage before. Every stage has the same nodes and links.
pub data Link { from: Int, length: Length }

pub data Stage {
  // What it costs to stop at each node, which is none where that's forbidden.
  tolls: List<Toll?>,
  // The ideal length for the link into this stage. A link costs the square of its difference.
  stride: Length,
  // No link into this stage may be longer.
  longest: Length = longest_link,
}

pub data Route { nodes: List<Int>, cost: Int }

pub fn Route.is_better_than(self, other: Route) -> Bool {
  @nodes.size > other.nodes.size or (@nodes.size == other.nodes.size and @cost < other.cost)
}

pub spec fn is_open(stage: Stage, node: Int) -> Bool {
  0 <= node < stage.tolls.size and stage.tolls[node] is not none
}

pub spec fn is_linked(links: [List<Link>], from: Int, to: Int) -> Bool {
  0 <= to < links.size and any link in links[to] { link.from == from }
}

pub spec fn leads_into(stage: Stage, links: [List<Link>], from: Int, to: Int) -> Bool {
  0 <= to < links.size
    and any link in links[to] { link.from == from and link.length <= stage.longest }
}

// Whether the links and the stages are all about the same nodes.
pub spec fn is_map(links: [List<Link>], stages: [Stage]) -> Bool {
  stages.size <= most_stages
    and (every stage in stages { stage.tolls.size == links.size })
    and every ways_in in links {
      every link in ways_in { 0 <= link.from < links.size }
    }
}

// A route begins in the first stage, and may end before the last.
pub spec fn is_route(links: [List<Link>], stages: [Stage], route: [Int]) -> Bool {
  route.size <= stages.size
    and (every at, node in route { is_open(stages[at], node) })
    and (every at in 1..route.size { leads_into(stages[at], links, route[at - 1], route[at]) })
}

// The cheapest of the routes that get furthest.
pub fn best_route(links: [List<Link>], stages: [Stage]) -> Route {
  proved require is_map(links, stages)
  claim never panics
  claim is_route(links, stages, result.nodes)
  claim every other: List<Int> {
    if is_route(links, stages, other) { other.size <= result.nodes.size }
  }

  best_route_toward(links, stages, List.filled(links.size, 0))
}

// As `best_route`, but ending near a goal comes before being cheap. Each node has its distance.
pub fn best_route_toward(links: [List<Link>], stages: [Stage], distances: [Int]) -> Route {
  proved require is_map(links, stages)
  proved require distances.size == links.size
  claim never panics
  claim is_route(links, stages, result.nodes)
  claim every other: List<Int> {
    if is_route(links, stages, other) { other.size <= result.nodes.size }
  }

  claim every other: List<Int> {
    if is_route(links, stages, other) and other.size > 0 and other.size == result.nodes.size {
      distances[result.nodes[other.size - 1]] <= distances[other[other.size - 1]]
    }
  }

  reached = sweep(links, stages)
  last = reached.last() else return Route { nodes: [], cost: 0 }
  prove every other: List<Int> {
    if is_route(links, stages, other) and other.size == reached.size {
      is_reached(last, other[other.size - 1])
    }
  } by {
    routes_are_reached(links, stages, reached, other, reached.size - 1)
  }

  trace_back(reached, best_node(last, distances))
}

// The cheapest way to reach a node: its whole cost, and the node that it comes from.
data Arrival { cost: Int, from: Int }

// The arrivals at each stage's nodes, up to the last stage that can be reached.
fn sweep(links: [List<Link>], stages: [Stage]) -> List<List<Arrival?>> {
  proved require is_map(links, stages)
  claim never panics
  claim is_sweep(links, stages, result)
  claim every arrivals in result {
    any arrival in arrivals { arrival is not none }
  }

  claim every route: List<Int> {
    if is_route(links, stages, route) { route.size <= result.size }
  }

  var reached = List<List<Arrival?>>()
  for at, stage in stages {
    // So far, the nodes with arrivals are just the ones that some route gets to.
    invariant reached.size == at and is_sweep(links, stages, reached)
    invariant at == 0 or costs_within(reached[at - 1], at * dearest_stage)

    arrivals = if at == 0 { begin(stage) } else { advance(reached[at - 1], links, stage) }
    if arrivals.all(arrival => arrival is none) {
      prove every route: List<Int> {
        if is_route(links, stages, route) { route.size <= at }
      } by {
        if route.size > at {
          routes_are_reached(links, stages, reached + [arrivals], route, at)
        }
      }

      break
    }

    reached.push(arrivals)
  }

  reached
}

fn begin(stage: Stage) -> List<Arrival?> {
  claim result.size == stage.tolls.size and begins(stage, result)
  claim costs_within(result, dearest_stage)

  stage.tolls.map(toll => toll.map(cost => Arrival { cost, from: 0 }))
}

fn advance(before: [Arrival?], links: [List<Link>], stage: Stage) -> List<Arrival?> {
  proved require before.size == links.size and stage.tolls.size == links.size
  proved require every ways_in in links {
    every link in ways_in { 0 <= link.from < links.size }
  }

  proved require costs_within(before, most_stages * dearest_stage)
  claim never panics
  claim result.size == links.size and follows(before, links, stage, result)
  claim every arrival in result {
    if arrival is some(way) { adds_one_stage(before, way) }
  }

  // A long shot follows millions of links, which is much quicker with plain numbers to look up.
  costs = before.map(arrival => Cost(arrival?.cost else out_of_reach))
  List.filled_by(links.size, node => {
    arrive(before, costs, links[node], stage.stride, stage.longest, try stage.tolls[node])
  })
}

fn arrive(
  before: [Arrival?],
  costs: [Cost],
  ways_in: [Link],
  stride: Length,
  longest: Length,
  toll: Toll,
) -> Arrival? {
  proved require every link in ways_in { 0 <= link.from < before.size }
  proved require costs_within(before, most_stages * dearest_stage)
  proved require costs.size == before.size
  proved require every node, arrival in before { costs[node] == (arrival?.cost else out_of_reach) }
  claim never panics
  claim if result is some(way) { adds_one_stage(before, way) }
  claim if result is some(way) {
    is_reached(before, way.from)
      and any link in ways_in { link.from == way.from and link.length <= longest }
  } else {
    every link in ways_in { link.length > longest or not is_reached(before, link.from) }
  }

  var cheapest: Cost = out_of_reach, from = 0
  for link in ways_in {
    cost = costs[link.from] + (link.length - stride) * (link.length - stride)
    if cost < cheapest and link.length <= longest { (cheapest, from) = (cost, link.from) }
  }

  if cheapest == out_of_reach { none } else { Arrival { cost: cheapest + toll, from } }
}

fn trace_back(reached: [List<Arrival?>], end: Int) -> Route {
  proved require reached.size > 0 and is_reached(reached[reached.size - 1], end)
  proved require every arrivals in reached { arrivals.size == reached[0].size }
  proved require every at in 1..reached.size {
    every arrival in reached[at] {
      if arrival is some(way) { is_reached(reached[at - 1], way.from) }
    }
  }

  claim never panics
  claim result.nodes.size == reached.size and result.nodes[reached.size - 1] == end
  claim every at, node in result.nodes {
    is_reached(reached[at], node) and if at > 0 { reached[at][node]?.from == result.nodes[at - 1] }
  }

  var node = end
  cost = reached[reached.size - 1][end]?.cost else panic("the last node was reached")
  var nodes = List.filled(reached.size, 0)
  for at in reverse 0..reached.size {
    invariant if at == reached.size { node == end } else { nodes[reached.size - 1] == end }
    invariant at == 0 or is_reached(reached[at - 1], node)
    invariant every done in at..reached.size {
      is_reached(reached[done], nodes[done])
        and reached[done][nodes[done]]?.from == if done == at { node } else { nodes[done - 1] }
    }

    nodes[at] = node
    node = reached[at][node]?.from else panic("an arrival comes from a node that was reached")
  }

  Route { nodes, cost }
}

// Of the nodes that were reached, the cheapest of those with the least distance.
fn best_node(arrivals: [Arrival?], distances: [Int]) -> Int {
  claim every node, arrival in arrivals {
    arrival is none or (is_reached(arrivals, result) and distances[result] <= distances[node])
  }

  ranks = List.filled_by(arrivals.size, node => {
    (arrivals[node] is none, distances[node], arrivals[node]?.cost else 0)
  })

  ranks.find_min_by(rank => rank) else panic("a stage that was reached has a node")
}
