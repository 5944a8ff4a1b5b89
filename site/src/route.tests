const node_count = 3

type Small = Int where 0 <= it <= 9

// A length for each pair of nodes that's linked.
data Roads { lengths: [[Small?; node_count]; node_count] }
data Stop { tolls: [Small?; node_count], stride: Small, longest: Small? }

// A route can always stay where it is.
fn Roads.length(self, from: Int, to: Int) -> Small? {
  if from == to { 0 } else { @lengths[to][from] }
}

fn Roads.links(self) -> List<List<Link>> {
  List.filled_by(node_count, to => {
    var links = List<Link>()
    for from in 0..node_count {
      if @length(from, to) is some(length) { links.push(Link { from, length }) }
    }

    links
  })
}

// What a route costs, or none if it isn't one.
fn cost_of(roads: Roads, stops: [Stop], route: [Int]) -> Int? {
  var total = 0
  for at, node in route {
    total += try stops[at].tolls[node]
    if at > 0 {
      length = try roads.length(route[at - 1], node)
      if stops[at].longest is some(longest) and length > longest { return none }
      total += (length - stops[at].stride).pow(2)
    }
  }

  total
}

fn flickers(stops: [Stop], route: [Int]) -> Bool {
  for first, node in route {
    var has_left = false
    for at in first + 1..route.size {
      if stops[at].tolls[node] is none { break }
      if route[at] != node { has_left = true } else if has_left { return true }
    }
  }

  false
}

test "the best route is as long as any, never flickers, and is the cheapest unless that one does" (
  roads: Roads,
  stops: [Stop; 4],
  distances: [Small; node_count],
) {
  var routes: List<List<Int>> = [[]]
  for _ in stops {
    longer = routes
      .flat_map(route => List.filled_by(node_count, node => route + [node]))
      .filter(route => cost_of(roads, stops, route) is not none)
    if longer.is_empty() { break }
    routes = longer
  }

  stages = stops.map(stop => {
    Stage {
      tolls: stop.tolls.map(toll => toll.map(n => Toll(n))),
      stride: stop.stride,
      longest: stop.longest else 9,
    }
  })

  for at, goal in [List.filled(node_count, 0), distances.map(n => Int(n))] {
    found = if at == 0 {
      best_route(roads.links(), stages)
    } else {
      best_route_toward(roads.links(), stages, goal)
    }

    expect routes.has(found.nodes) and not flickers(stops, found.nodes)
    expect cost_of(roads, stops, found.nodes) == found.cost
    best = routes.filter_map(it => rank(it, goal, roads, stops)).min() else continue
    expect goal[found.nodes[found.nodes.size - 1]] == best.0
    if not routes.any(it => rank(it, goal, roads, stops) == best and flickers(stops, it)) {
      expect found.cost == best.1
    }
  }
}

fn rank(route: [Int], distances: [Int], roads: Roads, stops: [Stop]) -> (Int, Int)? {
  (distances[try route.last()], try cost_of(roads, stops, route))
}

expect best_route([], []).nodes.is_empty()
