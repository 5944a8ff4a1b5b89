const node_count = 3

type Small = Int where 0 <= it <= 9

// A length for each pair of nodes that's linked.
data Roads { lengths: [[Small?; node_count]; node_count] }
data Stop { tolls: [Small?; node_count], stride: Small, longest: Small? }

fn Roads.links(self) -> List<List<Link>> {
  @lengths.map(row => {
    var links = List<Link>()
    for from, length in row {
      if length is some(known) { links.push(Link { from, length: known }) }
    }

    links
  })
}

// What a route costs, or none if it isn't one.
fn cost_of(roads: Roads, stops: [Stop], route: [Int]) -> Int? {
  var total = 0
  for at, node in route {
    total += try stops[at].tolls[node]
    if at > 0 {
      length = try roads.lengths[node][route[at - 1]]
      if stops[at].longest is some(longest) and length > longest { return none }
      total += (length - stops[at].stride).pow(2)
    }
  }

  total
}

test "the best route is as long and as cheap as any that trying them all finds" (
  roads: Roads,
  stops: [Stop; 4],
  distances: [Small; node_count],
) {
  var routes: List<List<Int>> = [[]]
  for _ in stops {
    longer = routes
      .flat_map(route => List.filled_by(node_count, node => route + [node]))
      .filter(route => cost_of(roads, stops, route) is not none)
    if longer.is_empty() { break }
    routes = longer
  }

  stages = stops.map(stop => {
    Stage {
      tolls: stop.tolls.map(toll => toll.map(n => Toll(n))),
      stride: stop.stride,
      longest: stop.longest else 9,
    }
  })

  found = best_route(roads.links(), stages)
  expect found.nodes.size == routes[0].size
  expect cost_of(roads, stops, found.nodes) == found.cost
  expect found.cost == routes.filter_map(it => cost_of(roads, stops, it)).min()

  nearest = best_route_toward(roads.links(), stages, distances.map(n => Int(n)))
  rank =
    routes.filter_map(it => (Int(distances[try it.last()]), try cost_of(roads, stops, it))).min()
  expect routes.has(nearest.nodes)
  expect nearest.nodes.last().map(node => (Int(distances[node]), nearest.cost)) == rank
}

expect best_route([], []).nodes.is_empty()
