// Which faces of a library can follow which, given a limit on the size of a step.
import ./face { Face, step }
import ./route { Link, is_linked }

pub type Steps {
  pub readonly faces: [Face],
  pub readonly limit: Int,
  // The ways into each face. They take a while to find, so several searches share them.
  pub readonly links: List<List<Link>>,
}
  claim @links.size == @faces.size
  claim every to in 0..@faces.size {
    every from in 0..@faces.size {
      is_linked(@links, from, to) == (step(@faces[from].pose, @faces[to].pose) <= @limit)
    }
  }
  claim every to, ways_in in @links {
    every link in ways_in {
      0 <= link.from < @faces.size and link.length == step(@faces[link.from].pose, @faces[to].pose)
    }
  }
  // The order of the links settles a tie between routes, so it mustn't depend on how they were
  // found.
  claim every to, ways_in in @links {
    ways_in == no_longer_than(@limit, every_way_into(@faces[to], @faces))
  }

pub fn Steps.new(faces: [Face], limit: Int) -> Steps {
  claim result.faces == faces and result.limit == limit

  Steps { faces, limit, links: faces.map(to => ways_into(to, faces, limit)) }
}

// The same library under a tighter limit, which is much quicker than measuring it again.
pub fn Steps.within(self, limit: Int) -> Steps {
  require limit <= @limit
  claim result.faces == @faces and result.limit == limit
  claim identical(result, Steps(@faces, limit))

  links = @links.map(ways_in => no_longer_than(limit, ways_in))
  prove every to, ways_in in links {
    ways_in == no_longer_than(limit, every_way_into(@faces[to], @faces))
  } by {
    narrowing_twice(every_way_into(@faces[to], @faces), @limit, limit)
  }

  Steps { faces: @faces, limit, links }
}

fn ways_into(to: Face, faces: [Face], limit: Int) -> List<Link> {
  claim result == no_longer_than(limit, every_way_into(to, faces))

  var links = List<Link>()
  for from, face in faces {
    invariant links == no_longer_than(limit, every_way_into(to, faces)[..from])

    length = step(face.pose, to.pose)
    if length <= limit { links.push(Link { from, length }) }
  }

  links
}

fn no_longer_than(limit: Int, links: [Link]) -> List<Link> {
  links.filter(link => link.length <= limit)
}

spec fn every_way_into(to: Face, faces: [Face]) -> List<Link> {
  List.filled_by(faces.size, from => Link { from, length: step(faces[from].pose, to.pose) })
}

proof fn narrowing_twice(links: [Link], loose: Int, tight: Int) {
  require tight <= loose
  claim no_longer_than(tight, no_longer_than(loose, links)) == no_longer_than(tight, links)

  if links.size > 0 { narrowing_twice(links[..links.size - 1], loose, tight) }
}
