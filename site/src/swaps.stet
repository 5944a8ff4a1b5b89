// Which faces of a library can follow which, given a limit on the size of a step.
import ./face { Face, step }
import ./route { Link, is_linked }

pub type Swaps {
  pub readonly faces: [Face],
  pub readonly limit: Int,
  // The ways into each face. They take a while to find, so several searches share them.
  pub readonly links: List<List<Link>>,
}
  claim @links.size == @faces.size
  claim every to in 0..@faces.size {
    every from in 0..@faces.size {
      is_linked(@links, from, to) == (step(@faces[from].pose, @faces[to].pose) <= @limit)
    }
  }
  claim every to, ways_in in @links {
    every link in ways_in {
      0 <= link.from < @faces.size and link.length == step(@faces[link.from].pose, @faces[to].pose)
    }
  }

pub fn Swaps.new(faces: [Face], limit: Int) -> Swaps {
  claim result.faces == faces and result.limit == limit

  Swaps { faces, limit, links: faces.map(to => ways_into(to, faces, limit)) }
}

// The same library under a tighter limit, which is much quicker than measuring it again.
pub fn Swaps.within(self, limit: Int) -> Swaps {
  require limit <= @limit
  claim result.faces == @faces and result.limit == limit

  links = @links.map(ways_in => ways_in.filter(link => link.length <= limit))
  Swaps { faces: @faces, limit, links }
}

fn ways_into(to: Face, faces: [Face], limit: Int) -> List<Link> {
  var links = List<Link>()
  for from, face in faces {
    length = step(face.pose, to.pose)
    if length <= limit { links.push(Link { from, length }) }
  }

  links
}
