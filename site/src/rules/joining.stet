// What it means for gas to be able to get from one cell to another. None of this is ever run.
import ./glass { Link }

// Two cells are joined if they can't be sealed off from each other. However the cells are put on
// two sides with no link between them, these two are on the same side.
pub spec fn are_joined(links: [Link], a: Int, b: Int) -> Bool {
  every sides: List<Bool> {
    if are_sealed(links, sides) { sides.get(a) == sides.get(b) }
  }
}

pub spec fn are_sealed(links: [Link], sides: [Bool]) -> Bool {
  every link in links { sides.get(link.a) == sides.get(link.b) }
}

pub spec fn are_all_joined(links: [Link], cell_count: Int) -> Bool {
  opaque
  every cell in 0..cell_count { are_joined(links, 0, cell) }
}

// Cells that are joined stay so when they're copied into other glass, as long as the two ends of
// each link do. `moved` says where each cell has gone.
pub proof fn stay_joined(links: [Link], others: [Link], moved: [Size], a: Int, b: Int) {
  require 0 <= a < moved.size and 0 <= b < moved.size and are_joined(links, a, b)
  require every link in links {
    link.a < moved.size and link.b < moved.size and are_joined(others, moved[link.a], moved[link.b])
  }

  claim are_joined(others, moved[a], moved[b])

  prove every sides: List<Bool> {
    if are_sealed(others, sides) { sides.get(moved[a]) == sides.get(moved[b]) }
  } by {
    // Each cell takes the side of its copy.
    spec copied = moved.map(cell => sides.get(cell) == sides.get(moved[a]))
    prove are_sealed(links, copied)
    prove copied.get(a) == copied.get(b)
  }
}
